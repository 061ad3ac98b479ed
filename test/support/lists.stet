// What the scripts that try the largest lists have in common.
import json { Json }
import web

pub const folder_count = 20_000
pub const batch_size = 500

pub data Folder { box: Int, number: Int, title: Text, dates: Text, restriction: Text?, note: Text? }
pub Folder is Json { writes_null = true }

pub data Place { box: Int, number: Int }
pub data Batch is Json { folders: List<Folder>, before: Place? = none }

pub fn longest_note(index: Int) -> Text { "\"".repeat(195) + index.zero_pad(5) }

pub fn fetch(client: web.Client, path: Url) -> Text {
  client.request(path, web.Request { decompress: true, max_body: 100 << 20 }).text()
}
