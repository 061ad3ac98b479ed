// What the scripts that try the largest lists have in common.
import json { Json }
import ./built
import ./requests

pub const folder_count = 20_000
const batch_size = 500  // so that a request of the longest folders is within 2 MB

pub data Folder { box: Int, number: Int, title: Text, dates: Text, restriction: Text?, note: Text? }
pub Folder is Json { writes_null = true }

pub data Place { box: Int, number: Int }
pub data Batch is Json { folders: List<Folder>, before: Place? = none }

pub fn longest_note(index: Int) -> Text { "\"".repeat(195) + index.zero_pad(5) }

pub fn add_batch(id: Str, batch: Batch, status: Int = 201) {
  requests.send_json("POST", "/staff/aids/{id}/folders", json.encode(batch), status)
}

pub fn add_in_batches(id: Str, folders: [Folder]) {
  for part in folders.chunks(batch_size) { add_batch(id, Batch { folders: copy part }) }
}

pub fn expect_saved(id: Str, wanted: [Folder]) {
  reply = requests.fetch(built.archivist(), "/staff/aids/{id}/folders")
  if json.decode<Batch>(reply).folders != wanted { panic("the saved list of {id} is wrong") }
}
