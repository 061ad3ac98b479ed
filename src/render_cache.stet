// Keeps rendered and compressed responses, so that a reload needn't read a finding aid's folders.
must only panic explicitly

import lru { Lru }
import server/compression { Precompressed }

// The limit on bytes has room for the largest page that staff could make, which is about 75 MB. It
// counts the plain bodies, and their compressed copies add to it.
const max_entries = 2_000
const max_bytes = 96 << 20

data Entry { version: Text, response: Frozen<Precompressed> }

pub type Entries { by_key: Lru<Text, Entry> = Lru.new(max_entries, max_bytes) }

pub locked port Rendered = Entries { get, put }

pub fn new() -> Entries { Entries {} }

// Returns what was put for this key, but only if it was made from this version of its finding
// aid or a later one.
pub fn Entries.get(edit self, key: Text, version: Text) -> Frozen<Precompressed>? {
  entry = try @by_key.get(key)
  if entry.version >= version { entry.response } else { none }
}

pub fn Entries.put(
  edit self,
  key: Text,
  version: Text,
  response: Frozen<Precompressed>,
  size: Size,
) {
  // One that's too large to keep is just rendered each time.
  _ = @by_key.put(key, Entry { version, response }, size)
}
