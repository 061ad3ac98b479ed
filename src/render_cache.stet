// Keeps rendered and compressed responses, so that a reload needn't read a finding aid's folders.
must only panic explicitly

import lru { Lru }
import runtime
import server/compression { Precompressed }

// The limit on bytes has room for the largest page that staff could make, which is about 75 MB. It
// counts the plain bodies, and their compressed copies add to it. `fit_to_memory` may lower it.
const max_entries = 2_000
const max_bytes = 96 << 20

data Entry { stamp: Text, response: Frozen<Precompressed> }

pub type Entries { by_key: Lru<Text, Entry> = Lru.new(max_entries, max_bytes) }

pub locked port Rendered = Entries { get, put, fit }

pub fn new() -> Entries { Entries {} }

// Returns what was put for this key, but only if it was made when its finding aid had this
// stamp or a later one.
pub fn Entries.get(edit self, key: Text, stamp: Text) -> Frozen<Precompressed>? {
  entry = try @by_key.get(key)
  if entry.stamp >= stamp { entry.response } else { none }
}

pub fn Entries.put(edit self, key: Text, stamp: Text, response: Frozen<Precompressed>, size: Size) {
  // One that's too large to keep is just rendered each time.
  _ = @by_key.put(key, Entry { stamp, response }, size)
}

// Has the cache give way to the archive, which shares the process's memory limit. Call it before
// either of them grows. `incoming` is the size of a response that's about to be put.
pub fn fit_to_memory(incoming: Size = 0) {
  limit = runtime.read(:memory_limit) else return
  in_use = runtime.read(:memory_long_lived) else return

  // Past three quarters of the limit, the server refuses writes and large reads.
  spare = (limit / 4 * 3).checked_sub(in_use) else panic("neither size is negative")
  Rendered.fit(spare, incoming)
}

// Limits the cache to a quarter of the room that there would be without it. The rest is for
// requests, since rendering a page or saving a sheet takes several times its size. `spare` is the
// room that's left now, which is negative if too much is in use.
pub fn Entries.fit(edit self, spare: Int, incoming: Size) {
  held = i128(@by_key.max_weight) - i128(@by_key.free_weight)

  // The incoming response has been rendered already, so it's in use and `spare` is short by its
  // size. It's about to be part of the cache, so it's added back just as what's held is.
  room = held + spare + incoming
  @by_key.set_limits(max_entries, Int((room / 4).clamp(0, max_bytes)))
}
