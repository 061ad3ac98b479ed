import server/http

test "a response is found only by its own key, and never for a later stamp" {
  var entries = new()
  entries.put("a", "s1", Frozen.of(Precompressed(http.text(200, "a"))), 1)
  expect entries.get("a", each("s0", "s1")) is not none
  expect entries.get("a", "s2") is none and entries.get("b", "s1") is none
}

test "a response that's too large isn't kept" {
  var entries = new()
  entries.put("a", "s1", Frozen.of(Precompressed(http.text(200, "a"))), max_bytes + 1)
  expect entries.get("a", "s1") is none
}

test "the cache keeps its newest responses within a quarter of the room, and grows back" {
  var entries = new()
  keys: List<Text> = ["a", "b", "c", "d"]
  response = Frozen.of(Precompressed(http.text(200, "a")))
  for key in keys { entries.put(key, "s1", response, 100) }

  (spare, incoming, kept) = each(
    (Int.max_value(), 0, "abcd"),
    (1_200, 0, "abcd"),
    (1_199, 0, "bcd"),
    (1_100, 100, "abcd"),
    (0, 0, "d"),
    (-1, 0, ""),
    (Int.min_value(), 0, ""),
  )

  entries.fit(spare, Size(incoming))
  expect keys.filter(key => entries.by_key.peek_index(key) is not none).join("") == kept

  entries.fit(4 * max_bytes, 0)
  entries.put("e", "s1", response, max_bytes)
  expect entries.get("e", "s1") is not none
}
