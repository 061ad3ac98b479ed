import server/http

test "a response is found only by its own key, and never for a later version" {
  var entries = new()
  entries.put("a", "v1", Frozen.of(Precompressed(http.text(200, "a"))), 1)
  expect entries.get("a", each("v0", "v1")) is not none
  expect entries.get("a", "v2") is none and entries.get("b", "v1") is none
}

test "a response that's too large isn't kept" {
  var entries = new()
  entries.put("a", "v1", Frozen.of(Precompressed(http.text(200, "a"))), max_bytes + 1)
  expect entries.get("a", "v1") is none
}
