// These tests run the real server on a simulated network, disk and clock.
import json
import server/scenarios { Reply, TestClient, anonymous, as_user, kill, start }

with scenarios

fn token_of(name: Str) -> Text { "{name}-0123456789abcdef" }

fn with_server(scene: fn()) {
  tokens = "STAFF_TOKENS=ann:{token_of("ann")},bo:{token_of("bo")}"
  scenarios.run(main, settings: [tokens], scene)
}

fn archivist(name: Str = "ann") -> TestClient {
  as_user(name).with_header("authorization", "Bearer {token_of(name)}")
}

fn add_aid(id: Str, title: Str = "Reed papers", is_published: Bool = true) -> Reply {
  body = json.object().put("id", id).put("title", title).put("is_published", is_published)
  archivist().post("/staff/aids", body.finish())
}

test "a finding aid survives a crash, and its id can't be used again" {
  with_server(() => {
    expect add_aid("reed").status() == 201
    kill()
    start([])
    expect add_aid("reed").text_at("error") == "id_taken"
  })
}

test "only staff can add a finding aid" {
  with_server(() => {
    for stranger in [anonymous(), archivist("mallory")] {
      expect stranger.post("/staff/aids", `{"id":"reed","title":"Reed papers"}`).status() == 401
    }
  })
}

test "a bad id or title is refused by name" {
  with_server(() => {
    for id in ["", "Reed", "a/b", "..", "a".repeat(65)] {
      expect add_aid(id).text_at("field") == "id"
    }

    for title in ["", "Reed ", "a\nb", "a".repeat(501)] {
      expect add_aid("reed", title).text_at("field") == "title"
    }
  })
}
