// Sends requests to the built server. Each of these panics if it gets the wrong status.
import json
import web
import ./built

const max_reply = 100 << 20  // The largest page is about 75 MB.

// Returns the reply's body.
pub fn expect_status(client: web.Client, path: Url, request: web.Request, status: Int) -> Text {
  :response(reply) = client.send(path, web.Request { ..request, max_body: max_reply }) else {
    panic("{request.method} {path} got no reply")
  }

  if reply.status != status {
    panic("{request.method} {path} got {reply.status}, and should have got {status}")
  }

  reply.text()
}

// Asks for gzip, as a browser does.
pub fn fetch(client: web.Client, path: Url) -> Text {
  expect_status(client, path, web.Request { decompress: true }, 200)
}

// The rest are sent by an archivist.
pub fn send_json(method: Str, path: Url, body: Str, status: Int) {
  _ = expect_status(built.archivist(), path, web.Request { method, body: :json(body) }, status)
}

pub fn add_aid(id: Str, is_published: Bool = true) {
  fields = json.object().put("id", id).put("title", "Papers").put("is_published", is_published)
  send_json("POST", "/staff/aids", fields.finish(), 201)
}

pub fn remove_aid(id: Str) {
  _ = expect_status(built.archivist(), "/staff/aids/{id}", web.Request { method: "DELETE" }, 204)
}

pub fn change_folder(id: Str, box: Int, number: Int, patch: Str) {
  send_json("PATCH", "/staff/aids/{id}/boxes/{box}/folders/{number}", patch, 200)
}

pub fn get_sheet(id: Str) -> Text { fetch(built.archivist(), "/staff/aids/{id}/folders.csv") }

// Returns the reply's body.
pub fn put_sheet(id: Str, sheet: Str, status: Int, lift: Int = 0, timeout: Duration = 10s) -> Text {
  upload = web.Request { method: "PUT", body: :bytes("text/csv", sheet), timeout }
  expect_status(built.archivist(), "/staff/aids/{id}/folders.csv?lift={lift}", upload, status)
}
