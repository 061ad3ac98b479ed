// Fills an archive on the built server, reads it and restricts its folders. Each of these panics if
// a request is refused. The finding aids are numbered, and their ids are c0, c1 and so on.
import json
import tasks
import web
import ./built

// A sheet for a new list, whose folders are all in box 1, and have titles that don't fold.
pub fn sheet(folder_count: Size, title: Str = "Correspondence with person") -> Text {
  rows = List.filled_by(folder_count, i => "1,{i + 1},{title} {i + 1},1901,\n")
  "Box,Folder,Title,Dates,Restriction\n" + rows.join("")
}

pub fn publish(aid: Int, list: Str) {
  staff = built.archivist()
  fields = json.object().put("id", "c{aid}").put("title", "Papers").put("is_published", true)
  add = web.Request { method: "POST", body: :json(fields.finish()) }
  _ = expect_status(staff, "/staff/aids", add, 201)

  upload = web.Request { method: "PUT", body: :bytes("text/csv", list) }
  _ = expect_status(staff, "/staff/aids/c{aid}/folders.csv", upload, 200)
}

// Reads each page and download in turn, with gzip, as a search engine would.
pub fn crawl(aid_count: Int) {
  for aid in 0..aid_count {
    _ = page(aid)
    _ = fetch("/aids/c{aid}/containers.csv")
  }
}

pub fn page(aid: Int) -> Text { fetch("/aids/c{aid}") }

pub fn restrict(aid: Int, number: Int) {
  patch = web.Request { method: "PATCH", body: :json(`{"restriction":"Closed until 2050"}`) }
  _ = expect_status(built.archivist(), "/staff/aids/c{aid}/boxes/1/folders/{number}", patch, 200)
}

// Restricts the first folders of a list, while a crowd keeps asking for every page. The crowd is
// too large for the server, so it doesn't matter here which of them are told to try again.
pub fn restrict_in_crowd(aid: Int, aid_count: Int) {
  reader_count = 100
  tasks.each_index(reader_count + 1, reader => {
    for turn in 0..10 {
      if reader == reader_count {
        _ = tasks.sleep(100ms)
        restrict(aid, turn + 1)
      } else {
        path: Url = "/aids/c{(reader * 10 + turn) % aid_count}"
        _ = built.reader().send(path, web.Request { status_only: true })
      }
    }
  })
}

fn fetch(path: Url) -> Text {
  expect_status(built.reader(), path, web.Request { decompress: true }, 200)
}

fn expect_status(client: web.Client, path: Url, request: web.Request, status: Int) -> Text {
  :response(reply) = client.send(path, request) else panic("{path} got no reply")
  if reply.status != status { panic("{request.method} {path} got {reply.status}") }
  reply.text()
}
