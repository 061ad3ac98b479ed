// Takes the largest container list through the built server, a kill and a crowd of readers.
// Then it publishes the longest run, which the download has to split.
import csv
import exec
import json
import tasks
import web
import ./support/built
import ./support/lists { Batch, Folder, Place, batch_size, fetch, folder_count, longest_note }

const reader_count = 200

// Each field is as long as it can be, and is mostly of the character whose escape is longest. Only
// the last folder is restricted.
fn folder_at(index: Int) -> Folder {
  Folder {
    box: 1 + index / 20,
    number: 1 + index % 20,
    title: "\"".repeat(495) + index.zero_pad(5),
    dates: "\"".repeat(100),
    restriction: if index == folder_count - 1 { "\"".repeat(500) } else { none },
    note: longest_note(index),
  }
}

fn add(staff: web.Client, batch: Batch) {
  _ = staff.post("/staff/aids/big/folders", :json(json.encode(batch)))
}

fn expect_no_room(staff: web.Client, batch: Batch) {
  request = web.Request { method: "POST", body: :json(json.encode(batch)) }
  refusal = staff.send("/staff/aids/big/folders", request)
  if not (refusal is :response(reply) and reply.status == 409) {
    panic("a list took more folders than it has room for")
  }
}

fn fill(staff: web.Client) {
  _ = staff.post("/staff/aids", :json(`{"id":"big","title":"Big","is_published":true}`))
  for from in 1..folder_count by batch_size {
    size = min(batch_size, folder_count - from)
    add(staff, Batch { folders: List.filled_by(size, i => folder_at(from + i)) })
  }

  // There's room for one more folder, and not for two. Adding it moves all the others.
  expect_no_room(staff, Batch { folders: [folder_at(0), folder_at(folder_count)] })
  add(staff, Batch { folders: [folder_at(0)], before: Place { box: 1, number: 2 } })
  expect_no_room(staff, Batch { folders: [folder_at(folder_count)] })

  // A full list leaves room in another finding aid.
  _ = staff.post("/staff/aids", :json(`{"id":"small","title":"Small"}`))
  _ = staff.post("/staff/aids/small/folders", :json(json.encode(Batch { folders: [folder_at(0)] })))
}

fn check_lists(staff: web.Client, reader: web.Client) {
  saved = json.decode<Batch>(fetch(staff, "/staff/aids/big/folders")).folders
  if saved != List.filled_by(folder_count, folder_at) { panic("the saved list is wrong") }

  page = fetch(reader, "/aids/big")
  if page.count("<tr><td>") != 19_999 or not page.contains("19,999 folders") {
    panic("the page is wrong")
  }

  rows = csv.rows(fetch(reader, "/aids/big/containers.csv"), ',')
  wanted: List<List<Text>> = saved[..folder_count - 1].map(folder => [
    folder.title,
    "Box {folder.box}, folder {folder.number}",
    folder.dates,
    "1",
  ])

  if rows[1..] != wanted { panic("the download is wrong") }
}

// The edits are to the restricted folder and to a note, so each reader's copy is still right.
fn check_reloads_after_edit(staff: web.Client, reader: web.Client) {
  seen = reader.request("/aids/big", web.Request { method: "HEAD" })
  etag = seen.header("etag") else panic("the page has no etag")

  Folder { box, number, .. } = folder_at(folder_count - 1)
  patch = web.Request { method: "PATCH", body: :json(`{"restriction":"Closed"}`) }
  _ = staff.request("/staff/aids/big/boxes/{box}/folders/{number}", patch)
  note = web.Request { method: "PATCH", body: :json(`{"note":"Torn"}`) }
  _ = staff.request("/staff/aids/big/boxes/1/folders/1", note)

  reload = web.Request { headers: [("if-none-match", etag)] }
  replies = tasks.map_index(reader_count, _ => reader.send("/aids/big", reload))
  served = replies.count(reply => reply is :response(response) and response.status == 304)
  if served != reader_count { panic("only {served} of {reader_count} readers were served") }
}

// Each folder has a segment and a line of its own, which are as long as they can be. In the second
// half of the run, the dates also get as many ' marks as they can.
fn folder_in_run(index: Int) -> Folder {
  pairs = if index < folder_count / 2 { ["\"a", "\"b"] } else { [",=", ";="] }
  Folder {
    box: 999_999,
    number: 100_000 + 2 * index,
    title: "\"".repeat(500),
    dates: pairs[index % 2].repeat(50),
    restriction: none,
    note: longest_note(index),
  }
}

fn check_longest_run(staff: web.Client, reader: web.Client) {
  _ = staff.post("/staff/aids", :json(`{"id":"big","title":"Big","is_published":true}`))
  folders = List.filled_by(folder_count, folder_in_run)
  for batch in folders.chunks(batch_size) { add(staff, Batch { folders: copy batch }) }

  page = fetch(reader, "/aids/big")
  if page.count("<tr><td>") != 1 or page.count("<li>") != folder_count {
    panic("the longest run's page is wrong")
  }

  rows = csv.rows(fetch(reader, "/aids/big/containers.csv"), ',')
  if rows.any(row => row.any(cell => cell.utf16_size() > 32_767)) { panic("a cell is too long") }

  half = folder_count / 2
  parts = folders[..half].chunks(250).list() + folders[half..].chunks(125).list()
  wanted: List<List<Text>> = parts.map(part => [
    part[0].title,
    part.map(folder => "Box {folder.box}, folder {folder.number}").join("; "),
    part.map(folder => "Box {folder.box}, folder {folder.number}: {folder.dates}").join("\n"),
    "{part.size}",
  ])

  if rows[1..].map(row => row.map(csv.unescape_formula)) != wanted {
    panic("the longest run's download is wrong")
  }
}

fn main() {
  (staff, reader) = (built.archivist(), built.reader())
  var server = built.start("1G")
  fill(staff)

  _ = exec.stop(server, :kill, 0s)
  server = built.start("1G")
  check_lists(staff, reader)
  check_reloads_after_edit(staff, reader)
  _ = staff.request("/staff/aids/big", web.Request { method: "DELETE" })
  check_longest_run(staff, reader)

  if exec.stop(server, :term, 10s) is not :exited(0) { panic("the server didn't stop cleanly") }
}
