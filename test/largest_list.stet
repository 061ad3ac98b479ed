// Takes the largest container list through the built server, a kill and a crowd of readers.
// Then it publishes the longest run, which the download has to split, and sends the largest sheets.
import csv
import exec
import json { Json }
import tasks
import web
import ./support/built

const folder_count = 20_000
const batch_size = 500
const reader_count = 200

data Folder { box: Int, number: Int, title: Text, dates: Text, restriction: Text?, note: Text? }
Folder is Json { writes_null = true }

data Place { box: Int, number: Int }
data Batch is Json { folders: List<Folder>, before: Place? = none }

fn longest_note(index: Int) -> Text { "\"".repeat(195) + index.zero_pad(5) }

// Each field is as long as it can be, and is mostly of the character whose escape is longest. Only
// the last folder is restricted.
fn folder_at(index: Int) -> Folder {
  Folder {
    box: 1 + index / 20,
    number: 1 + index % 20,
    title: "\"".repeat(495) + index.zero_pad(5),
    dates: "\"".repeat(100),
    restriction: if index == folder_count - 1 { "\"".repeat(500) } else { none },
    note: longest_note(index),
  }
}

fn add(staff: web.Client, batch: Batch) {
  _ = staff.post("/staff/aids/big/folders", :json(json.encode(batch)))
}

fn expect_no_room(staff: web.Client, batch: Batch) {
  request = web.Request { method: "POST", body: :json(json.encode(batch)) }
  refusal = staff.send("/staff/aids/big/folders", request)
  if not (refusal is :response(reply) and reply.status == 409) {
    panic("a list took more folders than it has room for")
  }
}

fn fill(staff: web.Client) {
  _ = staff.post("/staff/aids", :json(`{"id":"big","title":"Big","is_published":true}`))
  for from in 1..folder_count by batch_size {
    size = min(batch_size, folder_count - from)
    add(staff, Batch { folders: List.filled_by(size, i => folder_at(from + i)) })
  }

  // There's room for one more folder, and not for two. Adding it moves all the others.
  expect_no_room(staff, Batch { folders: [folder_at(0), folder_at(folder_count)] })
  add(staff, Batch { folders: [folder_at(0)], before: Place { box: 1, number: 2 } })
  expect_no_room(staff, Batch { folders: [folder_at(folder_count)] })

  // A full list leaves room in another finding aid.
  _ = staff.post("/staff/aids", :json(`{"id":"small","title":"Small"}`))
  _ = staff.post("/staff/aids/small/folders", :json(json.encode(Batch { folders: [folder_at(0)] })))
}

fn fetch(client: web.Client, path: Url) -> Text {
  client.request(path, web.Request { decompress: true, max_body: 100 << 20 }).text()
}

fn check_lists(staff: web.Client, reader: web.Client) {
  saved = json.decode<Batch>(fetch(staff, "/staff/aids/big/folders")).folders
  if saved != List.filled_by(folder_count, folder_at) { panic("the saved list is wrong") }

  page = fetch(reader, "/aids/big")
  if page.count("<tr><td>") != 19_999 or not page.contains("19,999 folders") {
    panic("the page is wrong")
  }

  rows = csv.rows(fetch(reader, "/aids/big/containers.csv"), ',')
  wanted: List<List<Text>> = saved[..folder_count - 1].map(folder => [
    folder.title,
    "Box {folder.box}, folder {folder.number}",
    folder.dates,
    "1",
  ])

  if rows[1..] != wanted { panic("the download is wrong") }
}

// The edits are to the restricted folder and to a note, so each reader's copy is still right.
fn check_reloads_after_edit(staff: web.Client, reader: web.Client) {
  seen = reader.request("/aids/big", web.Request { method: "HEAD" })
  etag = seen.header("etag") else panic("the page has no etag")

  Folder { box, number, .. } = folder_at(folder_count - 1)
  patch = web.Request { method: "PATCH", body: :json(`{"restriction":"Closed"}`) }
  _ = staff.request("/staff/aids/big/boxes/{box}/folders/{number}", patch)
  note = web.Request { method: "PATCH", body: :json(`{"note":"Torn"}`) }
  _ = staff.request("/staff/aids/big/boxes/1/folders/1", note)

  reload = web.Request { headers: [("if-none-match", etag)] }
  replies = tasks.map_index(reader_count, _ => reader.send("/aids/big", reload))
  served = replies.count(reply => reply is :response(response) and response.status == 304)
  if served != reader_count { panic("only {served} of {reader_count} readers were served") }
}

// Each folder has a segment and a line of its own, which are as long as they can be. In the second
// half of the run, the dates also get as many ' marks as they can.
fn folder_in_run(index: Int) -> Folder {
  pairs = if index < folder_count / 2 { ["\"a", "\"b"] } else { [",=", ";="] }
  Folder {
    box: 999_999,
    number: 100_000 + 2 * index,
    title: "\"".repeat(500),
    dates: pairs[index % 2].repeat(50),
    restriction: none,
    note: longest_note(index),
  }
}

fn check_longest_run(staff: web.Client, reader: web.Client) {
  _ = staff.post("/staff/aids", :json(`{"id":"big","title":"Big","is_published":true}`))
  folders = List.filled_by(folder_count, folder_in_run)
  for batch in folders.chunks(batch_size) { add(staff, Batch { folders: copy batch }) }

  page = fetch(reader, "/aids/big")
  if page.count("<tr><td>") != 1 or page.count("<li>") != folder_count {
    panic("the longest run's page is wrong")
  }

  rows = csv.rows(fetch(reader, "/aids/big/containers.csv"), ',')
  if rows.any(row => row.any(cell => cell.utf16_size() > 32_767)) { panic("a cell is too long") }

  half = folder_count / 2
  parts = folders[..half].chunks(250).list() + folders[half..].chunks(125).list()
  wanted: List<List<Text>> = parts.map(part => [
    part[0].title,
    part.map(folder => "Box {folder.box}, folder {folder.number}").join("; "),
    part.map(folder => "Box {folder.box}, folder {folder.number}: {folder.dates}").join("\n"),
    "{part.size}",
  ])

  if rows[1..].map(row => row.map(csv.unescape_formula)) != wanted {
    panic("the longest run's download is wrong")
  }
}

// Every field is as long as it can be, and has a mark in front and nearly every character doubled.
fn folder_in_sheet(index: Int) -> Folder {
  (line, dates) = ("\"".repeat(499) + "1", "\"".repeat(99) + "1")
  Folder {
    box: 999_999,
    number: 100_000 + index,
    title: line,
    dates,
    restriction: line,
    note: longest_note(index),
  }
}

const sheet_path: Url = "/staff/aids/sheet/folders.csv"
const headings = "Box,Folder,Title,Dates,Restriction"

fn expect_upload(staff: web.Client, sheet: Str, status: Int, wanted: Str) {
  request = web.Request { method: "PUT", body: :bytes("text/csv", sheet), timeout: 30s }
  :response(reply) = staff.send(sheet_path, request) else panic("an upload got no reply")
  if reply.status != status or not reply.text().contains(wanted) {
    panic("an upload got {reply.status}, and should have got {status} with {wanted}")
  }
}

const no_changes = `{"added":0,"removed":0,"changed":0,"lifted":[],"revealed":[]}`

fn add_sheet_list(staff: web.Client, folders: [Folder]) {
  _ = staff.post("/staff/aids", :json(`{"id":"sheet","title":"Sheet"}`))
  for batch in folders.chunks(batch_size) {
    _ = staff.post("/staff/aids/sheet/folders", :json(json.encode(Batch { folders: copy batch })))
  }
}

// A list of nothing but quotes goes back untouched. Then each of its folders is opened in another
// box, which gets the longest reply.
fn check_quotes_alone(staff: web.Client) {
  line = "\"".repeat(500)
  folders = List.filled_by(folder_count, number => Folder {
    box: 1,
    number,
    title: line,
    dates: line[..100],
    restriction: line,
    note: line[..200],
  })

  add_sheet_list(staff, folders)
  sheet = fetch(staff, sheet_path)
  if sheet.size <= 50_000_000 { panic("the sheet is too small to try the limit") }
  expect_upload(staff, sheet, 200, no_changes)
  check_sheet_list(staff, folders)

  var opened = "{sheet.lines()[0]}\n"
  for number in 0..folder_count {
    csv.add_exact_row(edit opened, ["2", "{number}", line, line[..100], "", line[..200]], ',')
  }

  upload = web.Request {
    method: "PUT",
    body: :bytes("text/csv", opened),
    timeout: 30s,
    max_body: 100 << 20,
  }

  reply = staff.request("{sheet_path}?lift={2 * folder_count}", upload).text()
  if reply.count(json.quote(line)) != folder_count { panic("the revealed titles are wrong") }
  _ = staff.request("/staff/aids/sheet", web.Request { method: "DELETE" })
}

// Returns the list as it should now be, with each note still on its folder.
fn reverse_largest_sheet(staff: web.Client) -> List<Folder> {
  folders = List.filled_by(folder_count, folder_in_sheet)
  add_sheet_list(staff, folders)

  var lines = fetch(staff, sheet_path).lines().map(line => Text(line))
  lines[1..].reverse()
  expect_upload(staff, lines.join("\r\n"), 200, no_changes)
  folders.reversed()
}

fn check_refused_sheets(staff: web.Client) {
  expect_upload(staff, fetch(staff, sheet_path) + "1,1,Letters", 409, "list_full")

  // These are the costliest sheets of up to 60 MB: the most folders, cells and heading.
  limit = 60_000_000
  var many = Text(headings), count = 0
  while many.size < limit - 20 {
    many.add("\n{count % 1_000},{count / 1_000},a")
    count += 1
  }

  expect_upload(staff, many, 409, "list_full")
  expect_upload(staff, many + "\n0,0,a", 400, "\"row\":{count + 2},\"column\":\"Folder\"")
  expect_upload(staff, ",".repeat(limit), 400, "bad_sheet")
  expect_upload(staff, "{headings},Version ".pad_end(limit, 'x'), 409, "stale_sheet")
  expect_upload(staff, " ".repeat(limit + 1), 413, "too_large")
}

fn check_sheet_list(staff: web.Client, wanted: [Folder]) {
  saved = json.decode<Batch>(fetch(staff, "/staff/aids/sheet/folders")).folders
  if saved != wanted { panic("the uploaded list is wrong") }
}

fn main() {
  (staff, reader) = (built.archivist(), built.reader())
  var server = built.start("1G")
  fill(staff)

  _ = exec.stop(server, :kill, 0s)
  server = built.start("1G")
  check_lists(staff, reader)
  check_reloads_after_edit(staff, reader)
  _ = staff.request("/staff/aids/big", web.Request { method: "DELETE" })
  check_longest_run(staff, reader)

  check_quotes_alone(staff)
  reversed = reverse_largest_sheet(staff)
  check_sheet_list(staff, reversed)
  _ = exec.stop(server, :kill, 0s)
  server = built.start("1G")
  check_refused_sheets(staff)
  check_sheet_list(staff, reversed)

  if exec.stop(server, :term, 10s) is not :exited(0) { panic("the server didn't stop cleanly") }
}
