// Sends the largest sheets to the built server, and checks what's saved after a kill.
import csv
import exec
import json
import web
import ./support/built
import ./support/lists { Batch, Folder, batch_size, fetch, folder_count, longest_note }

// Every field is as long as it can be, and has a mark in front and nearly every character doubled.
fn folder_in_sheet(index: Int) -> Folder {
  (line, dates) = ("\"".repeat(499) + "1", "\"".repeat(99) + "1")
  Folder {
    box: 999_999,
    number: 100_000 + index,
    title: line,
    dates,
    restriction: line,
    note: longest_note(index),
  }
}

const sheet_path: Url = "/staff/aids/sheet/folders.csv"
const headings = "Box,Folder,Title,Dates,Restriction"

fn expect_upload(staff: web.Client, sheet: Str, status: Int, wanted: Str) {
  request = web.Request { method: "PUT", body: :bytes("text/csv", sheet), timeout: 30s }
  :response(reply) = staff.send(sheet_path, request) else panic("an upload got no reply")
  if reply.status != status or not reply.text().contains(wanted) {
    panic("an upload got {reply.status}, and should have got {status} with {wanted}")
  }
}

const no_changes = `{"added":0,"removed":0,"changed":0,"lifted":[],"revealed":[]}`

fn add_sheet_list(staff: web.Client, folders: [Folder]) {
  _ = staff.post("/staff/aids", :json(`{"id":"sheet","title":"Sheet"}`))
  for batch in folders.chunks(batch_size) {
    _ = staff.post("/staff/aids/sheet/folders", :json(json.encode(Batch { folders: copy batch })))
  }
}

// A list of nothing but quotes goes back untouched. Then each of its folders is opened in another
// box, which gets the longest reply.
fn check_quotes_alone(staff: web.Client) {
  line = "\"".repeat(500)
  folders = List.filled_by(folder_count, number => Folder {
    box: 1,
    number,
    title: line,
    dates: line[..100],
    restriction: line,
    note: line[..200],
  })

  add_sheet_list(staff, folders)
  sheet = fetch(staff, sheet_path)
  if sheet.size <= 50_000_000 { panic("the sheet is too small to try the limit") }
  expect_upload(staff, sheet, 200, no_changes)
  check_sheet_list(staff, folders)

  var opened = "{sheet.lines()[0]}\n"
  for number in 0..folder_count {
    csv.add_exact_row(edit opened, ["2", "{number}", line, line[..100], "", line[..200]], ',')
  }

  upload = web.Request {
    method: "PUT",
    body: :bytes("text/csv", opened),
    timeout: 30s,
    max_body: 100 << 20,
  }

  reply = staff.request("{sheet_path}?lift={2 * folder_count}", upload).text()
  if reply.count(json.quote(line)) != folder_count { panic("the revealed titles are wrong") }
  _ = staff.request("/staff/aids/sheet", web.Request { method: "DELETE" })
}

// Returns the list as it should now be, with each note still on its folder.
fn reverse_largest_sheet(staff: web.Client) -> List<Folder> {
  folders = List.filled_by(folder_count, folder_in_sheet)
  add_sheet_list(staff, folders)

  var lines = fetch(staff, sheet_path).lines().map(line => Text(line))
  lines[1..].reverse()
  expect_upload(staff, lines.join("\r\n"), 200, no_changes)
  folders.reversed()
}

fn check_refused_sheets(staff: web.Client) {
  expect_upload(staff, fetch(staff, sheet_path) + "1,1,Letters", 409, "list_full")

  // These are the costliest sheets of up to 60 MB: the most folders, cells and heading.
  limit = 60_000_000
  var many = Text(headings), count = 0
  while many.size < limit - 20 {
    many.add("\n{count % 1_000},{count / 1_000},a")
    count += 1
  }

  expect_upload(staff, many, 409, "list_full")
  expect_upload(staff, many + "\n0,0,a", 400, "\"row\":{count + 2},\"column\":\"Folder\"")
  expect_upload(staff, ",".repeat(limit), 400, "bad_sheet")
  expect_upload(staff, "{headings},Version ".pad_end(limit, 'x'), 409, "stale_sheet")
  expect_upload(staff, " ".repeat(limit + 1), 413, "too_large")
}

fn check_sheet_list(staff: web.Client, wanted: [Folder]) {
  saved = json.decode<Batch>(fetch(staff, "/staff/aids/sheet/folders")).folders
  if saved != wanted { panic("the uploaded list is wrong") }
}

fn main() {
  staff = built.archivist()
  var server = built.start("1G")
  check_quotes_alone(staff)
  reversed = reverse_largest_sheet(staff)
  check_sheet_list(staff, reversed)
  _ = exec.stop(server, :kill, 0s)
  server = built.start("1G")
  check_refused_sheets(staff)
  check_sheet_list(staff, reversed)

  if exec.stop(server, :term, 10s) is not :exited(0) { panic("the server didn't stop cleanly") }
}
