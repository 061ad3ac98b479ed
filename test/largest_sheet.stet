// Sends the largest sheets to the built server, and checks what's saved after a kill.
import csv
import json
import ./support/built
import ./support/lists { Folder, folder_count, longest_note }
import ./support/requests { get_sheet, put_sheet }

// Every field is as long as it can be, and has a mark in front and nearly every character doubled.
fn folder_in_sheet(index: Int) -> Folder {
  (line, dates) = ("\"".repeat(499) + "1", "\"".repeat(99) + "1")
  Folder {
    box: 999_999,
    number: 100_000 + index,
    title: line,
    dates,
    restriction: line,
    note: longest_note(index),
  }
}

const id = "sheet"
const timeout = 30s
const headings = "Box,Folder,Title,Dates,Restriction"

fn check_upload(sheet: Str, status: Int, wanted: Str) {
  reply = put_sheet(id, sheet, status, timeout: timeout)
  if not reply.contains(wanted) { panic("an upload's reply lacks {wanted}") }
}

const no_changes = `{"added":0,"removed":0,"changed":0,"lifted":[],"revealed":[]}`

// A list of nothing but quotes goes back untouched. Then each of its folders is opened in another
// box, which gets the longest reply.
fn check_quotes_alone() {
  line = "\"".repeat(500)
  folders = List.filled_by(folder_count, number => Folder {
    box: 1,
    number,
    title: line,
    dates: line[..100],
    restriction: line,
    note: line[..200],
  })

  requests.add_aid(id, is_published: false)
  lists.add_in_batches(id, folders)
  sheet = get_sheet(id)
  if sheet.size <= 50_000_000 { panic("the sheet is too small to try the limit") }
  check_upload(sheet, 200, no_changes)
  lists.expect_saved(id, folders)

  var opened = "{sheet.lines()[0]}\n"
  for number in 0..folder_count {
    csv.add_exact_row(edit opened, ["2", "{number}", line, line[..100], "", line[..200]], ',')
  }

  reply = put_sheet(id, opened, 200, lift: 2 * folder_count, timeout: timeout)
  if reply.count(json.quote(line)) != folder_count { panic("the revealed titles are wrong") }
  requests.remove_aid(id)
}

// Returns the list as it should now be, with each note still on its folder.
fn reverse_largest_sheet() -> List<Folder> {
  folders = List.filled_by(folder_count, folder_in_sheet)
  requests.add_aid(id, is_published: false)
  lists.add_in_batches(id, folders)

  var lines = get_sheet(id).lines().map(line => Text(line))
  lines[1..].reverse()
  check_upload(lines.join("\r\n"), 200, no_changes)
  folders.reversed()
}

fn check_refused_sheets() {
  check_upload(get_sheet(id) + "1,1,Letters", 409, "list_full")

  // These are the costliest sheets of up to 60 MB: the most folders, cells and heading.
  limit = 60_000_000
  var many = Text(headings), count = 0
  while many.size < limit - 20 {
    many.add("\n{count % 1_000},{count / 1_000},a")
    count += 1
  }

  check_upload(many, 409, "list_full")
  check_upload(many + "\n0,0,a", 400, "\"row\":{count + 2},\"column\":\"Folder\"")
  check_upload(",".repeat(limit), 400, "bad_sheet")
  check_upload("{headings},Version ".pad_end(limit, 'x'), 409, "stale_sheet")
  check_upload(" ".repeat(limit + 1), 413, "too_large")
}

fn main() {
  var server = built.start("1G")
  check_quotes_alone()
  reversed = reverse_largest_sheet()
  lists.expect_saved(id, reversed)
  built.kill(server)
  server = built.start("1G")
  check_refused_sheets()
  lists.expect_saved(id, reversed)

  built.stop(server)
}
