// Takes the largest container list through the built server, a kill and a crowd of readers.
// Then it publishes the longest run, which the download has to split.
import csv
import tasks
import web
import ./support/built
import ./support/lists { Batch, Folder, Place, folder_count, longest_note }
import ./support/requests { fetch }

const reader_count = 200

// Each field is as long as it can be, and is mostly of the character whose escape is longest. Only
// the last folder is restricted.
fn folder_at(index: Int) -> Folder {
  Folder {
    box: 1 + index / 20,
    number: 1 + index % 20,
    title: "\"".repeat(495) + index.zero_pad(5),
    dates: "\"".repeat(100),
    restriction: if index == folder_count - 1 { "\"".repeat(500) } else { none },
    note: longest_note(index),
  }
}

fn fill() {
  requests.add_aid("big")
  lists.add_in_batches("big", List.filled_by(folder_count - 1, i => folder_at(i + 1)))

  // There's room for one more folder, and not for two. Adding it moves all the others.
  lists.add_batch("big", Batch { folders: [folder_at(0), folder_at(folder_count)] }, status: 409)
  lists.add_batch("big", Batch { folders: [folder_at(0)], before: Place { box: 1, number: 2 } })
  lists.add_batch("big", Batch { folders: [folder_at(folder_count)] }, status: 409)

  // A full list leaves room in another finding aid.
  requests.add_aid("small", is_published: false)
  lists.add_batch("small", Batch { folders: [folder_at(0)] })
}

fn check_lists(reader: web.Client) {
  folders = List.filled_by(folder_count, folder_at)
  lists.expect_saved("big", folders)

  page = fetch(reader, "/aids/big")
  if page.count("<tr><td>") != 19_999 or not page.contains("19,999 folders") {
    panic("the page is wrong")
  }

  rows = csv.rows(fetch(reader, "/aids/big/containers.csv"), ',')
  wanted: List<List<Text>> = folders[..folder_count - 1].map(folder => [
    folder.title,
    "Box {folder.box}, folder {folder.number}",
    folder.dates,
    "1",
  ])

  if rows[1..] != wanted { panic("the download is wrong") }
}

// The edits are to the restricted folder and to a note, so each reader's copy is still right.
fn check_reloads_after_edit(reader: web.Client) {
  seen = reader.request("/aids/big", web.Request { method: "HEAD" })
  etag = seen.header("etag") else panic("the page has no etag")

  Folder { box, number, .. } = folder_at(folder_count - 1)
  requests.change_folder("big", box, number, `{"restriction":"Closed"}`)
  requests.change_folder("big", 1, 1, `{"note":"Torn"}`)

  reload = web.Request { headers: [("if-none-match", etag)] }
  replies = tasks.map_index(reader_count, _ => reader.send("/aids/big", reload))
  served = replies.count(reply => reply is :response(response) and response.status == 304)
  if served != reader_count { panic("only {served} of {reader_count} readers were served") }
}

// Each folder has a segment and a line of its own, which are as long as they can be. In the second
// half of the run, the dates also get as many ' marks as they can.
fn folder_in_run(index: Int) -> Folder {
  pairs = if index < folder_count / 2 { ["\"a", "\"b"] } else { [",=", ";="] }
  Folder {
    box: 999_999,
    number: 100_000 + 2 * index,
    title: "\"".repeat(500),
    dates: pairs[index % 2].repeat(50),
    restriction: none,
    note: longest_note(index),
  }
}

fn check_longest_run(reader: web.Client) {
  folders = List.filled_by(folder_count, folder_in_run)
  requests.add_aid("big")
  lists.add_in_batches("big", folders)

  page = fetch(reader, "/aids/big")
  if page.count("<tr><td>") != 1 or page.count("<li>") != folder_count {
    panic("the longest run's page is wrong")
  }

  rows = csv.rows(fetch(reader, "/aids/big/containers.csv"), ',')
  if rows.any(row => row.any(cell => cell.utf16_size() > 32_767)) { panic("a cell is too long") }

  half = folder_count / 2
  parts = folders[..half].chunks(250).list() + folders[half..].chunks(125).list()
  wanted: List<List<Text>> = parts.map(part => [
    part[0].title,
    part.map(folder => "Box {folder.box}, folder {folder.number}").join("; "),
    part.map(folder => "Box {folder.box}, folder {folder.number}: {folder.dates}").join("\n"),
    "{part.size}",
  ])

  if rows[1..].map(row => row.map(csv.unescape_formula)) != wanted {
    panic("the longest run's download is wrong")
  }
}

fn main() {
  reader = built.reader()
  var server = built.start("1G")
  fill()

  built.kill(server)
  server = built.start("1G")
  check_lists(reader)
  check_reloads_after_edit(reader)
  requests.remove_aid("big")
  check_longest_run(reader)

  built.stop(server)
}
