// Fills an archive on the built server, reads it and restricts its folders. Each of these panics if
// a request is refused. The finding aids are numbered, and their ids are c0, c1 and so on.
import tasks
import web
import ./built
import ./requests { fetch }

// A sheet for a new list, whose folders are all in box 1, and have titles that don't fold.
pub fn sheet(folder_count: Size, title: Str = "Correspondence with person") -> Text {
  rows = List.filled_by(folder_count, i => "1,{i + 1},{title} {i + 1},1901,\n")
  "Box,Folder,Title,Dates,Restriction\n" + rows.join("")
}

pub fn publish(aid: Int, list: Str) {
  requests.add_aid("c{aid}")
  _ = requests.put_sheet("c{aid}", list, 200)
}

// Reads each page and download in turn, with gzip, as a search engine would.
pub fn crawl(aid_count: Int) {
  for aid in 0..aid_count {
    _ = page(aid)
    _ = fetch(built.reader(), "/aids/c{aid}/containers.csv")
  }
}

pub fn page(aid: Int) -> Text { fetch(built.reader(), "/aids/c{aid}") }

pub fn restrict(aid: Int, number: Int) {
  requests.change_folder("c{aid}", 1, number, `{"restriction":"Closed until 2050"}`)
}

// Restricts the first folders of a list, while a crowd keeps asking for every page. The crowd is
// too large for the server, so it doesn't matter here which of them are told to try again.
pub fn restrict_in_crowd(aid: Int, aid_count: Int) {
  reader_count = 100
  tasks.each_index(reader_count + 1, reader => {
    for turn in 0..10 {
      if reader == reader_count {
        _ = tasks.sleep(100ms)
        restrict(aid, turn + 1)
      } else {
        path: Url = "/aids/c{(reader * 10 + turn) % aid_count}"
        _ = built.reader().send(path, web.Request { status_only: true })
      }
    }
  })
}
