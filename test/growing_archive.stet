// Whatever has been read, and is being read, staff can add to an archive and restrict its folders.
// This grows one from lists of drawn sizes, and has readers fill what memory they can as it does.
import exec
import random
import tasks
import web
import ./support/archive
import ./support/built

const reader_count = 100

// Publishes lists until their data takes about this many more bytes, by README.md's estimate.
fn grow(edit aid_count: Int, bytes: Int, draw: fn() -> (Size, Size)) {
  var added = 0
  while added < bytes {
    (folder_count, title_size) = draw()
    archive.publish(aid_count, archive.sheet(folder_count, "x".repeat(title_size)))
    aid_count += 1
    added += folder_count * (50 + title_size * 9 / 8)
  }
}

// Restricts the first folders of a list, while a crowd keeps asking for every page. The crowd is
// too large for the server, so it doesn't matter here which of them are told to try again.
fn restrict_in_crowd(aid: Int, aid_count: Int) {
  tasks.each_index(reader_count + 1, reader => {
    for turn in 0..10 {
      if reader == reader_count {
        _ = tasks.sleep(100ms)
        archive.restrict(aid, turn + 1)
      } else {
        path: Url = "/aids/c{(reader * 10 + turn) % aid_count}"
        _ = built.reader().send(path, web.Request { status_only: true })
      }
    }
  })
}

fn main() {
  server = built.start("256M")
  var rng = random.new(1), aid_count = 0

  // The largest page is about 7 MB, so README.md allows this server 86 MB of data.
  for round in 0..4 {
    grow(edit aid_count, 19 << 20, () => {
      ([200, 2_000, 2_000, 20_000][rng.below(4)], [10, 30, 250][rng.below(3)])
    })

    archive.crawl(aid_count)
    archive.restrict(round, 100)
    restrict_in_crowd(round, aid_count)
  }

  // Past that, large pages may be refused. But what was read still has to give way to what's saved.
  archive.crawl(aid_count)
  grow(edit aid_count, 85 << 20, () => (2_000, 250))
  restrict_in_crowd(4, aid_count)

  if exec.stop(server, :term, 10s) is not :exited(0) { panic("the server didn't stop cleanly") }
}
