// Reads all of an archive whose pages don't all fit in its server's memory, and then restricts a
// folder.
import ./support/archive
import ./support/built

const aid_count = 600

fn main() {
  server = built.start("256M")
  list = archive.sheet(2_000)
  for aid in 0..aid_count { archive.publish(aid, list) }

  archive.crawl(aid_count)
  archive.restrict(1, 7)
  if not archive.page(1).contains("<p>1,999 folders") { panic("the folder is still shown") }
  archive.crawl(aid_count)

  built.stop(server)
}
