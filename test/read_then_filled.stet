// Pages that were read while an archive was small have to give way as staff add to it, even if
// nobody reads any more.
import ./support/archive
import ./support/built

const early_count = 40
const aid_count = 255  // With no readers at all, this server has room for about 290.

fn main() {
  server = built.start("256M")
  list = archive.sheet(2_000, "x".repeat(250))
  for aid in 0..early_count { archive.publish(aid, list) }
  archive.crawl(early_count)

  for aid in early_count..aid_count { archive.publish(aid, list) }
  archive.restrict_in_crowd(0, aid_count)

  built.stop(server)
}
