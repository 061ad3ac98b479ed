// Whatever has been read, and is being read, staff can add to an archive and restrict its folders.
// This grows one from lists of drawn sizes, and has readers fill what memory they can as it does.
import random
import ./support/archive
import ./support/built

fn main() {
  server = built.start("256M")
  var rng = random.new(1), aid_count = 0, data_size = 0

  // The largest page is about 7 MB, so README.md allows this server 86 MB of data.
  for round in 0..4 {
    while data_size < (round + 1) * (19 << 20) {
      folder_count = [200, 2_000, 2_000, 20_000][rng.below(4)]
      title_size = [10, 30, 250][rng.below(3)]
      archive.publish(aid_count, archive.sheet(folder_count, "x".repeat(title_size)))
      aid_count += 1
      data_size += folder_count * (50 + title_size * 9 / 8)  // This is README.md's estimate.
    }

    archive.crawl(aid_count)
    archive.restrict(round, 100)
    archive.restrict_in_crowd(round, aid_count)
  }

  built.stop(server)
}
