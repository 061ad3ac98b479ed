# Reviews

## 2027-01-07, of c7772fe

**No bug was found.** All of this was tried on the built server:
- 150 drawn lists of up to 4,000 folders, whose pages and downloads were expanded by separate code. Each gave back its open folders, with the right counts, and no cell was too long.
- 500,000 folders of awkward text (quotes, ' marks, formula signs, invisible characters), downloaded as sheets and uploaded again. About half were saved by another CSV writer first. None changed, and no note was lost.
- Lists of 20,000 folders with the longest text: adding at the front, every reply with gzip, a reversed sheet, a restart and removal. No request took 2 s. Twelve odd sheets of 49 MB or so each got the right answer within 3 s.
- Notes at their limits, with the public replies compared after each. Odd JSON, paths and queries, wrong tokens, repeated keys, and sheets that were doubled, in UTF-16 or with semicolons. A front page of 1,300 finding aids with long and odd titles.
- 900 readers at once after an edit, 60 restrictions among readers, eight uploads at once, and kills during uploads. No restricted folder was shown, and each upload was saved whole or not at all.
- A second server on the same data (refused), data reached through a link, and a data file cut short. After a clean stop that's refused. After a kill, the store drops the cut writes and logs that it did.

No real spreadsheet or browser was tried.

### For the owner to decide
None of these breaks a written rule, but each could hurt a user. The worst is first.

1. **A sheet can publish a restricted folder's title with no `lift`.** Box 1 had folders 1 "Letters", 2 "Diary" and 3 "Medical files of J. Doe", which was restricted. The sheet came back with just its Title column reordered, as when one column is sorted alone, so that the medical files were at folder 2. The reply was 200 with `"changed":3,"lifted":[]`, and the public download then had "Medical files of J. Doe". Should it take a confirmation to open a title that only restricted folders had?
2. **A misspelled preview is a real upload.** `PUT …/folders.csv?preveiw=true`, with one of a list's four rows, removed the other three and their notes. `?Preview=true` and `?dry_run=true` save too. The reply is just what a preview's would be, so nothing says that it was saved. A misspelled name in JSON gets 400. Should one in this query, too?
3. **A sheet that's cut short is taken as whole,** unless that loses a folder that was already restricted. One that ended before its last row previewed as `"removed":1`, with no problem, and removing open folders needs no confirmation. A new last row that ended before its Restriction, `1,5,Case file,19`, is read as an open folder, as NOTES.md says of short rows. An upload whose connection ends early is refused. Should removals need confirming, or a short last row be refused?
4. **Renumbering in a sheet drops a note, or puts it on another folder.** This is NOTES.md's open question. Swapping the numbers of folders 1 and 2 left "Torn" on the wrong one, and changing 4 to 5 lost "With the conservator". The reply mentions neither.
5. **The public download doesn't mark titles that look like dates.** "March 1950" and "May 5" are written bare, so a spreadsheet may turn them into dates, as it may the Dates "1901-02" and "(1901)". The staff's sheet marks all four. README.md warns only of the Dates column.
6. **Strangers can use up the memory for large replies.** With `STET_MEMORY=1G`, 60 connections asked for a 10 MB page and didn't read it. Until they closed, that page without gzip got the 503 that README.md describes, and so did the staff's sheet. The gzipped page and a restriction still worked. Should the proxy be required to buffer replies or limit connections?

README.md also leaves timing open. Just after an edit, an empty page took 4 ms with 20,000 restricted folders behind it, and 1 ms with none. That gives away no text, and seems harmless.

## 2027-01-07, of 73b3d90

**One bug was found.** This review looked where the one above didn't, on the built server:
- Whole archives of up to 8 million folders, with `STET_MEMORY` from 128M to 1G: filled until writes were refused, read from end to end, and restarted. The bug came from this.
- A 73 MB page, whose text all needed escaping, and the other replies for such lists. Readers who hung up during a render, just after a restriction, while others waited for it.
- HEAD, ranges, conditional requests, encodings and cache headers. Eighteen spellings of an upload's query. A repeated key after a refusal, after a kill, and with 20,000 restrictions lifted.
- 52,488 short texts of quotes, marks and signs, as titles and as dates. No two got the same cell in the public download. Twenty-one odd sheets, such as ones with bare CRs, stray quotes or an unquoted comma.
- Paging the front page through about 400 tied titles, with made-up cursors, and while the last one on each page was removed.
- SIGTERM among eight writers, a data file that couldn't grow, and the data folder removed, swapped or overwritten while in use. Data from 3542c4e, which had no versions for each finding aid, still works.

No real spreadsheet or browser was tried, and README.md's account of the proofs wasn't checked again.

### Bugs

1. **Just reading the public pages can fill the server's memory until it's restarted. Pages then get 503, and a folder can't be restricted.**

   **Input.** Start with `STET_MEMORY=256M`. Publish 600 finding aids, `c0` to `c599`, and upload to each a sheet with the rows `1,N,Correspondence with person N,1901,` for N from 1 to 2,000. That's all accepted, and the log at a restart says that data and code use 88 MB. With no token, get `/aids/ID` and `/aids/ID/containers.csv` for each in turn, as a search engine would: one request at a time, with gzip, reading each reply to its end. Then send `{"restriction": "Closed until 2050"}` to `PATCH /staff/aids/c1/boxes/1/folders/7`.

   **The right answer.** All 1,200 reads get 200, and the restriction gets 200 and hides the folder. The data takes about a third of the limit, no page is over 250 KB, and such a restriction was saved just before the reading. SPEC.md expects readers all day, and a stranger who only reads shouldn't be able to keep staff from hiding a folder. README.md's 503 is for large replies that are still being sent, and none was.

   **What it did.** From `c296` on, 584 of the reads got 503, "the service is low on memory right now", with `Retry-After: 1`. The restriction got 507, "there's no room to save it", and **the page went on showing that folder**. Setting a note got 507 too. After five idle minutes it was all the same, and a second pass had 584 refusals again. `/healthz` said 200 throughout. Withdrawing a finding aid worked. So did removing a folder, but its finding aid's page then got 503. After a restart, a restriction was saved and `c599` was served.

   It happened with and without a restart between the uploads and the reading. It depends on how much room the data leaves, and README.md gives no least memory for an archive:

   | `STET_MEMORY` | Finding aids | Data and code | Reads refused | A restriction just afterward |
   |-|-|-|-|-|
   | 256M | 400 | 60 MB | none | 200 |
   | 256M | 500 | 73 MB | none | 507 |
   | 256M | 600 | 88 MB | 584 of 1,200 | 507 |
   | 512M | 1,700 | 249 MB | none | 200 |
   | 512M | 2,200 | 320 MB | 3,917 of 4,400 | 507 |
   | 1G | 4,000 | 569 MB | none | 200 |

### For the owner to decide

1. **Losing the data folder looks healthy from outside.** When it was removed under a running server, a restriction got 503 while `/healthz` still said 200. The next start served an empty archive, with a warning in the log. That's the server library's way, and its log suggests `DATA_THERE=1` and backups, but README.md mentions neither. Should it?
2. **`?preview=true` on a removal really removes.** `DELETE /staff/aids/ID/boxes/1/folders/1?preview=true` got 204. README.md offers previews only for sheets, so this goes with the earlier question about a misspelled preview.
