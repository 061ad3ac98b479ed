# Reviews

## 2027-01-07, of c7772fe

**No bug was found.** All of this was tried on the built server:
- 150 drawn lists of up to 4,000 folders, whose pages and downloads were expanded by separate code. Each gave back its open folders, with the right counts, and no cell was too long.
- 500,000 folders of awkward text (quotes, ' marks, formula signs, invisible characters), downloaded as sheets and uploaded again. About half were saved by another CSV writer first. None changed, and no note was lost.
- Lists of 20,000 folders with the longest text: adding at the front, every reply with gzip, a reversed sheet, a restart and removal. No request took 2 s. Twelve odd sheets of 49 MB or so each got the right answer within 3 s.
- Notes at their limits, with the public replies compared after each. Odd JSON, paths and queries, wrong tokens, repeated keys, and sheets that were doubled, in UTF-16 or with semicolons. A front page of 1,300 finding aids with long and odd titles.
- 900 readers at once after an edit, 60 restrictions among readers, eight uploads at once, and kills during uploads. No restricted folder was shown, and each upload was saved whole or not at all.
- A second server on the same data (refused), data reached through a link, and a data file cut short. After a clean stop that's refused. After a kill, the store drops the cut writes and logs that it did.

No real spreadsheet or browser was tried.

### For the owner to decide
None of these breaks a written rule, but each could hurt a user. The worst is first.

1. **A sheet can publish a restricted folder's title with no `lift`.** Box 1 had folders 1 "Letters", 2 "Diary" and 3 "Medical files of J. Doe", which was restricted. The sheet came back with just its Title column reordered, as when one column is sorted alone, so that the medical files were at folder 2. The reply was 200 with `"changed":3,"lifted":[]`, and the public download then had "Medical files of J. Doe". Should it take a confirmation to open a title that only restricted folders had?
2. **A misspelled preview is a real upload.** `PUT …/folders.csv?preveiw=true`, with one of a list's four rows, removed the other three and their notes. `?Preview=true` and `?dry_run=true` save too. The reply is just what a preview's would be, so nothing says that it was saved. A misspelled name in JSON gets 400. Should one in this query, too?
3. **A sheet that's cut short is taken as whole,** unless that loses a folder that was already restricted. One that ended before its last row previewed as `"removed":1`, with no problem, and removing open folders needs no confirmation. A new last row that ended before its Restriction, `1,5,Case file,19`, is read as an open folder, as NOTES.md says of short rows. An upload whose connection ends early is refused. Should removals need confirming, or a short last row be refused?
4. **Renumbering in a sheet drops a note, or puts it on another folder.** This is NOTES.md's open question. Swapping the numbers of folders 1 and 2 left "Torn" on the wrong one, and changing 4 to 5 lost "With the conservator". The reply mentions neither.
5. **The public download doesn't mark titles that look like dates.** "March 1950" and "May 5" are written bare, so a spreadsheet may turn them into dates, as it may the Dates "1901-02" and "(1901)". The staff's sheet marks all four. README.md warns only of the Dates column.
6. **Strangers can use up the memory for large replies.** With `STET_MEMORY=1G`, 60 connections asked for a 10 MB page and didn't read it. Until they closed, that page without gzip got the 503 that README.md describes, and so did the staff's sheet. The gzipped page and a restriction still worked. Should the proxy be required to buffer replies or limit connections?

README.md also leaves timing open. Just after an edit, an empty page took 4 ms with 20,000 restricted folders behind it, and 1 ms with none. That gives away no text, and seems harmless.
