# Published container lists

This is an HTTP service with which archivists publish finding aids, so that researchers can see what a collection holds before they visit. Staff enter each folder's box, number, title, dates and any restriction, in JSON or in a spreadsheet. Researchers get each finding aid as a web page and as a CSV download.

Folders that follow one another and have the same title are folded into ranges, such as "Box 3, folders 4–9; Box 4, folders 1–2". Restricted folders are left out.

## Publishing a finding aid

Build the server, and start it with a token for one archivist:

    stet build
    STAFF_TOKENS=ann:[REDACTED] tmp/main

Then, in another terminal, enter a finding aid and publish it:

    auth='Authorization: Bearer [REDACTED]'
    staff=127.0.0.1:8080/staff/aids
    curl $staff -H "$auth" --json '{"id": "reed", "title": "Reed family papers"}'
    curl $staff/reed/folders -H "$auth" --json '{"folders": [
      {"box": 3, "number": 8, "title": "Letters", "dates": "1901", "restriction": null},
      {"box": 3, "number": 9, "title": "Letters", "dates": "1901", "restriction": null},
      {"box": 4, "number": 1, "title": "Letters", "dates": "1901", "restriction": null},
      {"box": 4, "number": 2, "title": "Medical files", "restriction": "Closed until 2050"}]}'
    curl -X PATCH $staff/reed -H "$auth" --json '{"is_published": true}'
    curl 127.0.0.1:8080/aids/reed/containers.csv

The download has one row of three folders, "Box 3, folders 8–9; Box 4, folder 1". So does the page, at http://127.0.0.1:8080/aids/reed.

Titles fold only if they're exactly the same, including their case. Ones that only look the same don't, as when one has a zero-width space, or an é that's typed as two characters. A run that's too long for a cell in Excel is one row on the page, and several in the download.

A spreadsheet may misread that download's dates, such as "1901-02", and titles that look like dates, such as "March 1950", unless the Dates and Title columns are imported as text.

## Leaving a note on a folder

Any folder may have a `note`, which is one line of up to 200 bytes that researchers never see. Send it with a new folder, or set it later:

    curl -X PATCH $staff/reed/boxes/3/folders/8 -H "$auth" --json '{"note": "Torn, so fetch it on a board"}'

It's in that reply, in `GET /staff/aids/reed/folders`, and in the staff's sheet. Send `{"note": null}` to clear it.

## Keeping a list in a spreadsheet

Download the whole list, with its restricted folders and its notes:

    curl $staff/reed/folders.csv -H "$auth" -o reed.csv

Edit it, and **save it as "CSV UTF-8"**. Leave the Version heading as it is, with nothing under it. A ' in front of a cell keeps a spreadsheet from changing it, and is dropped when the sheet comes back, so type one before dates such as 1901-02.

See what the sheet would change, and then send it:

    curl -T reed.csv "$staff/reed/folders.csv?preview=true" -H "$auth" -H 'Content-Type: text/csv'
    curl -T reed.csv "$staff/reed/folders.csv" -H "$auth" -H 'Content-Type: text/csv'

The sheet's rows replace the list, in their order. Download the sheet again before the next edit. A list may have 20,000 folders, and a sheet may be 60 MB, which holds any list.

Both replies count the folders that are `added`, `removed` and `changed`, and have two lists to check. `lifted` has the restricted folders that the sheet opens or leaves out. `revealed` has any other open rows with a title that only restricted folders had, as when one column is sorted alone. It compares exact titles, so **a reworded title isn't caught, and nor is an edit by JSON**.

A note moves with its row, and an empty Note means none. A sheet may leave that column out only if the list has no notes. A list with no folders also takes a sheet of your own, with the headings Box, Folder, Title, Dates and Restriction, and Note if you like.

| Refusal | What to do |
|-|-|
| 400 `bad_sheet` | Mend its `problems`, each of which has a `row`, a `column` and a `message` |
| 409 `list_full` | Keep to 20,000 folders |
| 409 `stale_sheet` | The folders or their notes have changed, the sheet isn't this finding aid's, or it has no Note column and the list has notes. Make your edits in a new download |
| 409 `lifts_restrictions` | Check the preview's `lifted` and `revealed`, and send the sheet with `?lift=N`, where N is how many they list together |

## Routes

| For anyone | |
|-|-|
| `GET /` | The published finding aids, by title |
| `GET /aids/ID` | A finding aid's page |
| `GET /aids/ID/containers.csv` | Its list, with the columns Title, Location, Dates and Folders |
| `GET /healthz` | Whether the server is ready |

Any other address outside `/staff` gets the Not found page.

| For staff, in JSON but for sheets | |
|-|-|
| `GET /staff/aids` | All finding aids, including drafts. Pass the reply's `next` as `?from=` for more |
| `POST /staff/aids` | Adds one, with an `id`, a `title`, and optionally a `description` and `is_published` |
| `GET`, `PATCH`, `DELETE /staff/aids/ID` | Shows it, changes the fields that are sent, or removes it and its folders |
| `GET /staff/aids/ID/folders` | Its folders in order, including restricted ones, with their notes |
| `POST /staff/aids/ID/folders` | Adds `folders` at the end, or ahead of the one in `"before": {"box": 3, "number": 8}` |
| `PATCH`, `DELETE /staff/aids/ID/boxes/BOX/folders/NUMBER` | Changes the fields that are sent, or removes the folder |
| `GET`, `PUT /staff/aids/ID/folders.csv` | Downloads the list as a sheet, or replaces it with one. `PUT` takes `?preview=true` and `?lift=N` |

A refusal has an `error` code and a `message`. Only a sheet can be previewed, and a write with an option that its route doesn't take gets 400 and saves nothing. Reads ignore unknown options. A write that repeats an `Idempotency-Key` header within a day is done only once. If its reply was over 1 MB, as a long `revealed` can be, the repeat gets 409 `already_done`. NOTES.md has the other limits and the smaller rules.

## Running it for an archive

`STAFF_TOKENS` has a `name:token` pair for each archivist, with commas between them. `HOST` and `PORT` say where to listen (127.0.0.1 and 8080), `HOSTS` lists the site's public names, and `DATA` is the folder for its data (data/). Serve it through an HTTPS proxy, with `STET_BEHIND_PROXY=https`, so that tokens aren't sent in the clear.

**Make backups** of the data folder, and keep them on another machine, since it's the archive's only copy. Copy it while the server is stopped, or use the out/backup that `stet deploy backup` writes for a release, which copies a running one. After the first start, **set `DATA_THERE=1`**. The server then refuses to start if that folder is lost or mistyped, where it would otherwise serve an empty archive. `/healthz` doesn't notice a lost folder.

### How much memory it needs

The whole archive is kept in memory. Set `STET_MEMORY` to **twice the archive's data, plus 12 times its largest page or staff's sheet, and at least 256M**. If it isn't set, the limit is the container's or the machine's.

A folder's data is about its text and an eighth more, plus 40 bytes and twice its finding aid's id. If the data is more than a small part of the limit, the log gives its size at each start, as "Data and code now use 88 MB".

| Archive | Data | Largest page or sheet | `STET_MEMORY` |
|-|-|-|-|
| 600 finding aids of 2,000 folders, with titles of 30 bytes | 88 MB | 0.2 MB | 256M |
| 2,200 of those | 320 MB | 0.2 MB | 650M |
| One list that's as large as the limits allow | 30 MB | 75 MB | 1G |

Pages and downloads are cached in a quarter of the room that the data leaves, up to 96 MB, so less memory means that more of them are rendered again. Once the data itself takes three quarters of the limit, writes that add to it get 507.

Large replies that are being sent may take up a quarter of the limit. Past that, or when a crowd asks for many large pages at once, a reader gets a 503 that says to try again. A large sheet may then have to wait or be sent again, but restricting a folder by `PATCH` still works.

## Finding your way in the code

The comment at the top of src/main.stet says what each module does. A module's own tests are beside it. The tests of the whole server are in src/scenes/, with a file for each subject, and what the tests share is in src/helpers/. The scripts in test/ try the built server's memory and its largest inputs.

Run `stet test` as you work. A change has to pass `stet prove --thorough`, and then `stet test --thorough --scripts`.

## What's proved

Most of the proofs are about the functions that the routes call. They trust the store to keep what it's given, and say nothing of a call that panics.

**Keeping a list**
- Added folders go in together, in the order given, ahead of the chosen folder or at the end. Every folder that was there is kept, in its order.
- Changing or removing a folder touches that one alone.
- Adding, changing or removing a finding aid or its folders leaves every other finding aid as it was. A finding aid's folders are removed with it, and no route can leave a folder without one.

**Taking a sheet**
- After an accepted upload, the list is exactly the folders that were read from the sheet, in their order and with their notes. Every other list is as it was, and so is every finding aid's title, description and status.
- A sheet is accepted or previewed only if the code in its Version heading is the one for the list as it is now, or if it has no code and the list is empty. One with no Note column also needs a list with no notes.
- `lifted` is exactly the restricted folders that the sheet opens or leaves out, in the old list's order. `revealed` is exactly the sheet's other open rows whose titles only restricted folders had, in its order. An upload is accepted only if `lift` says how many there are in both.
- With no `lift`, every box and folder number that was restricted still is, and no open folder has a title that only restricted folders of that list had.

**Folding it**
- A published finding aid's ranges expand to exactly the open folders of its saved list, with their titles and dates, each once and in the saved order. So no range joins different titles, skips a number or crosses into another box.
- Nothing is left unfolded: neighboring rows of the page have different titles, and neighboring ranges in a row can't be joined.
- The total, and each row's count, equal the number of folders that the ranges expand to.
- When a row's dates are listed by folder, the lines have exactly that row's folders, in order. The folders on a line all have that line's dates, and neighboring lines have different ones.
- However the download splits a run, its rows expand to exactly that run's folders, with their titles and dates, in order.

**Hiding the rest**
- When a page or a download is made, it and its ETag depend only on that finding aid and its open folders. So it says nothing of other finding aids, and a restricted folder looks just like a missing one.
- A page or a download is the same whatever notes there are.
- A draft has no page or download, and isn't in the list from which the front page is written.
- Every route but the four that are for anyone requires a signed-in archivist, and those four save nothing.

The server also checks three rules at each change, and saves nothing if one is broken. Only a signed-in archivist changes data, no box and folder number is listed twice in one finding aid, and every folder belongs to a finding aid.

## What's only tested

**Keeping a list**
- Each route passes on what was sent, and doesn't refuse a good edit or upload. Two finding aids are taken through drawn edits, uploads of new and old sheets, previews, kills and power losses. After each step, their staff lists, pages and downloads, and the front page, are compared with plain lists.
- A change is saved whole or not at all, through crashes, disk faults and simultaneous edits. A refusal or a preview saves nothing.
- A `PATCH` keeps the fields that it doesn't name, such as a restriction or a note. Setting or clearing a note changes nothing else in the list.
- Every write refuses an option that it doesn't take. What's just inside each limit is accepted, and what's just outside is refused.
- Data and a sheet from before there were notes still work. test/before_notes/ has what that build saved. With `DATA_THERE=1`, the server doesn't start on a missing folder.

**Taking a sheet**
- A downloaded sheet reads back exactly, and a typed cell loses only marks that a download could have added. That covers generated lists, and every line of up to five awkward characters.
- The counts `added`, `removed` and `changed` are right.
- Any change to a list or its notes changes its code, which is what keeps an old sheet from undoing a colleague's work. The code is 128 bits of a SHA-256 hash.
- An upload doesn't undo another, or a restriction or a note, that arrives at the same time.

**Writing the rows out**
- The HTML and the CSV say what the folded list does. That includes the wording of each Location and Dates cell, and when a row shows its dates just once. Generated lists are read back from both by separate code.
- No cell is too long for Excel, and a long run is split just where NOTES.md says, in generated lists of up to 3,900 folders.
- The front page has every published finding aid, in order of title, and links to any more. An unknown address outside `/staff` gets the Not found page.

**Hiding the rest**
- Most readers get a cached copy, and it's the right one and is up to date. So **that a new restriction or a withdrawal shows at once is tested, and not proved**.
- An edit has only its own finding aid's page and download rendered again, and just once, however many readers ask for them.
- A researcher gets the same replies, including the 404 page, with or without a restricted folder, a note or a draft. A wrong token is refused.

**Memory and the largest inputs, on the built server**
- Reading doesn't keep staff from restricting a folder, and the memory above is enough. The server is given 256 MB, and its archive is read from end to end and by crowds as it grows.
- A list of the largest size is served to 200 readers who reload it just after an edit. A single run of that size, with the longest lines, is published too.
- With `STET_MEMORY=1G`, the largest list's sheet goes back and keeps its notes, and a sheet can reveal all of its titles. Sheets of 60 MB that are too long, too wide or stale are refused.

No download or sheet has been opened in a real spreadsheet, and nothing checks whether a reply's timing gives something away.
