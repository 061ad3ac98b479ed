# Published container lists

An HTTP service that publishes an archive's finding aids, as web pages and as CSV downloads. Folders that follow one another and have the same title are folded into ranges, such as "Box 3, folders 4–9; Box 4, folders 1–2". Restricted folders are left out.

## Running it

    stet build
    STAFF_TOKENS=ann:[REDACTED] tmp/main

`STAFF_TOKENS` has a `name:token` pair for each archivist, with commas between them. `HOST` and `PORT` say where to listen (127.0.0.1 and 8080), `HOSTS` lists the site's public names, and `DATA` is the folder for its data (data/). Serve it through an HTTPS proxy, with `STET_BEHIND_PROXY=https`, so that tokens aren't sent in the clear. Large replies that are being sent may take up a quarter of the memory limit (`STET_MEMORY`), and past that a reader gets a 503 that says to try again.

While it runs, enter a finding aid and publish it:

    auth='Authorization: Bearer [REDACTED]'
    staff=127.0.0.1:8080/staff/aids
    curl $staff -H "$auth" --json '{"id": "reed", "title": "Reed family papers"}'
    curl $staff/reed/folders -H "$auth" --json '{"folders": [
      {"box": 3, "number": 8, "title": "Letters", "dates": "1901", "restriction": null},
      {"box": 3, "number": 9, "title": "Letters", "dates": "1901", "restriction": null},
      {"box": 4, "number": 1, "title": "Letters", "dates": "1901", "restriction": null},
      {"box": 4, "number": 2, "title": "Medical files", "restriction": "Closed until 2050"}]}'
    curl -X PATCH $staff/reed -H "$auth" --json '{"is_published": true}'
    curl 127.0.0.1:8080/aids/reed/containers.csv

The download has one row of three folders, "Box 3, folders 8–9; Box 4, folder 1". So does the page, at http://127.0.0.1:8080/aids/reed.

A run that's too long for a cell in Excel is one row on the page, and several in the download.

Titles that only look the same don't fold, as when one has a zero-width space, or an é that's typed as two characters.

A spreadsheet may misread dates such as "1901-02", unless the Dates column is imported as text.

## Routes

| For anyone | |
|-|-|
| `GET /` | The published finding aids, by title |
| `GET /aids/ID` | A finding aid's page |
| `GET /aids/ID/containers.csv` | Its list, with the columns Title, Location, Dates and Folders |
| `GET /healthz` | Whether the server is ready |

| For staff, in JSON | |
|-|-|
| `GET /staff/aids` | All finding aids, including drafts. Pass the reply's `next` as `?from=` for more |
| `POST /staff/aids` | Adds one, with an `id`, a `title`, and optionally a `description` and `is_published` |
| `GET`, `PATCH`, `DELETE /staff/aids/ID` | Shows it, changes the fields that are sent, or removes it and its folders |
| `GET /staff/aids/ID/folders` | Its folders in order, including restricted ones |
| `POST /staff/aids/ID/folders` | Adds `folders` at the end, or ahead of the one in `"before": {"box": 3, "number": 8}` |
| `PATCH`, `DELETE /staff/aids/ID/boxes/BOX/folders/NUMBER` | Changes the fields that are sent, or removes the folder |

A refusal has an `error` code and a `message`. A write that repeats an `Idempotency-Key` header within a day is done only once. NOTES.md has the limits and the smaller rules.

## What's proved

The proofs take the store's word for what its tables do, and say nothing of a call that panics.

**Keeping a list**
- Added folders go in together, in the order given, ahead of the chosen folder or at the end. Every folder that was there is kept, in its order.
- Changing or removing a folder touches that one alone.
- Adding, changing or removing a finding aid or its folders leaves every other finding aid as it was. A finding aid's folders are removed with it, and no route can leave a folder without one.

These are about the functions in src/state.stet that the routes call. That a route passes on what was sent, and that a valid new or changed folder isn't refused, are only tested.

**Folding it**
- A published finding aid's ranges expand to exactly the open folders of its saved list, with their titles and dates, each once and in the saved order. So no range joins different titles, skips a number or crosses into another box.
- Nothing is left unfolded: neighboring runs have different titles, and neighboring ranges can't be joined.
- The total, and each row's count, equal the number of folders that the ranges expand to.
- Cutting a row into lines of dates keeps exactly its folders, in order. The folders on a line all have that line's dates, and neighboring lines have different ones.
- However the download splits a run, its rows expand to exactly that run's folders, with their titles and dates, in order.

These stop at the folded rows. Writing them as HTML and CSV is only tested, and so are which runs are split, where, and that every cell then fits in Excel.

**Hiding the rest**
- A newly rendered page or download, with its ETag, depends only on that finding aid and its open folders. So it gives away nothing of restricted folders or other finding aids.
- A draft has no page or download, and isn't in the list from which the front page is written.
- Every route but the four that are for anyone requires a signed-in archivist, and those four save nothing.

These don't cover the cache, the 404 page, the front page's link to more, or checking a token, which are only tested. Nothing checks whether a reply's timing gives something away.

## What's checked at each change

Only a signed-in archivist changes data, no box and folder number is listed twice in one finding aid, and every folder belongs to a finding aid.

## What's only tested

- Writing the folded list as HTML and CSV. Generated lists are read back from both by separate code.
- That no cell is too long for Excel, and that a long run is split just where NOTES.md says, in generated lists of up to 3,900 folders. The cells are measured by the tests, and haven't been opened in Excel.
- The routes as a whole. Two finding aids are taken through drawn sequences of edits, kills and power losses. After each step, their staff lists, pages and downloads, and the front page, are compared with plain lists.
- That a restriction or a withdrawal shows at once, although responses are cached and compressed.
- That an edit has only its own finding aid's page and download rendered again, and just once, however many readers ask for them.
- That a researcher gets the same replies with or without a restricted folder or a draft, and that a wrong token is refused.
- That the front page has every published finding aid, in order of title.
- That a change is saved whole or not at all, through crashes, disk faults and simultaneous edits.
- That what's just inside each limit is accepted, and what's just outside is refused.
- A list of the largest size, on the built server, with 200 readers who reload it just after an edit.
- A single run of that size, with the longest lines, on the built server.
