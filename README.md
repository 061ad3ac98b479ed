# Published container lists

An HTTP service that publishes an archive's finding aids, as web pages and as CSV downloads. Folders that follow one another and have the same title are folded into ranges, such as "Box 3, folders 4–9; Box 4, folders 1–2". Restricted folders are left out.

## Running it

    stet build
    STAFF_TOKENS=ann:[REDACTED] tmp/main

`STAFF_TOKENS` has a `name:token` pair for each archivist, with commas between them. `HOST` and `PORT` say where to listen (127.0.0.1 and 8080), `HOSTS` lists the site's public names, and `DATA` is the folder for its data (data/). Serve it through an HTTPS proxy, with `STET_BEHIND_PROXY=https`, so that tokens aren't sent in the clear.

While it runs, enter a finding aid and publish it:

    auth='Authorization: Bearer [REDACTED]'
    staff=127.0.0.1:8080/staff/aids
    curl $staff -H "$auth" --json '{"id": "reed", "title": "Reed family papers"}'
    curl $staff/reed/folders -H "$auth" --json '{"folders": [
      {"box": 3, "number": 8, "title": "Letters", "dates": "1901", "restriction": null},
      {"box": 3, "number": 9, "title": "Letters", "dates": "1901", "restriction": null},
      {"box": 4, "number": 1, "title": "Letters", "dates": "1901", "restriction": null},
      {"box": 4, "number": 2, "title": "Medical files", "restriction": "Closed until 2050"}]}'
    curl -X PATCH $staff/reed -H "$auth" --json '{"is_published": true}'
    curl 127.0.0.1:8080/aids/reed/containers.csv

The download has one row of three folders, "Box 3, folders 8–9; Box 4, folder 1". So does the page, at http://127.0.0.1:8080/aids/reed.

## Routes

| For anyone | |
|-|-|
| `GET /` | The published finding aids, by title |
| `GET /aids/ID` | A finding aid's page |
| `GET /aids/ID/containers.csv` | Its list, with the columns Title, Location, Dates and Folders |
| `GET /healthz` | Whether the server is ready |

| For staff, in JSON | |
|-|-|
| `GET /staff/aids` | All finding aids, including drafts. Pass the reply's `next` as `?from=` for more |
| `POST /staff/aids` | Adds one, with an `id`, a `title`, and optionally a `description` and `is_published` |
| `GET`, `PATCH`, `DELETE /staff/aids/ID` | Shows it, changes the fields that are sent, or removes it and its folders |
| `GET /staff/aids/ID/folders` | Its folders in order, including restricted ones |
| `POST /staff/aids/ID/folders` | Adds `folders` at the end, or ahead of the one in `"before": {"box": 3, "number": 8}` |
| `PATCH`, `DELETE /staff/aids/ID/boxes/BOX/folders/NUMBER` | Changes the fields that are sent, or removes the folder |

A refusal has an `error` code and a `message`. A write that repeats an `Idempotency-Key` header is done only once. NOTES.md has the limits and the smaller rules.

## What's proved

These are about the folded list from which a page or a download is written.
- Expanding its ranges gives back exactly the open folders, with their titles and dates, in the order in which they were read. So no range joins different titles, skips a number or crosses into another box.
- Nothing is left unfolded: neighboring rows have different titles, and neighboring ranges can't be joined.
- It has every saved folder of that finding aid that has no restriction, and no other folder. Two lists that differ only in restricted folders fold to the same thing. A draft has no folded list.
- The total, and each row's count, equal the number of folders that the ranges expand to.

## What's checked at each change

Only a signed-in archivist changes data, no box and folder number is listed twice in one finding aid, and every folder belongs to a finding aid.

## What's only tested

- Writing the folded list as HTML and CSV. Generated lists are read back from the CSV by separate code.
- Saving and reading folders in the order that staff gave.
- That a restriction or a withdrawal shows at once, although responses are cached and compressed.
- That staff routes need a token, and that the front page leaves out drafts.
- That a change is saved whole or not at all, through crashes, disk faults and simultaneous edits.
- A list of the largest size, on the built server.
