# Notes

## What must always hold
1. Expanding a page or a download gives back exactly its open folders, each with its own title and dates, in their original order. So no range joins different titles, skips a folder number or crosses into another box.
2. Every public count matches what is shown. Each row's count matches its own Location, and the download's counts add up to the page's total.
3. A restricted folder never appears in a public page or download, from the moment that it's marked.
4. Researchers get exactly the same replies whatever notes there are.
5. No cell of any download is longer than Excel holds, which is 32,767 characters.
6. Only staff can change a finding aid, or see one that isn't published.
7. What staff were told is saved is never lost, and a request is saved whole or not at all. A preview saves nothing, and nor does a refusal, such as that of an unknown option.
8. An edit changes only what it names, even if that's just a note. The other folders keep their order unless a sheet gives another, and other finding aids are left alone.
9. After an accepted upload the list is exactly the sheet's rows, notes included. One that's downloaded and uploaded untouched is exactly as it was.
10. An upload never undoes a change made since its sheet was downloaded, even when two arrive at once.
11. No upload makes public a title that only restricted folders had, unless `lift` confirms it.
12. With the memory that README.md asks for, no amount of reading keeps staff from restricting a folder.

## Other rules

### What staff enter
- Every archivist may change every finding aid.
- A finding aid is a draft until staff publish it, and a draft gets the same 404 as one that doesn't exist. Once it's published, each edit is public at once.
- An id is 1 to 64 lower-case letters, digits or hyphens, and can't be changed.
- Box and folder numbers are whole numbers from 0 to 999,999, so "Box 3a" can't be entered.
- A title or a restriction is one line of up to 500 bytes, and dates are one line of free text of up to 100. None of those, nor a note, may be empty, or begin or end with a space. A description is plain text of up to 50,000 bytes.
- Text that's sent in JSON is kept exactly as it was sent. "One line" means that it has none of ASCII's control characters.
- A JSON request may be 2 MB, so a long list may take several.
- In JSON, a new folder has to give its `restriction`, as null if it's open. Its dates are "undated" if they're left out.
- A folder keeps its position in the list when it's renumbered, and its note goes when it's removed. To move it, move its row in a sheet, or remove it and add it again with its note.
- An archivist's unknown option is refused before the finding aid or the body is looked at, with the first such name in `field`. Names are exact, including case.

### What researchers see
- Any restriction hides a folder, whatever it says, until staff lift it. The gap that it leaves in the numbers looks just like a missing folder.
- The original order is the order in which staff list the folders. They aren't sorted by number, so those that are entered out of order may not fold.
- A gap in the numbers starts a new segment in the same row, as in "Box 3, folder 4; Box 3, folders 6–7".
- A row whose folders all have the same dates shows the dates alone. In any other, folders that follow one another and have exactly the same dates share a line, which is their location and then the dates, as in "Box 3, folders 8–9; Box 4, folder 1: 1901". Lines are in the list's order, so dates that come back later get a new line.
- On a page, a row's dates start closed if they have more than 12 lines, however many folders those cover.
- The public download splits a run if its Location or Dates would be over 32,000 bytes of UTF-8, with a line break as one and before any ' marks. It then has a row for each 250 open folders, and one for the rest. Each has the run's title, and is written like any row, from just its own folders.
- Excel's limit outranks those numbers. Dates such as "1901,-02" get a ' inside the cell, so a run that Excel couldn't hold with its marks is split too, and a row that still doesn't fit is cut after 125 folders.
- In the public download, a cell that a spreadsheet could run as a formula gets a ' in front, and so does a title that it would take for a number.
- The front page files titles word by word, ignoring case, accents and punctuation. A dash or a slash counts as a space. A leading "The" counts, and digits are compared one at a time, so "Ward 10" comes before "Ward 2".
- Lists of finding aids have up to 200 to a page.
- The Not found page answers only a GET or a HEAD, with 404, and does so even if the address can't be decoded or has `..` or `%2F`. Every other refusal is in JSON, including the 414 for a path of over 4,096 bytes.

### Staff's sheets
- A download's headings are Box, Folder, Title, Dates, Restriction and Note. A seventh, over an empty column, is "Version", a space and a code.
- The code depends on just the finding aid's id and its folders, in order, with their notes. So a sheet is good again if a change is exactly undone, even by removing the finding aid and adding it again with the same list.
- A title, dates, a restriction or a note gets a ' in front if it could run as a formula, is "true" or "false", or has any of the digits 0 to 9 and isn't a plain number such as 1901. One also goes inside a cell where a formula could begin, as in "a,'-b".
- An upload drops just the marks that a download could have added. So "'Tis" and "'49" keep theirs, but "'20s songs" loses it unless it's typed with two.
- An upload is text/csv, or gets 415. It's UTF-8 with commas, may have a byte-order mark, and has lines that end in CR LF or LF. A quote inside an unquoted cell isn't CSV, and nor is a row of over a million cells, which no spreadsheet has.
- A sheet that was cut short before it was sent is taken as whole, so its missing rows are removed.
- The headings are the first row that isn't empty. They may be in any order and case, but none may be there twice. An unknown one is refused, as is a second version, and text under the version or under no heading. "Version" with no code isn't a version.
- Spaces of any kind around a cell are dropped, empty rows are skipped, and a short row's missing cells are empty. Empty Dates are "undated", and an empty Restriction is open. A Box or a Folder is just digits.
- `added`, `removed` and `changed` match folders by box and number, so a renumbered folder is removed and added, and a moved one isn't counted. A different note counts in `changed`.
- Each entry in `revealed` has a `box`, a `number` and a `title`. A draft's titles count, just as a published finding aid's do.
- After a 404 or a 415, the first refusal that applies is given: `bad_sheet`, `list_full`, `stale_sheet`, `lifts_restrictions`.
- `bad_sheet` has the first 100 problems, in order of row. A problem's `column` is one of the six as a download spells it, or the first 500 bytes of any other heading. A folder that's listed twice is a problem in the later row's Folder.
- `lift` is 0 if it's left out, and one that's too large is refused too. A preview ignores it.
