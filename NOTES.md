# Notes

## Open questions
- **How should a row be split if its ' marks make it too long for Excel?** Dates such as "1901,-02" get a mark inside the cell, so 250 folders, or 32,000 bytes, can come to over 40,000 characters. Rule 8 is taken to outrank those numbers: such a run is split too, and a row that still doesn't fit is cut after 125 folders.

## What must always hold
1. Expanding a page or a download gives back exactly its open folders, each with its own title and dates, in their original order.
2. No range joins folders with different titles, skips a folder number or crosses into another box.
3. A restricted folder never appears in a public page or download, from the moment that it's marked.
4. Every public count matches what is shown. Each row's count matches its own Location, and the download's counts add up to the page's total.
5. Only staff can change a finding aid, or see one that isn't published.
6. What staff were told is saved is never lost, and a request is saved whole or not at all.
7. Adding, changing or removing folders keeps all the others, in their order, and leaves other finding aids alone.
8. No cell of any download is longer than Excel holds, which is 32,767 characters.

## Other rules
- A finding aid is a draft until staff publish it, and a draft gets the same 404 as one that doesn't exist. Once it's published, each edit is public at once.
- Every archivist may change every finding aid.
- An id is 1 to 64 lower-case letters, digits or hyphens, and can't be changed.
- Box and folder numbers are whole numbers from 0 to 999,999, so "Box 3a" can't be entered.
- A title or a restriction is one line of up to 500 bytes, and dates are one line of free text of up to 100. None may be empty, or begin or end with a space. A description is plain text of up to 50,000 bytes.
- Text is kept exactly as it was sent. "One line" means that it has none of ASCII's control characters.
- A finding aid has at most 20,000 folders, and a request at most 2 MB, so a long list may take several.
- A new folder has to give its `restriction`, as null if it's open. Its dates are "undated" if they're left out.
- Any restriction hides a folder, whatever it says, until staff lift it. The gap that it leaves in the numbers looks just like a missing folder.
- The original order is the order in which staff list the folders. They aren't sorted by number, so those that are entered out of order may not fold.
- A folder keeps its place in the list when it's renumbered. To move it, remove it and add it again.
- Titles fold only if they're exactly the same, including case.
- A gap in the numbers starts a new segment in the same row, as in "Box 3, folder 4; Box 3, folders 6–7".
- A row whose folders all have the same dates shows the dates alone. In any other, folders that follow one another and have exactly the same dates share a line, which is their location and then the dates, as in "Box 3, folders 8–9; Box 4, folder 1: 1901". Lines are in the list's order, so dates that come back later get a new line.
- On a page, a row's dates start closed if they have more than 12 lines, however many folders those cover.
- The page always shows a run as one row. So does the download, unless the run's Location or Dates would be over 32,000 bytes of UTF-8, with a line break as one and before any ' marks. It then has a row for each 250 open folders, and one for the rest. Each has the run's title, and is written like any row, from just its own folders. The open question above has the one exception.
- In the download, a cell that a spreadsheet could run as a formula gets a ' in front, and so does a title that it would take for a number. Dates aren't marked as text.
- The front page files titles word by word, ignoring case, accents and punctuation. A dash or a slash counts as a space. A leading "The" counts, and digits are compared one at a time, so "Ward 10" comes before "Ward 2".
- Lists of finding aids have up to 200 to a page.
