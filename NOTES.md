# Notes

## Open questions
- **What is the folders' "original order"?** It's taken to be the order in which staff list them, and not the order of their numbers, since a container list often puts an oversize box among the others. So folders that are entered out of order aren't sorted, and may not fold.
- **What are a folded run's dates?** Runs are folded by title alone. So that no folder's dates are lost, a run shows them once if they're all the same, and otherwise folder by folder.
- **Does every access restriction hide a folder?** Yes, whatever it says, and until staff remove it. A researcher can still see a gap in the numbers, which looks just like a missing folder.
- **Are box and folder numbers always whole numbers?** They're taken to be, so "Box 3a" can't be entered.
- **Should the download split a very long run?** It doesn't, so that its rows are the page's. But a cell can then be longer than the 32,767 characters that Excel holds: Dates, for a run of over about 1,000 folders whose dates differ, and Location, for one of over about 1,500 segments. Splitting it would keep every folder in Excel, but show one run as several rows.
- **Should the download mark dates as text?** It doesn't, since Excel would show a ' before every span such as 1901-1905. So a spreadsheet may take "1901-02" for February 1901, or "(1901)" for a negative number.
- **Should characters that can't be seen be refused?** Only ASCII's control characters are. So a title may have Unicode's line separator or a zero-width space, or an é that's typed as two characters, and then doesn't fold with one that looks the same. Refusing or normalizing those would mean converting the saved titles.

## What must always hold
1. Expanding a list's ranges gives back exactly its open folders, with their titles and dates, in their original order.
2. No range joins folders with different titles, skips a folder number or crosses into another box.
3. A restricted folder never appears in a public page or download, from the moment that it's marked.
4. Every public count matches what is shown.
5. Only staff can change a finding aid, or see one that isn't published.
6. What staff were told is saved is never lost, and a request is saved whole or not at all.
7. Adding, changing or removing folders keeps all the others, in their order, and leaves other finding aids alone.

## Other rules
- A finding aid is a draft until staff publish it, and a draft gets the same 404 as one that doesn't exist. Once it's published, each edit is public at once.
- Every archivist may change every finding aid.
- An id is 1 to 64 lower-case letters, digits or hyphens, and can't be changed.
- Box and folder numbers go from 0 to 999,999.
- A title or a restriction is one line of up to 500 bytes, and dates are one line of free text of up to 100. None may be empty, or begin or end with a space. A description is plain text of up to 50,000 bytes.
- A finding aid has at most 20,000 folders, and a request at most 2 MB, so a long list may take several.
- A new folder has to give its `restriction`, as null if it's open. Its dates are "undated" if they're left out.
- A folder keeps its place in the list when it's renumbered. To move it, remove it and add it again.
- Titles fold only if they're exactly the same, including case.
- A gap in the numbers starts a new segment in the same row, as in "Box 3, folder 4; Box 3, folders 6–7".
- On a page, a row's dates by folder start closed if it has more than 12 folders.
- In the download, a cell that a spreadsheet could run as a formula gets a ' in front, and so does a title that it would take for a number.
- The front page files titles word by word, ignoring case, accents and punctuation. A dash or a slash counts as a space. A leading "The" counts, and digits are compared one at a time, so "Ward 10" comes before "Ward 2".
- Lists of finding aids have up to 200 to a page.
