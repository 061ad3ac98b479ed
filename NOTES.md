# Notes

## Open questions
- **What is the folders' "original order"?** It's taken to be the order in which staff list them, and not the order of their numbers, since a container list often puts an oversize box among the others. So folders that are entered out of order aren't sorted, and may not fold.
- **What are a folded run's dates?** Runs are folded by title alone. So that no folder's dates are lost, a run shows them once if they're all the same, and otherwise folder by folder.
- **Does every access restriction hide a folder?** Yes, whatever it says, and until staff remove it. A researcher can still see a gap in the numbers, which looks just like a missing folder.
- **Are box and folder numbers always whole numbers?** They're taken to be, so "Box 3a" can't be entered.

## What must always hold
1. Expanding a list's ranges gives back exactly its open folders, with their titles and dates, in their original order.
2. No range joins folders with different titles, skips a folder number or crosses into another box.
3. A restricted folder never appears in a public page or download, from the moment that it's marked.
4. Every public count matches what is shown.
5. Only staff can change a finding aid, or see one that isn't published.
6. What staff were told is saved is never lost, and a request is saved whole or not at all.
