# Notes

## Open questions about the spec

- **May an override move the cells beside it?** The spec says only that cells beneath it rescale and
  totals above follow. So nothing beside it moves, and an override under a locked total is refused,
  naming that total, even if other cells could have made up the difference.
- **What does "furthest from its original forecast" measure?** Here an override counts for how much
  further from the original it left the family's total in that region and period, so one that brings
  it back counts as negative. The report also gives each planner's plain net change.
- **Should a refusal name every lock in the way, or the fewest to release?** Here a cut to 5 under
  locks of 10 and 1 names both, though releasing the first would do.
- **Where several locks cross, which crossing should make room?** With two products and a store
  locked, a deep cut shifts units within the first product by code, and only then within the second.
  Sharing the shift between them would be more even, but would move more cells.
- **May everyone read drafts, and other regions?** Here they may. Only changes are limited by role.

## Rules that must always hold

1. Every total is exactly the sum of its children, in whole units, by product and by place.
2. A locked number never moves.
3. My override gives its cell the number that I asked for, and rescales only what's beneath it, in
   proportion. If it can't fit around the locks, nothing changes and I'm told which are in the way.
4. Nobody's edit silently erases another that they haven't seen.
5. Only a region's planners override or lock its cells, and only managers approve and publish.
6. What's published is exactly what a manager approved, and it never changes.

## Other rules

- Spare units go to the largest remainders, and on a tie to the first by product code and then store
  code. Some are then moved if that would leave a product or a store a whole unit or more from its share.
- If the cells to be rescaled are all zero, the total is spread as their original forecast was, or
  evenly if that was all zero too. Otherwise a zero's share is zero.
- Cells under a locked total keep their numbers, unless nothing else makes room. That only happens
  where a product's lock crosses a store's. Units then shift beneath those totals, and cells that are
  under just the same locks keep their proportions. The cell where two locks cross may rise from
  zero. The preview shows it.
- An override to the number that a cell has already is accepted and recorded, even if it's locked.
- Each lock that an override's refusal names helps to keep the cell from the number asked for, or from
  one on the way there. Releasing all of them is always enough, though fewer may do.
- Any of a region's planners may release any lock there. A lock outlasts its planner's access.
- A manager's decision waits for the version's edits that are under way, and later ones wait for it.
- Withdrawing a region, or revoking or replacing a token, waits in the same way for that account's
  writes. None that it rules out is saved after it's answered, though a read that's running may finish.
- Two edits to one grid conflict even if they're to different cells. Edits to different grids don't.
- A cell exists only once a forecast is loaded at it or beneath it, so an override never gives a store
  a product that it has no forecast for.
- A load adds or corrects the cells that it lists, and leaves the others. It can't move a locked
  number, and once a grid has been overridden it can only add cells.
- A new version starts empty, and can't be approved until it has forecasts. An approved one is frozen
  until a manager reopens it. One manager may both approve and publish.
- In the report, `furthest` has everyone who ties for first, and nobody if no one moved the family away.
- Roles aren't ranks: a manager can't override, and the admin only reads and looks after accounts.
  An account's role never changes.
- A code or a period is 1 to 40 letters, digits, hyphens or underscores, and case matters. A period
  is only a label. A product can't share a code with a family, nor a store with a region.
- Products, families, stores and regions can't be moved, renamed or deleted.
