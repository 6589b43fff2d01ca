# Notes

## Open questions about the spec

None.

## Rules that must always hold

1. Every total is exactly the sum of its children, in whole units, by product and by place.
2. A locked number never moves.
3. My override gives its cell the number that I asked for, and rescales only what's beneath it, in
   proportion. If it can't fit around the locks, nothing changes and I'm told which are in the way.
4. Nobody's edit silently erases another that they haven't seen.
5. Only a region's planners override or lock its cells, and only managers approve and publish.
6. What's published is exactly what a manager approved, and it never changes.
7. When my override has to shift units beneath locked totals, each locked product and store takes its
   share, to within a unit, wherever the grid allows it.
8. An override that can fit is never refused for the sake of sharing.
9. A carry gives just the numbers that making the same steps by hand would give, with the changes
   handed on and the locks put off as README.md says, and just what its preview said.
10. Nothing is dropped silently or carried twice: each covered override and lock is made once, or the
    reply says why not.
11. A standing lock that's carried has the number that it had.
12. After an undo, every product-and-store cell that the override changed has exactly the number that
    it had before.
13. An undone override stays on record, but doesn't count against its planner and is never made again
    by a carry.
14. No stream of carries can hold off a revocation, a withdrawal or a manager's decision, and edits
    that wait for a carry don't stall anyone else.
15. With `change`, a cell's next override always includes its skipped changes, unless they were undone.
16. A standing lock is never skipped at its first try just for locks that the same carry releases.

## Other rules

- Spare units go to the largest remainders, and on a tie to the first by product code and then store
  code. Some are then moved if that would leave a product or a store a whole unit or more from its share.
- If the cells to be rescaled are all zero, the total is spread as their original forecast was, or
  evenly if that was all zero too. Otherwise a zero's share is zero.
- Cells under a locked total keep their numbers, unless nothing else makes room. That only happens
  where a product's lock crosses a store's. Units then shift beneath those totals, as README.md says.
  A crossing may rise from zero. The preview shows it.
- A shortfall's spare units go to the products and the stores with the largest remainders, unless the
  crossings only allow another rounding.
- A shared cut may take as long to save as any override of that many cells.
- An override beneath a locked total that would move that total is refused, naming it, even if the
  cells beside it could have made up the difference.
- An override to the number that a cell has already is accepted and recorded, even if it's locked.
- A refusal names every lock in the way, and not just the fewest to release. Each helps to keep the
  cell from the number asked for, or from one on the way there. Releasing all of them is always enough.
- Any of a region's planners may release any lock there. A lock outlasts its planner's access.
- A manager's decision waits for the version's edits that are under way, and later ones wait for it.
- Withdrawing a region, or revoking or replacing a token, waits in the same way for that account's
  writes. None that it rules out is saved after it's answered, though a read that's running may finish.
- A write that's waiting for a carry, a revocation or a decision isn't under way yet. It keeps no place
  in a queue, and a revocation or a decision that's sent later may come first.
- Two edits to one grid conflict even if they're to different cells. Edits to different grids don't.
- A cell exists only once a forecast is loaded at it or beneath it, so an override never gives a store
  a product that it has no forecast for.
- A load adds or corrects the cells that it lists, and leaves the others. It can't move a locked
  number, and once a grid has been overridden it can only add cells.
- A new version starts empty, and can't be approved until it has forecasts. An approved one is frozen
  until a manager reopens it. One manager may both approve and publish.
- "Furthest" is added distance of the family's total from its original, in that region and period. So
  an override that brings it back counts as negative.
- In the report, `furthest` has everyone who ties for first, and nobody if no one moved the family away.
- Everyone who's signed in reads drafts and other regions.
- Roles aren't ranks: a manager can't override, and the admin only reads and looks after accounts.
  An account's role never changes.
- A code or a period is 1 to 40 letters, digits, hyphens or underscores, and case matters. A period
  is only a label. A product can't share a code with a family, nor a store with a region.
- Products, families, stores and regions can't be moved, renamed or deleted.
- A carry's `revision` stands for all the grids that it covers in both versions, even those with no
  steps. Like an override's, it doesn't depend on what's asked for, so it serves for either `keep`.
- A carried record has the time of the carry, and `carried_from` is the version that it was last
  carried from. A release stays its releaser's.
- The override that brings a cell to its locked number has no reason. It's an override like any other:
  it counts in the report, makes the grid's originals final, and is a step if it's carried on.
- That override takes no change that's been handed on, which stays for the cell's next one. A change
  that's left at the end isn't made. The one that takes a change counts whole towards its own author.
- A lock that's put off is recorded or listed in its new place, and a skip names the locks that were in
  its way at that second try. Until then its cell is free to move. It counts once towards the limits.
- A grid whose steps are all skipped is listed as `carried`, but isn't edited, so it can be tried again.
- Locks and releases that were saved before carrying was added have no revision. They're put in order
  by their times, as far as the other records allow.
- An undo that would move a number that's been locked since the override is refused, naming those
  locks, since rule 2 comes first. So is one that would take a total past 10^12, after a later load.
  It changes nothing, and can be tried again once the locks are released.
- An undo at a cell that has no forecast gets 404, as any edit there does.
- An override that changed no number can be undone like any other, and it's still the grid's latest.
- An undone override is skipped as `undone` whatever else would have stopped it. It counts as a step
  towards a carry's limits, but for no effort. The undo itself isn't a step.
