# Notes

## Open questions about the spec

None.

## Rules that must always hold

README.md says what checks each of these, under the same number.

1. Every total is exactly the sum of its children, in whole units, by product and by place.
2. A locked number never moves.
3. My override gives its cell the number that I asked for, and rescales only what's beneath it, in
   proportion. If it can't fit around the locks, nothing changes and I'm told which are in the way.
4. Nobody's edit silently erases another that they haven't seen.
5. Only a region's planners override or lock its cells, and only managers approve and publish.
6. What's published is exactly what a manager approved, and it never changes.
7. When my override has to shift units beneath locked totals, each locked product and store takes its
   share, to within a unit, wherever the grid allows it. One that can fit is never refused for that.
8. A carry gives just the numbers that making the same steps by hand would give, with the changes
   handed on and the locks put off as README.md says, and just what its preview said.
9. Nothing is dropped silently or carried twice: each covered override and lock is made once, or the
   reply says why not.
10. A standing lock that's carried has the number that it had. It's never skipped at its first try just
    for locks that the same carry releases.
11. With `change`, a cell's next override always includes its skipped changes, unless they were undone.
12. After an undo, every product-and-store cell that the override changed has exactly the number that
    it had before.
13. An undone override stays on record, but doesn't count against its planner and is never made again
    by a carry.
14. No stream of carries can hold off a revocation, a withdrawal or a manager's decision, and edits
    that wait for a carry don't stall anyone else.

## Other rules

### Rounding

- Spare units go to the largest remainders, and on a tie to the first by product code and then store
  code. Some are then moved if that would leave a product or a store a whole unit or more from its share.
  A shortfall's go to the products and the stores with the largest remainders, unless the crossings only
  allow another rounding.
- If the cells to be rescaled are all zero, the total is spread as their original forecast was, or
  evenly if that was all zero too. Otherwise a zero's share is zero.

### Edits

- A cell exists only once a forecast is loaded at it or beneath it. An edit of any other gets 404, and an
  override never gives a store a product that it has no forecast for.
- An override beneath a locked total that would move that total is refused, naming it, even if the
  cells beside it could have made up the difference.
- A refusal names every lock in the way, and not just the fewest to release. Each helps to keep the
  cell from the number asked for, or from one on the way there.
- An override to the number that a cell has already is accepted and recorded, even if it's locked. It's
  then the grid's latest, and can be undone like any other.
- Any of a region's planners may release any lock there. A lock outlasts its planner's access.
- Two edits to one grid conflict even if they're to different cells. Edits to different grids don't.
- A write that's waiting for a carry, a revocation or a decision isn't under way yet. It keeps no place
  in a queue, and a revocation or a decision that's sent later may come first.

### Carries

- A carry's `revision` stands for all the grids that it covers in both versions, even those with no
  steps. Like an override's, it doesn't depend on what's asked for, so it serves for either `keep`.
- A carried record has the time of the carry, and `carried_from` is the version that it was last
  carried from.
- The override that brings a cell to its locked number has no reason, and takes no change that's been
  handed on. Otherwise it's like any other: it counts in the report, makes the grid's originals final,
  and is a step if it's carried on.
- An override that takes a handed-on change counts whole towards its own author. A change that none has
  taken by the end isn't made.
- A lock that's put off is recorded or listed in its new place, and a skip names the locks that were in
  its way at that second try. Until then its cell is free to move. It counts once towards the limits.
- An undone override is skipped as `undone` whatever else would have stopped it, and counts as a step
  towards the limits. The undo itself isn't a step.
- A grid whose steps are all skipped is listed as `carried`, but isn't edited, so it can be tried again.
- Locks and releases that were saved before carrying was added have no revision. They're put in order
  by their times, as far as the other records allow.

### Versions, the report, roles and codes

- A new version starts empty, and can't be approved until it has forecasts. An approved one is frozen
  until a manager reopens it. One manager may both approve and publish.
- "Furthest" is added distance of the family's total from its original, in that region and period, so
  an override that brings it back counts as negative. The report's `furthest` has everyone who ties for
  first, and nobody if no one moved the family away.
- Roles aren't ranks: a manager can't override, and the admin only reads and looks after accounts.
  Every role reads drafts and every region. An account's role never changes.
- A code or a period is 1 to 40 letters, digits, hyphens or underscores, and case matters. A period
  is only a label. A product can't share a code with a family, nor a store with a region.
- Products, families, stores and regions can't be moved, renamed or deleted.
