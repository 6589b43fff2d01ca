# Notes

## Open questions about the spec

- **May an override move the cells beside it?** The spec says only that cells beneath it rescale and
  totals above follow. So nothing beside it moves, and an override under a locked total is refused,
  naming that total, even if other cells could have made up the difference.
- **What does "furthest from its original forecast" measure?** Here an override counts for how much
  further from the original it left the family's total in that region and period, so one that brings
  it back counts as negative. The report also gives each planner's plain net change.
- **May everyone read drafts, and other regions?** Here they may. Only changes are limited by role.

## Rules that must always hold

1. Every total is exactly the sum of its children, in whole units, by product and by place.
2. A locked number never moves.
3. My override gives its cell the number that I asked for, and rescales only what's beneath it, in
   proportion. If it can't fit around the locks, nothing changes and I'm told which are in the way.
4. Nobody's edit silently erases another that they haven't seen.
5. Only a region's planners override or lock its cells, and only managers approve and publish.
6. What's published is exactly what a manager approved, and it never changes.
