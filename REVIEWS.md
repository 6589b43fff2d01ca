# Reviews

## 2027-01-07, of 5f77042

One bug was found. No number was wrong, and nothing was lost.

### Bug: a planner who keeps sending carries can't be stopped

**Input.**
1. Version 1 has grids `a` and `b`, of one cell each. Override `a`'s total 70 times, each to a different
   number, and `b`'s once.
2. Version 2 has `a` with 250 products in 400 stores, and `b` with one cell.
3. From three connections, the planner Bob sends `POST /versions/2/regions/R/carry` with `from` 1,
   `keep` `number` and the right `revision`, and sends it again whenever it's answered. Each works for
   about 20 seconds, gets 409 `too_much_to_carry` and changes nothing, so he can go on for ever.
4. The admin sends `DELETE /accounts/BOB/token`, and sends it again as soon as it fails. Meanwhile Bob
   overrides a cell in a third version now and then.

**The right answer** is 204, at the latest once the carries that were under way have ended, and 401 for
all that Bob sends after the revocation. NOTES.md says that a revocation waits for that account's writes
and that later ones wait for it, and README.md that "no later edit overtakes it". It's the only way to
shut out a stolen token.

**What it did.** All eight revocations, over four minutes, got 503 "it can't be done now" after 30
seconds. Bob's token still worked at the end. All eight overrides that he sent after the first
revocation were saved.

- With five connections, four tries out of four to withdraw his region failed in the same way, and so did
  four to approve version 2. With three, the third try to withdraw it worked.
- It needn't be deliberate. Two planners each sent one carry from the same version, both within the
  limits, and both were saved, after 28 and 54 seconds. A revocation of the second planner's token, an
  approval, and an override of the old grid each got that 503 where they should have waited.

### For the owner to decide

Each of these follows the rules as they're written, but could hurt a planner.

1. **One odd product switches off sharing for the whole grid.** Take 20 products in 30 stores, all at
   100, and lock 15 products and 20 stores. Add a locked product that has 10 in a new locked store and 10
   in an unlocked one. A cut to 52,000 then takes the unlocked products to zero in the first six stores,
   leaves them at 100 in thirteen others, and doubles 30 crossings. Without that product they're all 70,
   and the crossings 110. It's README.md's "The limit", and the reply gives no sign of it. About 30%
   of the shifts in small drawn grids were beyond that limit. Should the others still share?
2. **An undo doesn't reach a copy that's been carried.** Override 500 to 5 in version 1, carry it to
   version 2, and undo it in version 1. Version 2 stays at 5, gets `cannot_undo`, and has the planner at
   495 `away`. Carrying version 2 on to version 3 makes the slip again. Should rule 13 cover copies?
3. **Sending a slip twice makes it final.** Override 500 to 5, and to 5 again from the next revision. The
   undo answers 200 with no changes, a second gets `cannot_undo`, and the mix is gone.
4. **A lock on a total stops later locks beneath it from being carried.** In [100, 100], [300, 300], lock
   the total and then the first cell. Carried onto [130, 100], [200, 200], the total is locked at 800,
   and the cell is 165 with its lock skipped, though both locks could hold. The reply does say so.
5. **Undone overrides can make a grid impossible to carry.** With 70 undone overrides of the total and
   one real override of a cell, a carry onto the largest grid gets `too_much_to_carry`.
6. **A cut can give a store a product that was forecast at zero.** In [0, 100], [100, 100], lock the first
   product and the first store. A cut to 120 gives [80, 20], [20, 0]. The preview shows it.

### What was tried

All of it was on the built server and Postgres.

- About 550 drawn histories of loads, locks, overrides and undos, on grids of up to 8 by 8 with gaps,
  zeros and totals up to 10^12, against a separate checker. Each was carried both ways, and compared
  with making its steps by hand.
- Over 11,000 cuts and rises around crossing locks, for whether they fit, and for each side's share.
- Grids of 100,000 cells that were full, sparse, skewed, banded, diagonal or one store wide, some with
  over a thousand locks. Eight overrides of the largest grid at once, and then eight undos.
- Carries at the limits on steps, effort and named locks, and with 10,000 of the longest reasons.
- Strangers, each wrong role, odd text and numbers, paging, and repeated idempotency keys.
- Killing the server during overrides and undos, and retrying them on another copy.

Databases that older builds wrote weren't tried.
