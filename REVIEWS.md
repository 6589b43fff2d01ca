# Reviews

## 2027-01-07, of 5f77042

One bug was found. No number was wrong, and nothing was lost.

### Bug: a planner who keeps sending carries can't be stopped

**Input.**
1. Version 1 has grids `a` and `b`, of one cell each. Override `a`'s total 70 times, each to a different
   number, and `b`'s once.
2. Version 2 has `a` with 250 products in 400 stores, and `b` with one cell.
3. From three connections, the planner Bob sends `POST /versions/2/regions/R/carry` with `from` 1,
   `keep` `number` and the right `revision`, and sends it again whenever it's answered. Each works for
   about 20 seconds, gets 409 `too_much_to_carry` and changes nothing, so he can go on for ever.
4. The admin sends `DELETE /accounts/BOB/token`, and sends it again as soon as it fails. Meanwhile Bob
   overrides a cell in a third version now and then.

**The right answer** is 204, at the latest once the carries that were under way have ended, and 401 for
all that Bob sends after the revocation. NOTES.md says that a revocation waits for that account's writes
and that later ones wait for it, and README.md that "no later edit overtakes it". It's the only way to
shut out a stolen token.

**What it did.** All eight revocations, over four minutes, got 503 "it can't be done now" after 30
seconds. Bob's token still worked at the end. All eight overrides that he sent after the first
revocation were saved.

- With five connections, four tries out of four to withdraw his region failed in the same way, and so did
  four to approve version 2. With three, the third try to withdraw it worked.
- It needn't be deliberate. Two planners each sent one carry from the same version, both within the
  limits, and both were saved, after 28 and 54 seconds. A revocation of the second planner's token, an
  approval, and an override of the old grid each got that 503 where they should have waited.

### For the owner to decide

Each of these follows the rules as they're written, but could hurt a planner.

1. **One odd product switches off sharing for the whole grid.** Take 20 products in 30 stores, all at
   100, and lock 15 products and 20 stores. Add a locked product that has 10 in a new locked store and 10
   in an unlocked one. A cut to 52,000 then takes the unlocked products to zero in the first six stores,
   leaves them at 100 in thirteen others, and doubles 30 crossings. Without that product they're all 70,
   and the crossings 110. It's README.md's "The limit", and the reply gives no sign of it. About 30%
   of the shifts in small drawn grids were beyond that limit. Should the others still share?
2. **An undo doesn't reach a copy that's been carried.** Override 500 to 5 in version 1, carry it to
   version 2, and undo it in version 1. Version 2 stays at 5, gets `cannot_undo`, and has the planner at
   495 `away`. Carrying version 2 on to version 3 makes the slip again. Should rule 13 cover copies?
3. **Sending a slip twice makes it final.** Override 500 to 5, and to 5 again from the next revision. The
   undo answers 200 with no changes, a second gets `cannot_undo`, and the mix is gone.
4. **A lock on a total stops later locks beneath it from being carried.** In [100, 100], [300, 300], lock
   the total and then the first cell. Carried onto [130, 100], [200, 200], the total is locked at 800,
   and the cell is 165 with its lock skipped, though both locks could hold. The reply does say so.
5. **Undone overrides can make a grid impossible to carry.** With 70 undone overrides of the total and
   one real override of a cell, a carry onto the largest grid gets `too_much_to_carry`.
6. **A cut can give a store a product that was forecast at zero.** In [0, 100], [100, 100], lock the first
   product and the first store. A cut to 120 gives [80, 20], [20, 0]. The preview shows it.

### What was tried

All of it was on the built server and Postgres.

- About 550 drawn histories of loads, locks, overrides and undos, on grids of up to 8 by 8 with gaps,
  zeros and totals up to 10^12, against a separate checker. Each was carried both ways, and compared
  with making its steps by hand.
- Over 11,000 cuts and rises around crossing locks, for whether they fit, and for each side's share.
- Grids of 100,000 cells that were full, sparse, skewed, banded, diagonal or one store wide, some with
  over a thousand locks. Eight overrides of the largest grid at once, and then eight undos.
- Carries at the limits on steps, effort and named locks, and with 10,000 of the longest reasons.
- Strangers, each wrong role, odd text and numbers, paging, and repeated idempotency keys.
- Killing the server during overrides and undos, and retrying them on another copy.

Databases that older builds wrote weren't tried.

## 2027-01-07, a second review, of 50dc293

No new bug was found. The program hasn't changed since the review above, so its bug is still open.

### For the owner to decide

Today's build follows the written rules in each of these. They're numbered on from the list above.

7. **A slip that was typed back can double a forecast when it's carried.** In [100, 100], [300, 300],
   override the total from 800 to 5, and then back to 800. Carry that with `change` onto [90, 90],
   [270, 270]. The cut of 795 is skipped as `below_zero` and the rise of 795 is made, so 720 becomes
   1,515, though the planner's net change was nothing. The preview shows it, but a carry can't be undone.
   Until undoing was added, typing back was the only way to mend a slip. Should a skipped cut stop the grid?
8. **An older build brings an undone override back.** The build from just before undoing (8ddd9ee) still
   starts on today's database, as it would in a rollback or a gradual deploy. Override 500 to 5 and undo
   it on today's build, and then carry through the older one. The new version is at 5 with nothing
   skipped. Today's build then has the planner at 495 `away`, and answers `cannot_undo`. Should older
   builds be kept from starting, or README.md warn of this?
9. **A carry onto a half-loaded grid puts the whole number on that half.** Override [100, 100], [300, 300]
   to 1,000. Load only the first store in the new version, carry with `number`, and then load the second.
   The grid is [250, 100], [750, 300], or 1,400. Nothing was skipped, and another carry gets
   `already_edited`. Should the preview say when the new grid lacks cells that the old one has?
10. **A lock that was released can cost a standing one its place.** This is case 4, but with the total's
    lock released afterwards. Carried onto [130, 100], [300, 300], the cell's lock is skipped for the
    total's, which the same carry then releases. The grid ends with no lock at all.
11. **Edits that wait for a carry can stall everyone.** During a carry of 200 grids, 14 overrides were sent
    to its old grids. A viewer's `GET /published` and an override in another region then took 10 seconds,
    until the carry ended. With 10 waiting they weren't delayed. This was with the default 16 connections.

### What was tried

All of it was on the built server and Postgres.

- One database taken through three older builds (bab51c7, 3727ec3 and 8ddd9ee) to today's, with drawn
  edits under each. Each upgrade kept the cells, the report and the published version. Its 724 steps were
  then carried, and matched making them by hand.
- A dump and a restore, followed by an undo, a load and a carry.
- A database of 52 versions, 260,000 grids and 3 million cells, whose newest versions were loaded after
  it was analyzed. A carry of 1,500 grids took up to 17 seconds, and a list or a report under one.
- A carry at the limits on grids, cells and steps all at once, which took 35 seconds, while another
  region went on editing.
- 44,000 overrides, undos, locks, releases, carries and approvals, racing on two copies. Each saved edit
  was checked against the grid before and after it, and each version's report against its totals.
- Cutting the database's connection during a carry, and retrying it twice at once under one key.
- Previews on 400 drawn grids of up to 100,000 cells, shaped as blocks, stairs, rings, trees and
  lattices, with up to nearly every total locked. These were checked only for failures and time. None
  got a 500, or took over five seconds.
- The largest grids with the longest codes, a load of 455,000 cells, and 40 reads of the largest at once.
- Adding one code as a product and a family, or a store and a region, at once. Empty, repeated and
  misspelled fields and filters, and one idempotency key used by two callers.

A database that sorts text by a language's rules wasn't tried.
