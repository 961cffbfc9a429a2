# Notes

README.md explains the terms that are used here.

## Rules that must always hold

### Edits and collisions
1. No edit, undo or settlement overwrites a price that its author hasn't seen. If they send the mark,
   that holds even across a restore.
2. A collision holds back only the nights and rooms that both edits touched, and the rest applies. A
   held cell stays held until it's settled, and a settlement changes only the cells that it names.
3. A retried percentage increase applies once.
4. An edit, a floor or a removal of floors that covers no night is refused, and takes no version.

### Undos
5. An undo changes only cells that its target wrote and that still have the amount it gave them. Each
   gets back exactly what it had before, so undoing a whole edit straight away leaves every price as
   it was before that edit.
6. Nobody accepts an edit that was undone after their `base_version`.

### Prices
7. No price is below its room's floor, or below its base's if it inherits that. No price is above its
   plan's cap, unless its floor is, and then it's exactly that floor.
8. A cap never raises a price, and never moves a price of another plan.

### History and sales systems
9. A past version's prices never change, even by an undo, and each price at any version is explained
   to the cent.
10. Each amount has the version that wrote it, and that version's event covers all that it repriced.
11. A sales system that fetches the changes gets every price that was changed or withdrawn, even by an
    undo, and no others. If it sends its marks, that holds even across a restore, or else it's told to
    start again. A night that's new to its dates isn't a change, and needs a full fetch.

### Access
12. Only a hotel's staff see its prices, and only its managers paint them or see what lies behind them.
    Only its regional managers settle its collisions, set its floors and define its rooms and plans.
13. A hotel always has a regional manager.

## Other rules

### Edits
- An edit touches a cell even if it leaves the amount the same, or empties a cell that was already
  empty. So it collides with other edits, and makes settlements stale.
- A manager's own edits collide like anyone else's. A change to a floor, a room or a plan collides with
  nothing, so the latest one replaces an earlier one, even if it's a lower floor.
- `add` and `percent` work from the grid that their author saw. A cell that had no amount there is
  reported as `unpriced`, and is neither changed nor held.
- If an edit would take any cell out of range, all of it is refused.
- An edit's id that's reused for another instruction, or by another manager, gets 409.
- Any other refusal of an edit or a floor comes before `no_nights`. An undo or a settlement of no
  nights gets 409.
- A range in a reply may name `weekdays` even if the edit didn't. Three or more runs of nights that
  follow a weekly pattern are usually given as one range, but the ranges needn't be the fewest.
- Past nights may be changed.

### Collisions and settlements
- A held cell goes on selling at its current price, and later edits may paint it.
- `accept` gives a cell the amount that the held edit's author meant. It doesn't put their percentage
  on top of the other edit.
- A settlement is refused whole, with 409 `stale`, if any of its cells was painted after its
  `base_version`. An `accept` from before its edit's latest undo is `stale` whichever cells either of
  them names.
- A settlement ignores the cells that it names and that aren't held, even in an unknown room. If that
  leaves none, it gets 409.
- A collision that's fully settled, or that a restore has lost, gets 404 whatever the mark.

### Undos
- A settlement's `set` can't be undone, only repainted.
- An undo covers a cell that was accepted after its `base_version`, and is held there.
- An edit that's wholly held has written nothing to undo, so it gets no `undone_by`. To withdraw it, a
  regional manager settles it by `keep`.
- An undo's `cells` may reach beyond its target's. As in any edit, an unknown or a derived room gets
  422.
- An undo's refusals come in this order: `id_reused`, `history_changed`, `unknown_version`,
  `unknown_edit`, the room's, and `nothing_to_undo`.

### Rooms, floors and caps
- A room can't be removed, or switch between painted and derived.
- A floor is set on a room and a night, and covers every plan.
- An amount may be painted below a floor. Only the selling price is lifted, to exactly the floor, even
  if that's off the plan's rounding. Percentages and derived rooms use the painted amount.
- While a derived room's `inherits_floor` is true, its floor on a night is the higher of its own and
  its current base's, or whichever exists. The supplement isn't added to the floor.
- A room's `PUT` that leaves out `inherits_floor`, or sends null, makes it true for a derived room. A
  painted room may send false, and gets 400 for true. A room that was saved before the setting existed
  has it false until it's put again.
- An explanation's `floor` names the room itself if its own floor ties with its base's. The grid shows
  floors only where they were set.
- A floor may be set above a cap, or a cap below a floor, with no refusal or warning. `cut_to_cap`
  still goes all the way down to the cap, and `lift_to_floor` goes from there up to the floor.

### Money and rounding
- All of a hotel's amounts are in one unnamed currency.
- A discount is rounded to the cent before the plan's rounding. So 111.11 less 10%, rounded down to
  1.00, sells at 100.00.
- Half a cent, or half a rounding step, goes up. A price never rounds to less than one step, though a
  cap may take it lower.

### Marks, cursors and the log
- A mark that isn't that of version `since` gets 409 `history_changed`, even if it's another live
  version's. An empty mark counts as none, and beside a cursor, `since` and `mark` are ignored.
- A cursor that was given out before there were marks works while the version that it leads to is also
  that old. Otherwise it gets 409 `history_changed`.
- In the log and the list of collisions, a cursor that isn't that list's own gets the first page.
- The log's `version` and `mark` are the hotel's latest, on every page and with any `?version=`.
  Version 0 has no entry.

### Retries
- An undo without `cells` and one with exactly its target's are the same instruction, so either is a
  retry of the other. A retry of an edit that has been undone gets its first reply, and stays undone.
- A retry with an `Idempotency-Key` gets 409, and not the first reply, if its sender has since been
  dismissed or given another role at any hotel, or if that reply was over 1 MiB.
- A settlement that's retried with its `Idempotency-Key` has to have the same body, mark included.
  Otherwise it gets 409 `key_reused`.

### Accounts
- A new member sees nothing until they're hired. Hotels and accounts can't be deleted.
- A token lasts 30 days, and a member has up to 20. Their 21st ends the one that they used least
  recently.
- A new password ends its member's old one, and leaves their roles. A wrong old password gets 403, and
  a new one that joining would refuse gets 400. Neither changes anything.
- A retry of a change of password that worked gets 401, even with an `Idempotency-Key`, so a member who
  missed the reply logs in with the new password.

### Running the server
- History is kept for good, and there's no quota on the disk that a manager or a hotel uses.
- `/healthz` stays `ok` even while writes fail.
