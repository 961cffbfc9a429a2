# Notes

## Rules that must always hold
1. My edit or settlement never overwrites a price that I haven't seen. If I send the mark, that holds
   even across a restore.
2. A collision holds back only the nights and rooms that both edits touched. The rest applies.
3. A retried percentage increase applies once.
4. No price falls below its floor, even under a plan whose cap is lower. A room that inherits its
   base's floor never sells below that floor or its own.
5. A past version's prices never change, and each price at any version is explained to the cent.
6. A sales system that fetches the changes gets every changed price, and no others. If it sends its
   marks, that holds even across a restore, or else it's told to start again. A night that's new to
   its dates isn't a change, and needs a full fetch.
7. Only a hotel's regional managers settle its collisions and set its floors, and only its staff
   see its prices. Only its managers paint them, or see what lies behind them.
8. A held cell stays held until it's settled, and a settlement changes only the cells that it names.
9. Each amount has the version that wrote it, and that version's event covers all that it repriced.
10. An undo changes only cells that its target wrote and that still have the amount it gave them.
    Each gets back exactly what it had before, to the cent.
11. Undoing a whole edit straight away leaves every price as it was before that edit.
12. An undo erases no history, and sales systems get every price that it changes or withdraws, and
    no others.
13. No price is above its plan's cap, unless its floor is, and then it's exactly that floor.
14. A cap never raises a price, and never moves a price of another plan.
15. A plan with no cap sells exactly as it did before there were caps.
16. Nobody accepts an edit that was undone after their `base_version`.
17. An edit, a floor or a removal of floors that covers no night is refused, and takes no version.

## Other rules
- An edit touches a cell even if it leaves the amount the same. A manager's own edits collide like
  anyone else's. A change to a floor, a room or a plan collides with nothing.
- `add` and `percent` work from the grid that their author saw. A cell that had no amount there is
  reported as `unpriced`, and is neither changed nor held.
- If an edit would take any cell out of range, all of it is refused.
- An edit's id that's reused for another instruction, or by another manager, gets 409.
- A range in a reply may name `weekdays` even if the edit didn't. Three or more runs of nights that
  follow a weekly pattern are usually given as one range, but the ranges needn't be the fewest.
- A held cell goes on selling at its current price, and later edits may paint it.
- `accept` gives a cell the amount that the held edit's author meant. It doesn't put their
  percentage on top of the other edit.
- A settlement is refused whole, with 409, if any of its cells was painted after its `base_version`.
  A collision that's fully settled, or that a restore has lost, gets 404 whatever the mark.
- A settlement ignores the cells that it names and that aren't held, even in an unknown room. If
  that leaves none, it gets 409.
- An `accept` from before its edit's latest undo is `stale` whichever cells either of them names.
- An edit that's wholly held has written nothing to undo, so it gets no `undone_by`. To withdraw it,
  a regional manager settles it by `keep`.
- Any other refusal of an edit or a floor comes before `no_nights`. An undo or a settlement of no
  nights gets 409. Such edits and floors that an earlier release saved stay in the log, and a retry
  of such an edit gets its first reply.
- An undo covers the selected cells where its target applied or has been settled by `accept`. A cell
  that was accepted after the undo's `base_version` is covered too, and is held. A settlement's
  `set` can't be undone, only repainted.
- An undo's `cells` may reach beyond its target's. As in any edit, an unknown or a derived room gets
  422. Its refusals come in this order: `id_reused`, `history_changed`, `unknown_version`,
  `unknown_edit`, the room's, and `nothing_to_undo`.
- An undo without `cells` and one with exactly its target's are the same instruction, so either is a
  retry of the other. A retry of an edit that has been undone gets its first reply, and stays undone.
- Emptying a cell is a write, even if it was already empty. It collides with edits and makes
  settlements stale.
- The log's `version` and `mark` are the hotel's latest, on every page and with any `?version=`.
  Version 0 has no entry. As in the list of collisions, a cursor that isn't the log's own gets the
  first page.
- An amount may be painted below a floor. Only the selling price is lifted, to exactly the floor,
  even if that's off the plan's rounding. Percentages and derived rooms use the painted amount.
- The latest floor replaces an earlier one, even if it's lower.
- A floor is set on a room and a night, and covers every plan.
- While a derived room's `inherits_floor` is true, its floor on a night is the higher of its own and
  its current base's, or whichever exists. The supplement isn't added to the floor.
- An explanation's `floor` names the `room` on which it was set, which on a tie is the room itself.
  The grid shows floors only where they were set.
- A room's `PUT` that leaves out `inherits_floor`, or sends null, makes it true for a derived room.
  A painted room may send false, and gets 400 for true. A room that was saved before the setting
  existed has it false until it's put again.
- A discount is rounded to the cent before the plan's rounding. So 111.11 less 10%, rounded down to
  1.00, sells at 100.00.
- Half a cent, or half a rounding step, goes up. A price never rounds to less than one step, though
  a cap may take it lower.
- A floor may be set above a cap, or a cap below a floor, with no refusal or warning. `cut_to_cap`
  still goes all the way down to the cap, and `lift_to_floor` goes from there up to the floor.
- A room can't be removed, or switch between painted and derived.
- A mark that isn't that of version `since` gets 409 `history_changed`, even if it's another live
  version's. An empty mark counts as none, and beside a cursor, `since` and `mark` are ignored.
- A cursor that was given out before there were marks works while the version that it leads to is
  also that old. Otherwise it gets 409 `history_changed`.
- Only regional managers define rooms and plans.
- Past nights may be changed.
- History is kept for good, and there's no quota on the disk that a manager or a hotel uses.
- All of a hotel's amounts are in one unnamed currency, with two decimal places.
- A hotel always has a regional manager. Hotels and accounts can't be deleted.
- Anyone may sign up, though they see nothing until they're hired.
- A token lasts 30 days. A member's 21st session ends the one that they used least recently.
- A new password ends its member's old one and all their earlier tokens, and leaves their roles. A
  wrong old password gets 403, and a new one that joining would refuse gets 400. Neither changes
  anything. A retry of a change that worked gets 401, even with an `Idempotency-Key`, so a member
  who missed the reply logs in with the new password.
- A retry with an `Idempotency-Key` gets 409, and not the first reply, if its sender has since been
  dismissed or given another role at any hotel, or if that reply was over 1 MiB.
- A settlement that's retried with its `Idempotency-Key` has to have the same body, mark included.
  Otherwise it gets 409 `key_reused`.
- `/healthz` says `ok` even while writes are being refused.
