# Reviews

## 2027-01-08, of 12efa52

**No bug found.** All of this was tried on the built server:

- About 84,000 random steps in 563 hotels, against a model written for this review: late edits,
  undos, partial settlements, floors, caps, new bases, removed plans, retries and 168 kills. The
  receipts, collisions, fetched changes and explained prices all agreed with it.
- Odd numbers, dates, names, cursors and JSON. Each of a hotel's routes as a revenue manager, a sales
  system, another hotel's manager and a stranger. A change of password, and README's example.
- 24 callers at once with the same raise, rival raises, and the same settlement. Just one applied.
- The largest hotel, with scattered collisions, 64 fetches at once and 300 edits of the whole grid.
  Paging through prices while a cap changed.
- Kills during writes, which lost no acknowledged edit. A linked data folder works. A second server
  on the same folder, or one whose journal or table was cut short, refuses to start.

### For the owner to decide

Each of these was seen, and could hurt a user. README.md or NOTES.md allows each, so none is counted
as a bug. A restore here means putting back a copy of the stopped server's data folder.

1. **A floor above a cap breaks the contract, with no warning.** With a cap of 149.50, a floor of 200
   is accepted, and the night sells at 200. This is NOTES.md's open question. Should the cap win, or
   the manager be told?
2. **After a restore, an edit can overwrite a price that its author never saw.** A manager sees 100 at
   version 14. A restore loses that version, and someone sets 500, which is version 14 again. The
   first manager's 10% raise against 14 then applies, and sells at 550 where they meant 110. That's an
   exception to NOTES.md's rule 1. Should edits carry a mark, as fetches do?
3. **A restore brings back dismissed staff, as well as old passwords.** A regional manager who was
   dismissed after the backup logged in and set a price. README.md warns only of the passwords.
   Should it also say to repeat dismissals?
4. **A sales system can miss prices without being told,** in two ways. Should either be refused?
   - It sends no mark. It holds 90 from version 4, a restore loses that, and a floor of 120 becomes
     version 4. `since=4` lists nothing, so it sells below the floor.
   - It moves its dates forward. It fetches `through=2027-10-01`, and then `through=2027-10-02` with
     that reply's version and mark. October 2 was already priced, so it isn't listed. README.md
     doesn't say that nights which enter the range need a full fetch.
5. **Plans and floors are overwritten unseen.** One regional manager caps `corp` at 149.50. Another
   puts it with just `{"discount_percent":12}`, which removes the cap, and a night of 300 sells at 264.
   Likewise one's floor of 90 replaces the other's 200. Should these collide, as edits do?
6. **Rounding down can raise a price.** With `round_to` 500 and `down`, a night of 300 sells at 500,
   since no price rounds to less than one step. Should such a price be left unrounded?
7. **An undo can reach its 10 s limit even in a hotel of one room,** while other writes wait. An edit
   of 1,100 nights was accepted a night at a time, with a floor set on all of them after each. Its
   undo got 422 `over_cpu`. Accepted a week at a time, it took 1.6 s. That history is unlikely, but
   any manager of the hotel can then repeat the wait. Is that acceptable?
