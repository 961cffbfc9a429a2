# Reviews

The owner has answered all 13 questions below. The ticket "Five ways to go wrong without being told"
takes up 2, 3, 9, 10 and the second half of 4. The rest are settled as built.

## 2027-01-08, of 12efa52

**No bug found.** All of this was tried on the built server:

- About 84,000 random steps in 563 hotels, against a model written for this review: late edits,
  undos, partial settlements, floors, caps, new bases, removed plans, retries and 168 kills. The
  receipts, collisions, fetched changes and explained prices all agreed with it.
- Odd numbers, dates, names, cursors and JSON. Each of a hotel's routes as a revenue manager, a sales
  system, another hotel's manager and a stranger. A change of password, and README's example.
- 24 callers at once with the same raise, rival raises, and the same settlement. Just one applied.
- The largest hotel, with scattered collisions, 64 fetches at once and 300 edits of the whole grid.
  Paging through prices while a cap changed.
- Kills during writes, which lost no acknowledged edit. A linked data folder works. A second server
  on the same folder, or one whose journal or table was cut short, refuses to start.

### For the owner to decide

Each of these was seen, and could hurt a user. README.md or NOTES.md allows each, so none is counted
as a bug. A restore here means putting back a copy of the stopped server's data folder.

1. **A floor above a cap breaks the contract, with no warning.** With a cap of 149.50, a floor of 200
   is accepted, and the night sells at 200. This is NOTES.md's open question. Should the cap win, or
   the manager be told?
2. **After a restore, an edit can overwrite a price that its author never saw.** A manager sees 100 at
   version 14. A restore loses that version, and someone sets 500, which is version 14 again. The
   first manager's 10% raise against 14 then applies, and sells at 550 where they meant 110. That's an
   exception to NOTES.md's rule 1. Should edits carry a mark, as fetches do?
3. **A restore brings back dismissed staff, as well as old passwords.** A regional manager who was
   dismissed after the backup logged in and set a price. README.md warns only of the passwords.
   Should it also say to repeat dismissals?
4. **A sales system can miss prices without being told,** in two ways. Should either be refused?
   - It sends no mark. It holds 90 from version 4, a restore loses that, and a floor of 120 becomes
     version 4. `since=4` lists nothing, so it sells below the floor.
   - It moves its dates forward. It fetches `through=2027-10-01`, and then `through=2027-10-02` with
     that reply's version and mark. October 2 was already priced, so it isn't listed. README.md
     doesn't say that nights which enter the range need a full fetch.
5. **Plans and floors are overwritten unseen.** One regional manager caps `corp` at 149.50. Another
   puts it with just `{"discount_percent":12}`, which removes the cap, and a night of 300 sells at 264.
   Likewise one's floor of 90 replaces the other's 200. Should these collide, as edits do?
6. **Rounding down can raise a price.** With `round_to` 500 and `down`, a night of 300 sells at 500,
   since no price rounds to less than one step. Should such a price be left unrounded?
7. **An undo can reach its 10 s limit even in a hotel of one room,** while other writes wait. An edit
   of 1,100 nights was accepted a night at a time, with a floor set on all of them after each. Its
   undo got 422 `over_cpu`. Accepted a week at a time, it took 1.6 s. That history is unlikely, but
   any manager of the hotel can then repeat the wait. Is that acceptable?

## 2027-01-08, a second review, of df45cdf

**No bug found.** This looked where the first review didn't, again on the built server:

- **Upgrades.** Four earlier commits (9ba7680, 2812cea, c8d59ee and 43c1da7) were built, and their
  data upgraded both in turn and directly, after kills and clean stops. About 2,800 random changes
  agreed with a new model, including undos of old, partly accepted edits. Past prices, receipts,
  marks and idempotency keys all lasted. Going back to a release that would drop a cap is refused.
- **Repeats.** An `Idempotency-Key` from another member, at another hotel, from 16 callers at once,
  and after a logout, a new password, a kill, a dismissal and a rehiring. Nothing applied twice.
- **Losing access.** An edit is refused if its author is dismissed, logs out or changes their password
  while it's being sent. Removing all three regional managers at once left one, in 100 tries.
- **Cursors** from another list or hotel, cut short or forged, and paging collisions while settling.
- **Storage.** Writes that fail at a limit on file size get 507, and work once it's lifted. With the
  data folder replaced in use, they get 503. Twenty copies made during writes each opened with whole
  edits. In 24 copies with a flipped bit or a missing file, no grid that was read was wrong.
- **Size.** 60,000 edits of the same nights, 33,000 priced nights, and 22 scattered collisions in the
  largest hotel. A slow undo holds up other hotels' writes, but not their reads. With those
  collisions, that hotel worked with `STET_MEMORY` at 512M, but at 128M most whole-grid edits got 500.

Not tried: a disk that's really full, a clock that's set back, and the toolchain's backup tool.

### For the owner to decide

Each of these was seen. None is counted as a bug, and the seven above still stand.

8. **A slip in a settlement can't be undone.** A raise's held night is settled by `{"set":33}`, for
   330. Undoing the raise gets 201 and doesn't list that night, which still sells at 33 until it's
   repainted. Should a settlement have an undo?
9. **An undone slip can still be accepted.** A slip of 12 applies on one night, is held on another,
   and is undone. Its collision is still listed, with no sign of the undo. Accepting it, even against
   the version before the undo, sells that night at 12. Should the list say that it was undone?
10. **A floor that covers no night gets 200.** A floor of 90 for January 4 to 7, 2027, a Monday to a
    Thursday, with `weekdays` of `fri` and `sat`, gets a version as any floor does. Those nights
    still sell at 12. NOTES.md allows it. Should it be refused?
11. **`/healthz` says `ok` while nothing can be saved,** both when writes get 507 and when the data
    folder has been replaced. Should it fail then, or README.md say to watch the log?
12. **A member's 21st session ends their least recently used one,** which then gets 401. README.md
    says only that a logout or a new password ends a token, so sales systems that share an account
    won't expect it. Should it give that limit, and the library's lifetime of 30 days for a token?
13. **NOTES.md's rule on weekly patterns promises a little too much.** It says that three or more runs
    are one range. Held nights of January 4, 6, 8–9, 15–16 and 22–23, 2027 come as three ranges, with
    the first weekend joined to the 4th and 6th and the other two apart. An edit of Mondays, Wednesdays
    and Fridays that's held on January 4, 6, 11 and 13 gets two ranges, where one would do. The cells
    are right in both. Is that compact enough?
