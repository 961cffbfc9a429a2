# Notes

## Open questions
- **What does a floor belong to?** Here it belongs to a room and a night, and covers every rate
  plan, so a new plan can't get around it. A derived room doesn't inherit its base room's floor.
- **Who defines supplements, discounts and rounding?** Here only regional managers do, since that
  moves every night's price at once.
- **May past nights be changed?** Here they may, since the spec gives a hotel no time zone.
- **How long is history kept?** Here it's kept for good, on disk, since retries, old grids and
  explanations rely on it.
- **Which currency?** None is named. All of a hotel's amounts are in one, with two decimal places.

## Rules that must always hold
1. My edit never overwrites a price that I haven't seen.
2. A collision holds back only the nights and rooms that both edits touched. The rest applies.
3. A retried percentage increase applies once.
4. No price falls below its floor.
5. Each price can be explained to the cent.
6. A sales system that fetches the changes gets every changed price, and no others.
7. Only a hotel's regional managers settle its collisions and set its floors, and only its staff
   see its prices. Only its managers paint them, or see what lies behind them.
8. A held cell stays held until it's settled, and a settlement changes only the cells that it names.

## Other rules
- An edit touches a cell even if it leaves the amount the same. A manager's own edits collide like
  anyone else's. A change to a floor, a room or a plan collides with nothing.
- `add` and `percent` work from the grid that their author saw. A cell that had no amount there is
  reported as `unpriced`, and is neither changed nor held.
- If an edit would take any cell out of range, all of it is refused.
- An edit's id that's reused for another instruction, or by another manager, gets 409.
- A range in a reply may name `weekdays` even if the edit didn't. Three or more runs of nights that
  follow a weekly pattern are given as one range.
- A held cell goes on selling at its current price, and later edits may paint it.
- `accept` gives a cell the amount that the held edit's author meant. It doesn't put their
  percentage on top of the other edit.
- A settlement is refused whole, with 409, if any of its cells was painted after its `base_version`.
  A collision that's fully settled gets 404.
- An amount may be painted below a floor. Only the selling price is lifted, to exactly the floor,
  even if that's off the plan's rounding. Percentages and derived rooms use the painted amount.
- The latest floor replaces an earlier one, even if it's lower.
- Half a cent, or half a rounding step, goes up. A price never rounds to less than one step.
- A room can't be removed, or switch between painted and derived.
- A hotel always has a regional manager. Hotels and accounts can't be deleted.
- A retry with an `Idempotency-Key` gets 409, and not the first reply, if its sender has since been
  dismissed or given another role.
