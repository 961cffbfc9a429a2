# Notes

## Open questions
- **What does a floor belong to?** Here it belongs to a room and a night, and covers every rate
  plan, so a new plan can't get around it. A derived room doesn't inherit its base room's floor.
- **Who defines supplements, discounts and rounding?** Here only regional managers do, since that
  moves every night's price at once.
- **May past nights be changed?** Here they may, since the spec gives a hotel no time zone.

## Rules that must always hold
1. My edit never overwrites a price that I haven't seen.
2. A collision holds back only the nights and rooms that both edits touched. The rest applies.
3. A retried percentage increase applies once.
4. No price falls below its floor.
5. Each price can be explained to the cent.
6. A sales system that fetches the changes gets every changed price, and no others.
7. Only a hotel's regional managers settle its collisions and set its floors, and only its staff
   see its prices.
