// One night's selling prices. They're worked out whenever they're read and never stored, so none
// can lag behind its cell, its plan or its floor.
import ./catalog { Catalog }
import ./grid { Night }
import ./money { Amount, Money }
import ./pricing { Breakdown, Plan, Supplement }

// What's sold: a room under a plan.
pub data Rate { room: Text, plan: Text }

// Returns none if there's no such rate, or the cell that it derives from hasn't been painted.
pub fn quote(defined: Catalog, night: Night, rate: Rate) -> Breakdown? {
  claim if result is some(parts) { clears_floor(night, rate, parts.price) }
  claim (result is not none) == (ingredients(defined, night, rate) is not none)
  claim if result is some(parts) and ingredients(defined, night, rate) is some(given) {
    parts == pricing.derive(given.painted, given.supplement, given.plan, given.floor)
  }

  room = try defined.rooms.get(rate.room)
  plan = try defined.plans.get(rate.plan)
  cell = try night.cells.get(defined.painted_room(rate.room))
  pricing.derive(cell.amount, room.supplement, plan, night.floors.get(rate.room)?.amount)
}

pub fn prices(defined: Catalog, night: Night) -> Map<Rate, Money> {
  claim every rate, price in result { clears_floor(night, rate, price) }

  // The price that's fetched is the price that's explained, and no rate is left out.
  claim every rate: Rate { result.get(rate) == quote(defined, night, rate)?.price }

  var found = Map<Rate, Money>()
  for room, _ in defined.rooms {
    invariant every rate: Rate {
      found.get(rate)
        == if _rest.has(rate.room) { none } else { quote(defined, night, rate)?.price }
    }

    spec earlier = found
    for plan, _ in defined.plans {
      invariant every each: Rate {
        found.get(each)
          == if each.room == room and not _rest.has(each.plan) {
            quote(defined, night, each)?.price
          } else {
            earlier.get(each)
          }
      }

      rate = Rate { room, plan }
      if quote(defined, night, rate) is some(parts) { found[rate] = parts.price }
    }
  }

  found
}

spec data Ingredients { painted: Amount, supplement: Supplement, plan: Plan, floor: Amount? }

// What a rate's price has to be made from. This doesn't call `painted_room`, or a slip there would
// change the claims too.
spec fn ingredients(defined: Catalog, night: Night, rate: Rate) -> Ingredients? {
  room = try defined.rooms.get(rate.room)
  cell = if room.base is some(base) { night.cells.get(base) } else { night.cells.get(rate.room) }
  Ingredients {
    painted: (try cell).amount,
    supplement: room.supplement,
    plan: try defined.plans.get(rate.plan),
    floor: night.floors.get(rate.room)?.amount,
  }
}

spec fn clears_floor(night: Night, rate: Rate, price: Money) -> Bool {
  price > 0
    and if night.floors.get(rate.room) is some(floor) { price >= floor.amount } else { true }
}

// The rates whose prices differ, each with its new price, or none if it's no longer sold.
pub fn changes(before: Map<Rate, Money>, after: Map<Rate, Money>) -> Map<Rate, Money?> {
  claim every rate: Rate { result.has(rate) == (before.get(rate) != after.get(rate)) }
  claim every rate, price in result { price == after.get(rate) }

  var changed = Map<Rate, Money?>()
  for rate, price in after {
    invariant every done, _ in after {
      _rest.has(done) or changed.has(done) or before.get(done) == after.get(done)
    }

    if before.get(rate) != some(price) { changed[rate] = some(price) }
  }

  for rate, _ in before {
    invariant every done, _ in after { changed.has(done) or before.get(done) == after.get(done) }
    invariant every done, _ in before { _rest.has(done) or changed.has(done) or after.has(done) }
    invariant every listed, _ in changed { before.get(listed) != after.get(listed) }

    if not after.has(rate) { changed[rate] = none }
  }

  changed
}
