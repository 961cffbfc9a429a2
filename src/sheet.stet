// One night's selling prices. They're worked out whenever they're read and never stored, so none
// can lag behind its cell, its plan or its floor.
import ./catalog { Catalog, Code, Room }
import ./grid { Intent, Night }
import ./money { Amount, Money }
import ./pricing { Breakdown, Plan, Supplement }

// What's sold: a room under a plan.
pub data Rate { room: Text, plan: Text }

// Returns none if there's no such rate, or the cell that it derives from has no amount.
pub fn quote(defined: Catalog, night: Night, rate: Rate) -> Breakdown? {
  claim if result is some(parts) { clears_floors(defined, night, rate, parts.price) }
  claim (result is not none) == (ingredients(defined, night, rate) is not none)
  claim if result is some(parts) and ingredients(defined, night, rate) is some(given) {
    parts == pricing.derive(given.painted, given.supplement, given.plan, given.floor)
  }

  room = try defined.rooms.get(rate.room)
  plan = try defined.plans.get(rate.plan)
  painted = try night.cells.get(defined.painted_room(rate.room))?.amount
  floor = night.floors.get(floor_room(defined, night, rate.room))
  pricing.derive(painted, room.supplement, plan, floor?.amount)
}

// The room whose floor this one is held to, which is itself unless it inherits a higher one.
pub fn floor_room(defined: Catalog, night: Night, code: Str) -> Str {
  claim night.floors.get(result)?.amount == highest_floor(defined, night, code)
  claim if night.floors.get(code)?.amount == highest_floor(defined, night, code) { result == code }

  room = defined.rooms.get(code) else return code
  if not room.inherits_floor { return code }
  base = room.base else return code
  inherited = night.floors.get(base) else return code
  if night.floors.get(code) is some(own) and own.amount >= inherited.amount { code } else { base }
}

pub fn prices(defined: Catalog, night: Night) -> Map<Rate, Money> {
  claim every rate, price in result { clears_floors(defined, night, rate, price) }

  // The price that's fetched is the price that's explained, and no rate is left out.
  claim every rate: Rate { result.get(rate) == quote(defined, night, rate)?.price }

  var found = Map<Rate, Money>()
  for room, _ in defined.rooms {
    invariant every rate: Rate {
      found.get(rate)
        == if _rest.has(rate.room) { none } else { quote(defined, night, rate)?.price }
    }

    spec earlier = found
    for plan, _ in defined.plans {
      invariant every each: Rate {
        found.get(each)
          == if each.room == room and not _rest.has(each.plan) {
            quote(defined, night, each)?.price
          } else {
            earlier.get(each)
          }
      }

      rate = Rate { room, plan }
      if quote(defined, night, rate) is some(parts) { found[rate] = parts.price }
    }
  }

  found
}

spec data Ingredients { painted: Amount, supplement: Supplement, plan: Plan, floor: Amount? }

// What a rate's price has to be made from. This doesn't call `painted_room`, or a slip there would
// change the claims too.
spec fn ingredients(defined: Catalog, night: Night, rate: Rate) -> Ingredients? {
  room = try defined.rooms.get(rate.room)
  cell = if room.base is some(base) { night.cells.get(base) } else { night.cells.get(rate.room) }
  Ingredients {
    painted: try cell?.amount,
    supplement: room.supplement,
    plan: try defined.plans.get(rate.plan),
    floor: highest_floor(defined, night, rate.room),
  }
}

spec fn highest_floor(defined: Catalog, night: Night, code: Str) -> Amount? {
  own = night.floors.get(code)?.amount
  some(Room { base: some(base), inherits_floor: true, .. }) =
    defined.rooms.get(code) else return own
  inherited = night.floors.get(base)?.amount else return own
  max(own else inherited, inherited)
}

// This doesn't choose between the two floors, so it holds whichever is higher.
spec fn clears_floors(defined: Catalog, night: Night, rate: Rate, price: Money) -> Bool {
  room = defined.rooms.get(rate.room) else return false
  price > 0
    and clears_floor_of(night, rate.room, price)
    and if room.inherits_floor and room.base is some(base) { clears_floor_of(night, base, price) }
}

spec fn clears_floor_of(night: Night, room: Str, price: Money) -> Bool {
  if night.floors.get(room) is some(floor) { price >= floor.amount } else { true }
}

// The rates whose prices differ, each with its new price, or none if it's no longer sold.
pub fn changes(before: Map<Rate, Money>, after: Map<Rate, Money>) -> Map<Rate, Money?> {
  claim every rate: Rate { result.has(rate) == (before.get(rate) != after.get(rate)) }
  claim every rate, price in result { price == after.get(rate) }

  var changed = Map<Rate, Money?>()
  for rate, price in after {
    invariant every done, _ in after {
      _rest.has(done) or changed.has(done) or before.get(done) == after.get(done)
    }

    if before.get(rate) != some(price) { changed[rate] = some(price) }
  }

  for rate, _ in before {
    invariant every done, _ in after { changed.has(done) or before.get(done) == after.get(done) }
    invariant every done, _ in before { _rest.has(done) or changed.has(done) or after.has(done) }
    invariant every listed, _ in changed { before.get(listed) != after.get(listed) }

    if not after.has(rate) { changed[rate] = none }
  }

  changed
}

// Nothing calls this. It proves that undoing any edit straight away, even another undo, leaves each
// of a night's prices as it was.
pub fn undo_restores_prices(
  defined: Catalog,
  start: Night,
  intent: Intent,
  rooms: [Code],
  version: Int,
  rate: Rate,
) -> ProofOnly<Bool> fails nothing {
  claim result

  var night = copy start
  _ = night.merge(intent, rooms, version) catch _ { return proof_only(true) }
  undo = Intent { aim: :undo(night.writes_since(start)), seen: night }
  _ = night.merge(undo, rooms, version + 1) catch _ { return proof_only(false) }
  (before, after) = (quote(defined, start, rate), quote(defined, night, rate))
  proof_only(before == after)
}

// Nothing calls this. It proves that putting a plan, with any cap, moves no price of another plan.
pub fn plan_spares_others(
  defined: Catalog,
  night: Night,
  code: Code,
  plan: Plan,
  rate: Rate,
) -> ProofOnly<Bool> fails nothing {
  claim result

  var revised = copy defined
  revised.put_plan(code, plan) catch _ {}
  (before, after) = (quote(defined, night, rate), quote(revised, night, rate))
  proof_only(rate.plan == code or before == after)
}
