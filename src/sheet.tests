import ./catalog { Room }
import ./pricing { Plan }

fn rate_of(room: Str) -> Rate { Rate { room, plan: "half" } }

test "a derived room follows its base's painted amount, and has its own floor if it doesn't inherit" {
  var defined = Catalog(), night = Night {}
  defined.put_room("double", Room {})
  defined.put_room("suite", Room { base: "double", supplement: 40 })
  defined.put_plan("half", Plan { discount_percent: 50 })
  expect prices(defined, night).is_empty()

  _ = night.merge(Intent { aim: :paint(:set(100)), seen: Night {} }, ["double"], 1)
  night.set_floors(["double"], 120, 2)
  expect prices(defined, night).values() == [120, 70]
  night.set_floors(["suite"], 75, 3)
  expect prices(defined, night).values() == [120, 75]
}

test "changes are the prices that are new, different or withdrawn" {
  var before = Map<Rate, Money>(), after = Map<Rate, Money>()
  for room in ["same", "moved", "withdrawn"] { before[rate_of(room)] = 100 }
  after[rate_of("same")] = 100
  after[rate_of("moved")] = 90
  after[rate_of("new")] = 80
  changed = changes(before, after)
  expect changed.keys() == ["moved", "new", "withdrawn"].map(rate_of)
  expect changed.values() == [some(90), some(80), none]
}

test "an emptied cell has no prices, even if it has a floor" {
  var defined = Catalog(), night = Night {}
  defined.put_room("double", Room {})
  defined.put_room("suite", Room { base: "double", supplement: 40, inherits_floor: true })
  defined.put_plan("half", Plan { discount_percent: 50 })
  night.set_floors(["double"], 120, 1)
  night.cells["double"] = grid.Cell { amount: none, version: 2 }
  expect prices(defined, night).is_empty()
}
