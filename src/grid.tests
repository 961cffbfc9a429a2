fn painted() -> Night {
  var night = Night {}
  _ = night.merge(Night {}, ["double", "twin"], :set(100), 1)
  night
}

test "a stale edit applies in the rooms that nobody else touched" {
  var night = painted()
  expect night.merge(painted(), ["double"], :set(300), 2) == [:applied(300)]
  expect night.merge(painted(), ["double", "twin", "loft"], :percent(10), 3)
    == [:held(110), :applied(110), :unpriced]
  expect night.cells.values()
    == [Cell { amount: 300, version: 2 }, Cell { amount: 110, version: 3 }]
}

test "setting a cell to the amount that it had still touches it" {
  var night = painted()
  _ = night.merge(painted(), ["double"], :set(100), 2)
  expect night.merge(painted(), ["double"], :add(-5), 3) == [:held(95)]
}

test "a change that goes out of range is refused" {
  var night = painted()
  change: Change = each(:add(-100), :add(999_999_900.01))
  expect night.merge(painted(), ["double"], change, 2) fails OutOfRange {}
  expect night == painted()
}

fn disputed() -> Night {
  var night = painted()
  _ = night.merge(painted(), ["double", "twin"], :set(300), 2)
  night
}

test "a settlement gives the chosen room what was decided, and leaves the other" {
  (decision, amount, version) =
    each((Decision.keep, 300, 2), (Decision.accept, 110, 4), (Decision.set(330), 330, 4))
  var night = disputed()
  night.settle(painted(), ["twin"], :percent(10), decision, base_version: 2, version: 4)
  expect night.cells["twin"].amount?.units == some(amount * 100)
    and night.cells["twin"].version == version
  expect night.cells["double"] == disputed().cells["double"]
}

test "even keeping a cell is refused if the manager hasn't seen it" {
  var night = disputed()
  expect night.settle(
    painted(),
    ["twin"],
    :percent(10),
    :keep,
    base_version: 1,
    version: 4,
  ) fails Stale {}
}

fn emptied() -> Night {
  Night { cells: Map.of_pairs([("twin", Cell { amount: none, version: 2 })]) }
}

test "an emptying is a write, even to someone who saw the cell empty before" {
  var night = emptied()
  expect night.merge(Night {}, ["twin"], :set(99), 3) == [:held(99)]
  expect night.merge(painted(), ["twin"], :percent(10), 3) == [:held(110)]
  expect night.settle(
    Night {},
    ["twin"],
    :set(99),
    :keep,
    base_version: 0,
    version: 4,
  ) fails Stale {}
}

test "an emptied cell can be set, but has no amount to raise" {
  var night = emptied()
  expect night.merge(emptied(), ["twin"], :percent(10), 3) == [:unpriced]
  expect night.merge(emptied(), ["twin"], :set(99), 4) == [:applied(99)]
}
