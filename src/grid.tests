fn against(seen: Night, formula: Formula) -> Intent { Intent { aim: :paint(formula), seen } }

fn painted() -> Night {
  var night = Night {}
  _ = night.merge(against(Night {}, :set(100)), ["double", "twin"], 1)
  night
}

test "a stale edit applies in the rooms that nobody else touched" {
  var night = painted()
  expect night.merge(against(painted(), :set(300)), ["double"], 2) == [:applied(300)]
  expect night.merge(against(painted(), :percent(10)), ["double", "twin", "loft"], 3)
    == [:held(110), :applied(110), :unpriced]
  expect night.cells.values()
    == [Cell { amount: 300, version: 2 }, Cell { amount: 110, version: 3 }]
}

test "setting a cell to the amount that it had still touches it" {
  var night = painted()
  _ = night.merge(against(painted(), :set(100)), ["double"], 2)
  expect night.merge(against(painted(), :add(-5)), ["double"], 3) == [:held(95)]
}

test "a change that goes out of range is refused" {
  var night = painted()
  formula: Formula = each(:add(-100), :add(999_999_900.01))
  expect night.merge(against(painted(), formula), ["double"], 2) fails OutOfRange {}
  expect night == painted()
}

fn disputed() -> Night {
  var night = painted()
  _ = night.merge(against(painted(), :set(300)), ["double", "twin"], 2)
  night
}

test "a settlement gives the chosen room what was decided, and leaves the other" {
  (decision, amount, version) =
    each((Decision.keep, 300, 2), (Decision.accept, 110, 4), (Decision.set(330), 330, 4))
  var night = disputed()
  night.settle(against(painted(), :percent(10)), ["twin"], decision, base_version: 2, version: 4)
  expect night.cells["twin"].amount?.units == some(amount * 100)
    and night.cells["twin"].version == version
  expect night.cells["double"] == disputed().cells["double"]
}

test "even keeping a cell is refused if the manager hasn't seen it" {
  var night = disputed()
  expect night.settle(
    against(painted(), :percent(10)),
    ["twin"],
    :keep,
    base_version: 1,
    version: 4,
  ) fails Stale {}
}

fn emptied() -> Night {
  Night { cells: Map.of_pairs([("twin", Cell { amount: none, version: 2 })]) }
}

test "an emptying is a write, even to someone who saw the cell empty before" {
  var night = emptied()
  expect night.merge(against(Night {}, :set(99)), ["twin"], 3) == [:held(99)]
  expect night.merge(against(painted(), :percent(10)), ["twin"], 3) == [:held(110)]
  expect night.settle(
    against(Night {}, :set(99)),
    ["twin"],
    :keep,
    base_version: 0,
    version: 4,
  ) fails Stale {}
}

test "an emptied cell can be set, but has no amount to raise" {
  var night = emptied()
  expect night.merge(against(emptied(), :percent(10)), ["twin"], 3) == [:unpriced]
  expect night.merge(against(emptied(), :set(99)), ["twin"], 4) == [:applied(99)]
}
