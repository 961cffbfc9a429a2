fn painted() -> Night {
  var night = Night {}
  _ = night.merge(Night {}, ["double", "twin"], :set(100), 1)
  night
}

test "a stale edit applies in the rooms that nobody else touched" {
  var night = painted()
  expect night.merge(painted(), ["double"], :set(300), 2) == [:applied(300)]
  expect night.merge(painted(), ["double", "twin", "loft"], :percent(10), 3)
    == [:held(110), :applied(110), :unpriced]
  expect night.cells.values()
    == [Cell { amount: 300, version: 2 }, Cell { amount: 110, version: 3 }]
}

test "setting a cell to the amount that it had still touches it" {
  var night = painted()
  _ = night.merge(painted(), ["double"], :set(100), 2)
  expect night.merge(painted(), ["double"], :add(-5), 3) == [:held(95)]
}

test "a change that goes out of range is refused" {
  var night = painted()
  change: Change = each(:add(-100), :add(999_999_900.01))
  expect night.merge(painted(), ["double"], change, 2) fails OutOfRange {}
  expect night == painted()
}
