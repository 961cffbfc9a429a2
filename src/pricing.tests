test "a price takes its supplement, discount, rounding and floor in that order" {
  plan = Plan { discount_percent: 12.5, round_to: 5, rounding: :down }
  expect derive(110, 45.50, plan, 137.25) == Breakdown {
    painted: 110,
    supplement: 45.50,
    discount: -19.44,
    rounding: -1.06,
    lift_to_floor: 2.25,
    price: 137.25,
  }

  expect derive(110, 45.50, plan, 135).lift_to_floor == 0
}

test "rounding goes the way that the plan says" {
  expect derive(102.49, 0, Plan { round_to: 5 }, none).price == 100
  expect derive(102.50, 0, Plan { round_to: 5 }, none).price == 105
  expect derive(100.01, 0, Plan { round_to: 5, rounding: :up }, none).price == 105
  expect derive(104.99, 0, Plan { round_to: 5, rounding: :down }, none).price == 100
  expect derive(100, 0, Plan { round_to: 5, rounding: each(Direction.all) }, none).price == 100
}

test "neither a discount nor rounding makes a room free" {
  expect derive(0.01, 0, Plan { discount_percent: 99.99 }, none).price == 0.01
  expect derive(3, 0, Plan { round_to: 5, rounding: :down }, none).price == 5
}

test "the parts add up for any amounts" (
  painted: Amount,
  supplement: Supplement,
  plan: Plan,
  floor: Amount?,
) {
  parts = derive(painted, supplement, plan, floor)
  expect parts.painted + parts.supplement + parts.discount + parts.rounding + parts.lift_to_floor
    == parts.price
}
