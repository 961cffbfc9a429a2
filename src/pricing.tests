test "a price takes its supplement, discount, rounding and floor in that order" {
  plan = Plan { discount_percent: 12.5, round_to: 5, rounding: :down }
  expect derive(110, 45.50, plan, 137.25) == Breakdown {
    painted: 110,
    supplement: 45.50,
    discount: -19.44,
    rounding: -1.06,
    cut_to_cap: 0,
    lift_to_floor: 2.25,
    price: 137.25,
  }

  expect derive(110, 45.50, plan, 135).lift_to_floor == 0
}

test "rounding goes the way that the plan says" {
  expect derive(102.49, 0, Plan { round_to: 5 }, none).price == 100
  expect derive(102.50, 0, Plan { round_to: 5 }, none).price == 105
  expect derive(100.01, 0, Plan { round_to: 5, rounding: :up }, none).price == 105
  expect derive(104.99, 0, Plan { round_to: 5, rounding: :down }, none).price == 100
  expect derive(100, 0, Plan { round_to: 5, rounding: each(Direction.all) }, none).price == 100
}

test "neither a discount nor rounding makes a room free" {
  expect derive(0.01, 0, Plan { discount_percent: 99.99 }, none).price == 0.01
  expect derive(3, 0, Plan { round_to: 5, rounding: :down }, none).price == 5
}

test "a cap may be below one step of the rounding" {
  expect derive(100, 0, Plan { round_to: 5, rounding: each(Direction.all), cap: 0.01 }, none).price
    == 0.01
}

test "a floor wins over a lower cap, and changes nothing under a higher one" {
  plan = Plan { cap: 150 }
  lifted = derive(300, 0, plan, 200)
  expect (lifted.cut_to_cap, lifted.lift_to_floor, lifted.price) == (-150, 50, 200)
  expect derive(each(100, 150, 170), 0, plan, 200).price == 200
  expect derive(300, 0, plan, each(149.99, 150)) == derive(300, 0, plan, none)
}

test "the parts add up for any amounts" (
  painted: Amount,
  supplement: Supplement,
  plan: Plan,
  floor: Amount?,
) {
  parts = derive(painted, supplement, plan, floor)
  rounded = parts.painted + parts.supplement + parts.discount + parts.rounding
  expect rounded + parts.cut_to_cap + parts.lift_to_floor == parts.price
}
