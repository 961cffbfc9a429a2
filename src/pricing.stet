// How a price derives from a painted amount: the room's supplement, the plan's discount, the plan's
// rounding, the plan's cap, and then the floor. The floor comes last so that nothing can undo it.
import json { Json }
import ./money { Amount, Money, Percent }

pub type Supplement = Money where 0 <= it <= 1_000_000_000
pub type Discount = Percent where 0 <= it < 100
pub type Direction = nearest | up | down

// A rate plan, such as "advance purchase". Each room is sold under each plan.
pub data Plan {
  discount_percent: Discount = 0,
  round_to: Amount = 0.01,
  rounding: Direction = :nearest,
  cap: Amount? = none,
}

pub Plan is Json

// A price, with what each step added to it. So `discount` and `cut_to_cap` are never positive.
pub data Breakdown {
  painted: Money,
  supplement: Money,
  discount: Money,
  rounding: Money,
  cut_to_cap: Money,
  lift_to_floor: Money,
  price: Money,
}

pub Breakdown is Json

pub fn derive(painted: Amount, supplement: Supplement, plan: Plan, floor: Amount?) -> Breakdown {
  // No price falls below its floor, and no room is given away, even without one.
  claim if floor is some(lowest) { result.price >= lowest }
  claim result.price > 0

  // Only a floor takes a price above its plan's cap.
  claim if plan.cap is some(cap) and result.price > cap {
    floor is some(lowest) and result.price == lowest
  }

  // The parts add up to the price, and each is what its name says.
  claim result.price.units == result.capped_cents() + result.lift_to_floor.units
  claim result.painted == painted and result.supplement == supplement
  claim money.is_nearest_cent(
    result.discounted_cents(),
    (painted.units + supplement.units) * (10_000 - plan.discount_percent.units),
  )
  claim result.discount <= 0
  claim is_rounded(result.discounted_cents(), result.rounded_cents(), plan)
  claim result.cut_to_cap <= 0
  claim if plan.cap is some(cap) and result.rounded_cents() > cap.units {
    result.capped_cents() == cap.units
  } else {
    result.cut_to_cap == 0
  }

  claim result.lift_to_floor == 0
    or (result.lift_to_floor > 0 and floor is some(lowest) and result.price == lowest)

  full = painted + supplement
  discounted = money.plus_percent(full, -plan.discount_percent)
  rounded = round(discounted, plan)
  capped = if plan.cap is some(cap) { min(rounded, cap) } else { rounded }
  price = if floor is some(lowest) { max(capped, lowest) } else { capped }
  Breakdown {
    painted,
    supplement,
    discount: discounted - full,
    rounding: rounded - discounted,
    cut_to_cap: capped - rounded,
    lift_to_floor: price - capped,
    price,
  }
}

// Rounding stops at one step, so that it never makes a room free.
fn round(amount: Money, plan: Plan) -> Money {
  require 0 <= amount <= 2_000_000_000
  claim is_rounded(amount.units, result.units, plan)

  step = plan.round_to.units
  steps = match plan.rounding {
    :nearest => (amount.units + step / 2) / step
    :up => amount.units.ceil_div(step)
    :down => amount.units / step
  }

  Money.units(max(steps, 1) * step)
}

// Nothing calls this. It proves that a cap never raises a price, and leaves alone one that's within
// it.
pub fn cap_only_lowers(
  painted: Amount,
  supplement: Supplement,
  plan: Plan,
  floor: Amount?,
  cap: Amount,
) -> ProofOnly<Bool> {
  claim result

  uncapped = derive(painted, supplement, Plan { ..plan, cap: none }, floor).price
  capped = derive(painted, supplement, Plan { ..plan, cap }, floor).price
  proof_only(if uncapped <= cap { capped == uncapped } else { capped <= uncapped })
}

spec fn Breakdown.discounted_cents(self) -> Int {
  @painted.units + @supplement.units + @discount.units
}

spec fn Breakdown.rounded_cents(self) -> Int { @discounted_cents() + @rounding.units }

spec fn Breakdown.capped_cents(self) -> Int { @rounded_cents() + @cut_to_cap.units }

spec fn is_rounded(cents: Int, rounded: Int, plan: Plan) -> Bool {
  step = plan.round_to.units
  if cents < step { return rounded == step }
  rounded % step == 0 and match plan.rounding {
    :nearest => -step < 2 * (rounded - cents) <= step
    :up => 0 <= rounded - cents < step
    :down => 0 <= cents - rounded < step
  }
}
