// Exact amounts of a hotel's currency.

pub type Money = Decimal(2)
pub type Percent = Decimal(2)

// An amount that a manager paints or sets as a floor. The limit leaves room for currencies in which
// a night costs millions.
pub type Amount = Money where 0.01 <= it <= 1_000_000_000

// Raises or lowers an amount by a percentage. The result is the nearest cent, and a tie goes up.
pub fn plus_percent(amount: Money, percent: Percent) -> Money {
  require 0 <= amount <= 2_000_000_000, -100 <= percent <= 10_000
  claim is_nearest_cent(result.units, amount.units * (10_000 + percent.units))

  Money.units((amount.units * (10_000 + percent.units) + 5_000) / 10_000)
}

// `exact` is in ten-thousandths of a cent.
pub spec fn is_nearest_cent(cents: Int, exact: Int) -> Bool {
  -5_000 < cents * 10_000 - exact <= 5_000
}

expect plus_percent(100, 10) == 110
expect plus_percent(0.05, 10) == 0.06
expect plus_percent(99.99, -10) == 89.99
