// Amounts of money. Payments are whole cents, and expected costs are exact in a finer unit.

pub type Dollars = Decimal(2)
pub type Rate = Decimal(6)
pub type Chance = Decimal(6)

// These ranges are far above any real price. They keep the optimizer's sums inside an i128.
pub type Price = Dollars where 0 <= it <= 10_000_000
pub type LimitAmount = Dollars where 0 <= it <= 1_000_000_000_000  // A cap or a budget.
pub type HourlyRate = Rate where 0 <= it <= 10_000
pub type Probability = Chance where 0 <= it <= 1

pub type Cents = i128

// Trillionths of a dollar, which is the unit of an HourlyRate times a Probability.
pub type Cost = i128

pub const cent: Cost = 10_000_000_000

// A Probability of 1, in its units.
const certainty = 1_000_000

// One scenario's share of an expected cost. It's exact for a cost in whole millionths of a dollar,
// such as the rental for whole hours.
pub fn expected_share(cost: Cost, probability: Probability) -> Cost {
  cost / certainty * probability.units
}

pub fn nearest_cents(cost: Cost) -> Cents { (cost + cent / 2).floor_div(cent) }

pub fn cents_rounded_up(cost: Cost) -> Cents { (cost + cent - 1).floor_div(cent) }

// Formats an amount as 1,234.50.
pub fn text(amount: Cents) -> Text {
  sign = if amount < 0 { "-" } else { "" }
  "{sign}{(amount.abs() / 100).text().with_commas()}.{Int(amount.abs() % 100).zero_pad(2)}"
}

expect expected_share(8 * cent, 0.25) == 2 * cent
expect text(0) == "0.00"
expect text(123_456_705) == "1,234,567.05"
expect text(-5) == "-0.05"
expect nearest_cents(cent + cent / 2 - 1) == 1
expect nearest_cents(cent + cent / 2) == 2
expect cents_rounded_up(cent) == 1
expect cents_rounded_up(cent + 1) == 2
