// Hours and server-hours. They come in two units, which are separate types so that they can't be
// mixed up.
import ./money { Cost, HourlyRate, Probability }

// These only name the units.
pub data Whole {}
pub data Millionths {}

pub type Hours<Unit> = distinct i128

// One scenario's hours are whole.
pub type WholeHours = Hours<Whole>

// Expected hours are weighted by probabilities, and so have a Probability's unit.
pub type ExpectedHours = Hours<Millionths>

pub const millionths_per_hour: i128 = 1_000_000

pub fn at_probability(hours: WholeHours, probability: Probability) -> ExpectedHours {
  ExpectedHours(i128(hours) * probability.units)
}

// The same hours, at a probability of 1.
pub fn certain(hours: WholeHours) -> ExpectedHours {
  ExpectedHours(i128(hours) * millionths_per_hour)
}

pub fn nearest_whole(hours: ExpectedHours) -> WholeHours {
  WholeHours((i128(hours) + millionths_per_hour / 2) / millionths_per_hour)
}

// What it costs to rent these server-hours.
pub fn expected_rental(hours: ExpectedHours, rate: HourlyRate) -> Cost { i128(hours) * rate.units }

pub fn whole_rental(hours: WholeHours, rate: HourlyRate) -> Cost {
  expected_rental(certain(hours), rate)
}

expect at_probability(8, 0.25) == certain(2)
expect nearest_whole(at_probability(1, 0.499999)) == 0
expect nearest_whole(at_probability(1, 0.5)) == 1
expect whole_rental(10, 0.192) == 192 * money.cent
expect expected_rental(at_probability(10, 0.5), 0.192) == 96 * money.cent
