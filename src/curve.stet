// One service's demand in one month, as a curve over the number of committed servers.
// The order of the hours doesn't affect what they cost, so only each level's frequency is kept.
import ./contracts { Servers }
import ./hours { Hours, Millionths, Whole, WholeHours, at_probability }
import ./money { Probability }

// Hours in the unit of the histogram or the curve that holds them.
type Count = i128

// A number of servers, and the hours in which exactly that many are expected to be needed.
pub type Level = MapEntry<Int, Count>

// The server-hours that demand is above the committed servers, and below them.
pub spec fn shortfall(levels: [Level], committed: Int) -> Int {
  levels.sum(level => max(level.key - committed, 0) * level.value)
}

pub spec fn surplus(levels: [Level], committed: Int) -> Int {
  levels.sum(level => max(committed - level.key, 0) * level.value)
}

// The hours that demand is expected to spend at each level.
pub type Histogram<Unit> { pub readonly hours_at: Map<Int, Count> = Map() }
  claim every servers, hours in @hours_at { servers >= 0 and hours >= 0 }

pub fn Histogram.new() -> Histogram<Unit> {
  claim result.hours_at.is_empty()

  Histogram {}
}

pub fn Histogram.add(edit self, demand: Servers, hours: Hours<Unit>) {
  require hours >= 0
  claim every servers: Int {
    added = if servers == demand { i128(hours) } else { 0 }
    (@hours_at.get(servers) else 0) == ((old @hours_at).get(servers) else 0) + added
  }

  @hours_at.get_or_insert(demand, 0) += i128(hours)
}

pub fn add_scenario(
  edit expected: Histogram<Millionths>,
  scenario: Histogram<Whole>,
  probability: Probability,
) {
  for servers, count in scenario.hours_at {
    expected.add(servers, at_probability(WholeHours(count), probability))
  }
}

// Totals over the hours in which at least `servers` are needed.
data Tail { servers: Int, hours: Count, server_hours: Count }

// `tails` has one item for each of the levels, from the highest down.
pub type Curve<Unit> { tails: List<Tail>, pub readonly levels: ProofOnly<List<Level>> }
  claim every level in @levels { level.key >= 0 and level.value >= 0 }
  claim every i in 0..@levels.size {
    every j in i..@levels.size { @levels[i].key >= @levels[j].key }
  }
  claim @tails.size == @levels.size
  claim every at, tail in @tails {
    tail.servers == @levels[at].key and is_total(tail, @levels[..at + 1])
  }

spec fn is_total(tail: Tail, levels: [Level]) -> Bool {
  tail.hours == levels.sum(level => level.value)
    and tail.server_hours == levels.sum(level => level.key * level.value)
}

pub fn Curve.new(histogram: Histogram<Unit>) -> Curve<Unit> {
  claim is_permutation(result.levels, histogram.hours_at.entry_list())

  levels = histogram.hours_at.entry_list().sorted_by(level => -level.key)
  var tails = List<Tail>(), hours: Count = 0, server_hours: Count = 0
  for done, level in levels {
    invariant tails.size == done
    invariant hours == levels[..done].sum(each => each.value)
    invariant server_hours == levels[..done].sum(each => each.key * each.value)
    invariant every at, tail in tails {
      tail.servers == levels[at].key and is_total(tail, levels[..at + 1])
    }

    hours += level.value
    server_hours += level.value * level.key
    tails.push(Tail { servers: level.key, hours, server_hours })
  }

  Curve { tails, levels: proof_only(levels) }
}

fn Curve.tail(self, servers: Int) -> Tail {
  claim is_total(result, @levels.filter(level => level.key >= servers))

  count = @tails.partition_point(tail => tail.servers >= servers)
  proof filter_all(@levels[..count], level => level.key >= servers)
  proof filter_none(@levels[count..], level => level.key >= servers)
  if count == 0 { Tail { servers, hours: 0, server_hours: 0 } } else { @tails[count - 1] }
}

pub fn Curve.peak(self) -> Int {
  claim every level in @levels { level.key <= result }

  @tails.first()?.servers else 0
}

// The hours in which the nth committed server is needed, and so the rental that it saves. This
// never rises with n, which makes the cost curve convex. The optimizer depends on that.
pub fn Curve.busy_hours(self, nth: Int) -> Hours<Unit> {
  claim i128(result) == shortfall(@levels, nth - 1) - shortfall(@levels, nth)

  Hours<Unit>(@tail(nth).hours)
}

// The server-hours that have to be rented on top of the committed servers.
pub fn Curve.rented(self, committed: Int) -> Hours<Unit> {
  claim i128(result) == shortfall(@levels, committed)

  proof shortfall_from_totals(@levels, committed)
  above = @tail(committed)
  Hours<Unit>(above.server_hours - above.hours * committed)
}

// The server-hours in which a committed server has nothing to do.
pub fn Curve.idle(self, committed: Int) -> Hours<Unit> {
  claim i128(result) == surplus(@levels, committed)

  proof surplus_from_totals(@levels, committed)
  whole = @tail(0)
  used = whole.server_hours - i128(@rented(committed))
  Hours<Unit>(whole.hours * committed - used)
}

// The curve is convex: it never goes below the line through two neighboring points.
pub proof fn above_its_slopes(levels: [Level], committed: Int, other: Int) {
  require every level in levels { level.value >= 0 }

  here = shortfall(levels, committed)
  claim shortfall(levels, other)
    >= here - (here - shortfall(levels, committed + 1)) * (other - committed)
  claim shortfall(levels, other)
    >= here - (shortfall(levels, committed - 1) - here) * (other - committed)

  if levels.size > 0 {
    above_its_slopes(levels[..levels.size - 1], committed, other)
  }
}

proof fn shortfall_from_totals(levels: [Level], committed: Int) {
  above = levels.filter(level => level.key >= committed)
  claim shortfall(levels, committed)
    == above.sum(level => level.key * level.value) - committed * above.sum(level => level.value)
  claim shortfall(levels, committed - 1)
    == shortfall(levels, committed) + above.sum(level => level.value)

  if levels.size > 0 { shortfall_from_totals(levels[..levels.size - 1], committed) }
}

proof fn surplus_from_totals(levels: [Level], committed: Int) {
  claim surplus(levels, committed)
    == committed * levels.sum(level => level.value)
      - levels.sum(level => level.key * level.value)
      + shortfall(levels, committed)
}

type Few = Int where 0 <= it <= 9

test "a curve agrees with adding up the hours one by one" (
  hours: List<(Few, Probability)>,
  committed: Few,
) {
  var histogram = Histogram<Millionths>.new()
  for (demand, probability) in hours { histogram.add(demand, at_probability(1, probability)) }
  curve = Curve.new(histogram)
  expect i128(curve.rented(committed))
    == hours.sum(((demand, p)) => max(demand - committed, 0) * p.units)
  expect i128(curve.idle(committed))
    == hours.sum(((demand, p)) => max(committed - demand, 0) * p.units)
  expect curve.busy_hours(committed + 1) == curve.rented(committed) - curve.rented(committed + 1)
  expect curve.rented(curve.peak()) == 0
}
