// One service's expected demand in one month, as a curve over the number of committed servers.
// The order of the hours doesn't affect what they cost, so only each level's frequency is kept.
import ./contracts { Servers }
import ./money { Probability }

// Hours and server-hours are expected values, in millionths, which is a Probability's unit.
pub type Hours = i128

pub const hour: Hours = 1_000_000

// The hours that demand is expected to spend at each level.
pub type Histogram { hours_at: Map<Int, Hours> = Map() }

pub fn Histogram.new() -> Histogram { Histogram {} }

pub fn Histogram.add_hour(edit self, demand: Servers, probability: Probability) {
  @hours_at.get_or_insert(demand, 0) += probability.units
}

// Totals over the hours in which at least `servers` are needed.
data Tail { servers: Int, hours: Hours, server_hours: Hours }

// `tails` has one item for each level of demand, from the highest down.
pub type Curve { tails: List<Tail> }

pub fn Curve.new(histogram: Histogram) -> Curve {
  var tails = List<Tail>(), hours: Hours = 0, server_hours: Hours = 0
  for servers in reverse histogram.hours_at.keys().sorted() {
    at_level = histogram.hours_at.get(servers) else panic("it's one of the keys")
    hours += at_level
    server_hours += at_level * servers
    tails.push(Tail { servers, hours, server_hours })
  }

  Curve { tails }
}

fn Curve.tail(self, servers: Int) -> Tail {
  count = @tails.partition_point(tail => tail.servers >= servers)
  if count == 0 { Tail { servers, hours: 0, server_hours: 0 } } else { @tails[count - 1] }
}

pub fn Curve.peak(self) -> Int { @tails.first()?.servers else 0 }

// The hours in which the nth committed server is needed, and so the rental that it saves. This
// never rises with n, which makes the cost curve convex. The optimizer depends on that.
pub fn Curve.busy_hours(self, nth: Int) -> Hours { @tail(nth).hours }

// The server-hours that have to be rented on top of the committed servers.
pub fn Curve.rented(self, committed: Int) -> Hours {
  above = @tail(committed)
  above.server_hours - above.hours * committed
}

// The server-hours in which a committed server has nothing to do.
pub fn Curve.idle(self, committed: Int) -> Hours {
  whole = @tail(0)
  used = whole.server_hours - @rented(committed)
  whole.hours * committed - used
}

type Few = Int where 0 <= it <= 9

test "a curve agrees with adding up the hours one by one" (
  hours: List<(Few, Probability)>,
  committed: Few,
) {
  var histogram = Histogram.new()
  for (demand, probability) in hours { histogram.add_hour(demand, probability) }
  curve = Curve.new(histogram)
  expect curve.rented(committed) == hours.sum(((demand, p)) => max(demand - committed, 0) * p.units)
  expect curve.idle(committed) == hours.sum(((demand, p)) => max(committed - demand, 0) * p.units)
  expect curve.busy_hours(committed + 1) == curve.rented(committed) - curve.rented(committed + 1)
  expect curve.rented(curve.peak()) == 0
}
