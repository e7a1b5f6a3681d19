// The revised simplex method for packing problems: choose a weight for each column to get the most
// gain, without using more than the supply of any resource.
//
// It works in floating point, so its answers only ever guide the exact code that calls it.

// `shares` has the resources that a weight of 1 uses, each with the fraction of it that's used. A
// negative share gives some back.
pub data Column { gain: F64, shares: List<(Int, F64)> }

// A resource's price is the gain that more of it would bring, per whole resource. `is_short` says
// that the weights don't make up for some negative supply.
pub data Solution { weights: List<F64>, prices: List<F64>, is_short: Bool }

// Relative differences below this are taken for rounding noise.
const tolerance = 1e-12
const smallest_pivot = 1e-10

// Each column has to use some resource. A supply is from -1 to 1, and the columns have to make up
// for a negative one, or else lose `penalty` times the largest shortage that they leave.
pub fn solve(supplies: [F64], columns: [Column], penalty: F64 = 0.0) -> Solution {
  resource_count = supplies.size

  // A column for each resource's unused part comes first. Those make the starting basis.
  unused = List.filled_by(resource_count, row => Column { gain: 0.0, shares: [(row, 1.0)] })
  var all = unused + columns.map(column => column.scaled())
  var basis = Basis.new(supplies), is_stalled = false

  // One more column stands for the shortage, and starts out large enough to cover all of it.
  shortage = all.size
  if supplies.find_min_by(supply => supply) is some(lowest) and supplies[lowest] < 0.0 {
    short_rows = basis.members.filter(row => supplies[row] < 0.0)
    all.push(Column { gain: -penalty, shares: short_rows.map(row => (row, -1.0)) })
    basis.pivot(lowest, shortage, basis.direction(all[shortage]), -penalty)
  }

  // Exact arithmetic always finishes, but rounding could go in circles. Every basis is feasible, so
  // stopping early only gives a less useful answer.
  for _ in 0..50 * all.size {
    entering = basis.best_entering(all, is_stalled) else break
    direction = basis.direction(all[entering])
    row = basis.leaving_row(direction) else break
    is_stalled = basis.values[row] <= tolerance
    basis.pivot(row, entering, direction, basis.net_gain(all[entering]))
    if basis.has_drifted(all) { basis = basis.rebuilt(all) }

    // Rounding can leave a weight just below zero.
    for edit value in basis.values { value = max(value, 0.0) }
  }

  var weights = List.filled(columns.size, 0.0), is_short = false
  for row, member in basis.members {
    at = member - resource_count
    if member == shortage {
      is_short = basis.values[row] > tolerance
    } else if at >= 0 {
      weights[at] = basis.values[row] / columns[at].largest_share()
    }
  }

  Solution { weights, prices: basis.prices, is_short }
}

fn Column.largest_share(self) -> F64 {
  var largest = 0.0
  for (_, share) in @shares { largest = max(largest, share.abs()) }
  largest
}

// With a largest share of 1 in every column, one tolerance suits them all.
fn Column.scaled(self) -> Column {
  largest = @largest_share()
  Column { gain: @gain / largest, shares: @shares.map(((row, share)) => (row, share / largest)) }
}

// Each row has one member column, with its weight in `values`.
type Basis {
  supplies: List<F64>,
  members: List<Int>,
  values: List<F64>,
  inverse: List<List<F64>>,
  prices: List<F64>,
}

fn Basis.new(supplies: [F64]) -> Basis {
  size = supplies.size
  Basis {
    supplies: copy supplies,
    members: List.filled_by(size, row => row),
    values: copy supplies,
    inverse: List.filled_by(size, row => List.filled_by(size, at => if at == row {
      1.0
    } else {
      0.0
    })),
    prices: List.filled(size, 0.0),
  }
}

fn Basis.net_gain(self, column: Column) -> F64 {
  var net = column.gain
  for (row, share) in column.shares { net -= @prices[row] * share }
  net
}

// After a pivot that gained nothing this takes the first column that helps, and not the best.
// That's Bland's rule, which can't cycle.
fn Basis.best_entering(self, columns: [Column], is_stalled: Bool) -> Int? {
  var best: Int? = none, best_gain = 0.0
  for at, column in columns {
    net = @net_gain(column)
    if net <= best_gain or net <= tolerance * column.gain.abs() or @members.has(at) { continue }
    if is_stalled { return at }
    (best, best_gain) = (at, net)
  }

  best
}

// How fast each member's weight has to fall as this column's rises.
fn Basis.direction(self, column: Column) -> List<F64> {
  @inverse.map(line => {
    var rate = 0.0
    for (row, share) in column.shares { rate += line[row] * share }
    rate
  })
}

// The row whose weight reaches zero first.
fn Basis.leaving_row(self, direction: [F64]) -> Int? {
  falling =
    List.filled_by(direction.size, row => row).filter(row => direction[row] > smallest_pivot)
  falling.min_by(row => (@values[row] / direction[row], @members[row]))
}

fn Basis.pivot(edit self, leaving: Int, entering: Int, direction: [F64], net_gain: F64) {
  weight = @values[leaving] / direction[leaving]
  pivot_line = @inverse[leaving].map(entry => entry / direction[leaving])
  for row, rate in direction {
    if row == leaving or rate == 0.0 { continue }
    @values[row] -= rate * weight
    add_scaled(edit @inverse[row], pivot_line, -rate)
  }

  add_scaled(edit @prices, pivot_line, net_gain)
  @members[leaving] = entering
  @values[leaving] = weight
  @inverse[leaving] = pivot_line
}

// With exact numbers no member has a net gain, and together they use all of each resource.
fn Basis.has_drifted(self, columns: [Column]) -> Bool {
  var net_gain = 0.0, gain = 0.0, left = copy @supplies
  for row, member in @members {
    column = columns[member]
    net_gain += @net_gain(column).abs()
    gain += column.gain.abs()
    for (resource, share) in column.shares { left[resource] -= @values[row] * share }
  }

  net_gain > tolerance * gain or left.any(share => share.abs() > tolerance)
}

// Numbers that were huge on the way keep that size's rounding error. This reaches the same members
// afresh, by the largest pivots.
fn Basis.rebuilt(self, columns: [Column]) -> Basis {
  var fresh = Basis.new(@supplies)

  // The members that stand for a resource's unused part are in their rows already.
  var free_rows = fresh.members.filter(row => not @members.has(row))
  for member in @members.filter(each => each >= @members.size) {
    direction = fresh.direction(columns[member])
    best = free_rows.find_max_by(row => direction[row].abs()) else panic("each member has a row")
    row = free_rows.remove(best)

    // The members are too alike to be told apart in this order.
    if direction[row].abs() < F64.epsilon() { return self }
    fresh.pivot(row, member, direction, fresh.net_gain(columns[member]))
  }

  fresh
}

fn add_scaled(edit line: [F64], other: [F64], factor: F64) {
  require line.size == other.size

  for at in 0..line.size { line[at] += factor * other[at] }
}
