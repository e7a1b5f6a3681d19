// The quick ways to turn fractions of servers into whole ones. rounder.stet chooses among them.
//
// Rounding down keeps the payments within every limit's room. That keeps the caps, but it may break
// a budget, which counts rental too.
import ./market { Market, Mix }
import ./money { Cents, Cost, cent }
import ./problem { Problem }
import ./relaxation { Blend }

// A number of servers that's this close to a whole one is rounded to it.
const noise = 1e-6

// Rounds every purchase down, and then spends what that frees.
pub fn down_and_top_up(problem: Problem, blends: [Blend]) -> List<Mix> {
  var basket = rounded_down(problem, blends)
  basket.top_up(problem)
  basket.mixes
}

// The same, without spending what's freed.
pub fn down(problem: Problem, blends: [Blend]) -> List<Mix> { rounded_down(problem, blends).mixes }

fn rounded_down(problem: Problem, blends: [Blend]) -> Basket {
  var basket = Basket.new(problem)
  for market, blend in blends {
    for option in 0..problem.markets[market].options.size {
      pick = Pick { market, option }
      wanted = (blend.servers(option) + noise).floor().to_int() else panic("a blend is finite")

      // Floating point can leave a blend just over a limit, so the exact rooms have the last word.
      servers = basket.affordable(problem, pick, wanted)
      if servers > 0 { basket.buy(problem, pick, servers) }
    }
  }

  basket
}

// Rounds each offer's running total of purchases, so that no month's servers stray far from the
// blend's. That may break a limit.
pub fn nearest(market: Market, blend: Blend) -> Mix {
  var mix = Mix(), carried = Map<Text, F64>()
  for at, option in market.options {
    edit fraction = carried.get_or_insert(option.contract.offer.name, 0.0)
    wanted = blend.servers(at) + fraction
    servers = (wanted + 0.5).floor().to_int() else panic("a blend is finite")
    fraction = wanted - F64(servers)
    mix.push(servers)
  }

  mix
}

data Pick { market: Int, option: Int }

// Whole servers, and what their payments leave of each limit's room.
type Basket { mixes: List<Mix>, rooms: List<Cents> }

fn Basket.new(problem: Problem) -> Basket {
  Basket { mixes: problem.no_purchases(), rooms: problem.rooms }
}

// What one more server would save on each option, after paying for it.
fn gains_in(market: Market, mix: Mix) -> List<Cost> {
  var saved_before: List<Cost> = [0]
  for month, committed in market.capacity(mix) {
    saved_before.push(saved_before[month] + market.saving(month, committed + 1))
  }

  market.options.map(option => {
    saved_before[option.to] - saved_before[option.from] - option.contract.total() * cent
  })
}

// How many of the wanted servers the limits have room to pay for.
fn Basket.affordable(self, problem: Problem, pick: Pick, wanted: Int) -> Int {
  var servers = wanted
  for limit, due in problem.markets[pick.market].options[pick.option].payments {
    if due * servers > @rooms[limit] { servers = Int(@rooms[limit] / due) }
  }

  servers
}

fn Basket.buy(edit self, problem: Problem, pick: Pick, servers: Int) {
  market = problem.markets[pick.market]
  @mixes[pick.market][pick.option] += servers
  for limit, due in market.options[pick.option].payments { @rooms[limit] -= due * servers }
}

// Keeps buying on the affordable option that saves the most, until none saves anything.
fn Basket.top_up(edit self, problem: Problem) {
  var gains = List.filled_by(@mixes.size, at => gains_in(problem.markets[at], @mixes[at]))
  while @best_addition(problem, gains) is some(pick) {
    @buy(problem, pick, @batch(problem, pick))
    gains[pick.market] = gains_in(problem.markets[pick.market], @mixes[pick.market])
  }
}

// The money freed by one dear server may buy a million cheap ones, so they're bought in batches. A
// batch is at most half of what would pay off, which leaves the other options a turn.
fn Basket.batch(self, problem: Problem, pick: Pick) -> Int {
  market = problem.markets[pick.market]
  option = market.options[pick.option]
  capacity = market.capacity(@mixes[pick.market])
  var servers = 1
  loop {
    tried = 4 * servers
    var gain = -option.contract.total() * cent
    for month in option.from..option.to { gain += market.saving(month, capacity[month] + tried) }
    if gain <= 0 or @affordable(problem, pick, tried) < tried { return servers }
    servers *= 2
  }
}

fn Basket.best_addition(self, problem: Problem, market_gains: [List<Cost>]) -> Pick? {
  var best: Pick? = none, best_gain: Cost = 0
  for market, gains in market_gains {
    for option, gain in gains {
      pick = Pick { market, option }
      if gain > best_gain and @affordable(problem, pick, 1) == 1 {
        (best, best_gain) = (pick, gain)
      }
    }
  }

  best
}
