// Random planning problems, written out as the two input files.
import random
import ./demand
import ./plan { Plan }
import ./portfolio
import ./problem { Problem }
import ./search
import ./shortlist { ShortlistSizes }

// Prices are in cents, and months are counted from the period's first, which is month 0.
pub data Deal { term: Int, upfront: Int, monthly: Int }
pub data Holding { deal: Deal, start: Int, servers: Int, renews: Bool = false }

pub data Site {
  rate: Int,
  retires: Int,
  deals: List<Deal>,
  existing: List<Holding>,
  demand: List<List<List<Int>>>,  // By scenario, month and hour of the day.
}

// `first_month` is counted from January of the year 0. `caps` is keyed by fiscal year, and
// `budgets` by that and the scenario. `percents` is for the scenarios.
pub data World {
  first_month: Int,
  month_count: Int,
  fiscal_year_starts: Int,
  caps: Map<Int, Int> = Map(),
  budgets: Map<(Int, Int), Int> = Map(),
  percents: List<Int>,
  sites: List<Site>,
}

pub const peak = 3

// Every payment in a generated world falls in one of these fiscal years.
pub const years: List<Int> = [2026, 2027, 2028, 2029, 2030, 2031, 2032, 2033, 2034, 2035]

// The year and the month, from 1 to 12.
fn World.date(self, month: Int) -> (Int, Int) {
  ((@first_month + month) / 12, (@first_month + month) % 12 + 1)
}

pub fn World.days_in(self, month: Int) -> Int {
  (year, number) = @date(month)
  if number == 2 and year % 4 == 0 { return 29 }
  [31, 28, 31, 30, 31, 30, 31, 31, 30, 31, 30, 31][number - 1]
}

pub fn World.fiscal_year_of(self, month: Int) -> Int {
  (year, number) = @date(month)
  year + Int(1 < @fiscal_year_starts <= number)
}

// The period's months that are in a fiscal year.
pub fn World.months_in(self, year: Int) -> List<Int> {
  List.filled_by(@month_count, month => month).filter(month => @fiscal_year_of(month) == year)
}

// Adds up a holding's monthly bills in a fiscal year.
pub fn World.billed(self, holding: Holding, fiscal_year: Int) -> Int {
  var due = 0
  for month in holding.start..holding.start + holding.deal.term {
    if @fiscal_year_of(month) != fiscal_year { continue }
    upfront = if month == holding.start { holding.deal.upfront } else { 0 }
    due += holding.servers * (holding.deal.monthly + upfront)
  }

  due
}

// The period's months, and then the rest of its last fiscal year.
pub fn World.renewal_months(self) -> List<Int> {
  List
    .filled_by(@month_count + 12, month => month)
    .filter(month => @fiscal_year_of(month) <= @fiscal_year_of(@month_count - 1))
}

// Goes through those months, and renews each contract that ended in the month before, unless the
// renewal would run past the site's retirement.
pub fn World.renewals(self, site: Site) -> List<Holding> {
  var current = site.existing.filter(holding => holding.renews), renewals = List<Holding>()
  if current.is_empty() { return [] }
  for month in @renewal_months() {
    for edit holding in current {
      has_ended = holding.start + holding.deal.term == month
      if not has_ended or month + holding.deal.term - 1 > site.retires { continue }
      holding.start = month
      renewals.push(holding)
    }
  }

  renewals
}

pub fn World.already_held(self, site: Site) -> List<Holding> { site.existing + @renewals(site) }

pub fn World.already_due(self, year: Int) -> Int {
  @sites.sum(site => @already_held(site).sum(holding => @billed(holding, year)))
}

// There are at most six possible purchases, so a test can try every plan. Here and below, the caps
// always cover the existing commitments.
pub fn generate(seed: u32) -> World {
  var rng = random.new(seed)
  (site_count, deal_count, month_count) =
    rng.choice([(1, 2, 3), (2, 1, 3), (1, 1, 4), (3, 1, 2)]) else panic("there are choices")
  sites = List.filled_by(site_count, _ => random_site(edit rng, deal_count, month_count))
  percent = rng.below(101)
  percents: List<Int> = [percent, 100 - percent]
  var world = World { first_month: 2027 * 12, month_count, fiscal_year_starts: 3, percents, sites }
  world.add_caps(edit rng, [2027, 2028], 12_000)
  world
}

// The same, with rates and prices up to 10,000 times as high. Each cap is within a cent of what
// some whole servers would need.
pub fn generate_near_caps(seed: u32) -> World {
  var rng = random.new(seed), world = generate(seed), bought = List<Holding>()
  factor = any_size(edit rng, 4)
  for edit site in world.sites {
    site.rate *= factor
    for edit deal in site.deals {
      (deal.upfront, deal.monthly) = (deal.upfront * factor, deal.monthly * factor)
      bought.push(Holding { deal, start: rng.below(3), servers: rng.below(peak) })
    }
  }

  for year in world.caps.keys() {
    room = bought.sum(holding => world.billed(holding, year)) + rng.between(-1, 1)
    world.caps[year] = world.already_due(year) + max(room, 0)
  }

  world
}

// A period of 14 to 40 months. It may start in any month, and so may its fiscal years.
pub fn generate_long(seed: u32) -> World {
  var rng = random.new(seed)
  month_count = rng.between(14, 40)
  sites = List.filled_by(rng.between(1, 3), _ => {
    random_long_site(edit rng, rng.between(1, 3), month_count, [1, 3, 6, 12, 13, 24, 36])
  })

  long_world(edit rng, month_count, sites, 50_000 * sites.size)
}

// The same, with amounts of every size up to the largest that the files allow.
pub fn generate_extreme(seed: u32) -> World {
  var rng = random.new(seed), world = generate_long(seed)
  for edit site in world.sites {
    site.rate = any_size(edit rng, 6)
    for edit deal in site.deals {
      (deal.upfront, deal.monthly) = (any_size(edit rng, 9), any_size(edit rng, 9))
    }

    factor = any_size(edit rng, 6).ceil_div(peak + 1)
    site.demand =
      site.demand.map(days => days.map(day => day.map(servers => (servers + 1) * factor)))
  }

  for year in world.caps.keys() {
    world.caps[year] = max(world.already_due(year), any_size(edit rng, 14))
  }

  world
}

// The longest period and term, the highest rate and the most servers, all at once. A server is
// either nearly free or nearly as dear as renting, and every year has the same cap.
pub fn generate_largest(seed: u32) -> World {
  var rng = random.new(seed)
  sites = List.filled_by(2, _ => {
    deal = if rng.chance(0.5) {
      Deal { term: 600, upfront: any_size(edit rng, 1), monthly: 0 }
    } else {
      Deal { term: 600, upfront: any_size(edit rng, 9), monthly: 100_000_000 * rng.between(5, 7) }
    }

    demand = List.filled(2, List.filled(600, List.filled(24, 1_000_000)))
    Site { rate: 1_000_000, retires: 1200, deals: [deal], existing: [], demand }
  })

  cap = any_size(edit rng, 14)
  caps = Map.of_pairs(List.filled_by(100, at => (2027 + at, cap)))
  World {
    first_month: 2027 * 12,
    month_count: 600,
    fiscal_year_starts: 1,
    caps,
    percents: [50, 50],
    sites,
  }
}

// Adds commitments that renew, some of them twice over. Each cap keeps the room that it had.
pub fn with_renewals(usual: World, seed: u32) -> World {
  var rng = random.new(seed), world = copy usual
  for edit site in world.sites {
    for _ in 0..rng.between(1, 2) {
      deal = random_deal(edit rng, [1, 2, 3, 12])
      start = rng.between(-deal.term, 2)
      holding = Holding { deal, start, servers: rng.below(3), renews: true }
      site.existing.insert(rng.below(site.existing.size + 1), holding)
      if rng.chance(0.2) { site.existing.push(holding) }
    }
  }

  for year, cap in usual.caps {
    world.caps[year] = cap + world.already_due(year) - usual.already_due(year)
  }

  world
}

// Adds up to twelve scenarios, which each take some or none of the first one's probability.
pub fn with_scenarios(take world: World, seed: u32) -> World {
  var rng = random.new(seed)
  for _ in 0..rng.between(2, 12) {
    percent = rng.below(world.percents[0] / 4 + 1)
    world.percents[0] -= percent
    world.percents.push(percent)
    for edit site in world.sites {
      site.demand.push(List.filled_by(world.month_count, _ => {
        most = rng.below(peak + 1)
        random_day(edit rng, rng.below(most + 1), most)
      }))
    }
  }

  world
}

// A number from 1 to 10^digits. It's often one of those two.
fn any_size(edit rng: random.Rng, digits: Int) -> Int {
  most = 10.pow(rng.between(-2, digits + 2).clamp(0, digits))
  if rng.chance(0.5) { most } else { rng.between(1, most) }
}

fn long_world(edit rng: random.Rng, month_count: Int, sites: List<Site>, most_room: Int) -> World {
  percent = rng.below(101)
  var world = World {
    first_month: 2027 * 12 + rng.below(12),
    month_count,
    fiscal_year_starts: rng.between(1, 12),
    percents: [percent, 100 - percent],
    sites,
  }

  world.add_caps(edit rng, years, most_room)
  world
}

fn World.add_caps(edit self, edit rng: random.Rng, capped: [Int], most_room: Int) {
  for year in capped {
    room = if rng.chance(0.1) { 0 } else { rng.below(most_room) }
    if rng.chance(0.85) { @caps[year] = @already_due(year) + room }
  }
}

fn random_site(edit rng: random.Rng, deal_count: Int, month_count: Int) -> Site {
  deals = List.filled_by(deal_count, _ => random_deal(edit rng, [1, 2, 3]))
  demand = List.filled_by(2, _ => List.filled_by(month_count, _ => random_day(edit rng, 0, peak)))
  existing = random_holdings(edit rng, month_count)
  Site { rate: 4 + rng.below(12), retires: rng.below(7), deals, existing, demand }
}

// Demand drifts from month to month, so that it matters when a purchase starts.
fn random_long_site(edit rng: random.Rng, deal_count: Int, month_count: Int, terms: [Int]) -> Site {
  deals = List.filled_by(deal_count, _ => random_deal(edit rng, terms))
  var demand = List.filled(2, List<List<Int>>()), level = rng.below(peak + 1)
  for _ in 0..month_count {
    if rng.chance(0.2) { level = rng.below(peak + 1) }
    for edit scenario in demand {
      scenario.push(random_day(edit rng, max(level - 1, 0), min(level + 1, peak)))
    }
  }

  existing = random_holdings(edit rng, month_count)
  Site {
    rate: 3 + rng.below(6),
    retires: rng.between(10, 2 * month_count),
    deals,
    existing,
    demand,
  }
}

fn random_deal(edit rng: random.Rng, terms: [Int]) -> Deal {
  term = rng.choice(terms) else panic("there are choices")
  Deal { term, upfront: rng.below(1500 * term), monthly: 1 + rng.below(1500) }
}

fn random_day(edit rng: random.Rng, least: Int, most: Int) -> List<Int> {
  List.filled_by(24, _ => rng.between(least, most))
}

// Existing commitments often overlap, and sometimes two are alike in every way.
fn random_holdings(edit rng: random.Rng, month_count: Int) -> List<Holding> {
  var holdings = List<Holding>()
  for _ in 0..rng.below(3) {
    term = rng.between(1, month_count + 1)
    deal = Deal { term, upfront: rng.below(300), monthly: rng.below(300) }
    holding = Holding { deal, start: rng.between(-2, month_count), servers: rng.below(3) }
    holdings.push(holding)
    if rng.chance(0.2) { holdings.push(holding) }
  }

  holdings
}

fn dollars(cents: Int) -> Text { "{cents / 100}.{(cents % 100).zero_pad(2)}" }

pub fn World.month_text(self, month: Int) -> Text {
  (year, number) = @date(month)
  "{year}-{number.zero_pad(2)}"
}

fn Deal.fields(self) -> Text {
  "\"term_months\": {@term}, \"upfront\": {dollars(@upfront)}, \"monthly\": {dollars(@monthly)}"
}

fn Holding.json(self, world: World) -> Text {
  start = world.month_text(@start)
  terms = "{@deal.fields()}, \"renews\": {@renews}"
  "\{\"name\": \"old\", \"servers\": {@servers}, \"start\": \"{start}\", {terms}}"
}

fn Site.json(self, world: World, name: Int) -> Text {
  offers = List.filled_by(@deals.size, at => "\{\"name\": \"{at}\", {@deals[at].fields()}}")
  """
    \{
      "name": "{name}", "hourly_rate": {dollars(@rate)},
      "retires": "{world.month_text(@retires)}",
      "offers": [{offers.join(",")}],
      "commitments": [{@existing.map(holding => holding.json(world)).join(",")}]
    }
    """
}

// Scenarios, services and offers are named by their positions.
pub fn World.json(self) -> Text {
  caps = @caps.map((year, cents) => "\{\"fiscal_year\": {year}, \"amount\": {dollars(cents)}}")
  budgets = @budgets.map(((year, scenario), cents) => {
    "\{\"fiscal_year\": {year}, \"scenario\": \"{scenario}\", \"amount\": {dollars(cents)}}"
  })

  scenarios = List.filled_by(@percents.size, at => {
    "\{\"name\": \"{at}\", \"probability\": {dollars(@percents[at])}}"
  })

  """
    \{
      "first_month": "{@month_text(0)}", "last_month": "{@month_text(@month_count - 1)}",
      "fiscal_year_starts": {@fiscal_year_starts}, "caps": [{caps.join(",")}],
      "budgets": [{budgets.join(",")}],
      "scenarios": [{scenarios.join(",")}],
      "services": [{List.filled_by(@sites.size, at => @sites[at].json(self, at)).join(",")}]
    }
    """
}

pub fn World.csv(self) -> Text {
  var text = "scenario,service,from,to\n"
  for name, site in @sites {
    for scenario, days in site.demand {
      for month, day in days {
        dates = "{@month_text(month)}-01,{@month_text(month)}-{@days_in(month)}"
        text.add("{scenario},{name},{dates},{day.map(servers => "{servers}").join(",")}\n")
      }
    }
  }

  text
}

pub fn World.problem(self) -> Problem {
  given = portfolio.read(@json())
  Problem.new(given, demand.read(given, @csv()), given.budgets)
}

pub fn World.plan(
  self,
  max_effort: Int = search.usual_effort,
  sizes: ShortlistSizes = ShortlistSizes {},
) -> Plan {
  given = portfolio.read(@json())
  plan.make(given, demand.read(given, @csv()), max_effort, sizes)
}

// Every list of `size` counts from 0 to the peak demand.
pub fn every_mix(size: Int) -> List<List<Int>> {
  List.filled_by((peak + 1).pow(size), code => {
    List.filled_by(size, at => code / (peak + 1).pow(at) % (peak + 1))
  })
}
