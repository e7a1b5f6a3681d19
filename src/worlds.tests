// Small random planning problems, written out as the two input files.
import random
import ./demand
import ./portfolio
import ./problem { Problem }

// Month 0 is January 2027. The fiscal year 2027 ends with month 1, and 2028 begins with month 2.
pub const days_in_month: List<Int> = [31, 28, 31, 30]

// Prices are in cents.
pub data Deal { term: Int, upfront: Int, monthly: Int }
pub data Holding { deal: Deal, start: Int, servers: Int }

// Adds up the monthly bills in the fiscal year 2027, which is year 0, or in 2028.
pub fn Holding.due_in(self, year: Int) -> Int {
  var due = 0
  for month in @start..@start + @deal.term {
    if (month >= 2) != (year == 1) { continue }
    due += @servers * (@deal.monthly + if month == @start { @deal.upfront } else { 0 })
  }

  due
}

pub data Site {
  rate: Int,
  retires: Int,
  deals: List<Deal>,
  existing: List<Holding>,
  demand: List<List<List<Int>>>,  // By scenario, month and hour of the day.
}

// `caps` is for the fiscal years 2027 and 2028, and `percents` for the scenarios.
pub data World { month_count: Int, caps: List<Int?>, percents: List<Int>, sites: List<Site> }

pub const peak = 3

// There are at most six possible purchases, so a test can try every plan. The caps always
// cover the existing commitments.
pub fn generate(seed: u32) -> World {
  var rng = random.new(seed)
  (site_count, deal_count, month_count) =
    rng.choice([(1, 2, 3), (2, 1, 3), (1, 1, 4), (3, 1, 2)]) else panic("there are choices")
  var sites = List<Site>(), caps = List<Int?>()
  for _ in 0..site_count { sites.push(random_site(edit rng, deal_count, month_count)) }
  for year in 0..2 {
    room = if rng.chance(0.1) { 0 } else { rng.below(12_000) }
    committed = sites.sum(site => site.existing.sum(holding => holding.due_in(year)))
    caps.push(if rng.chance(0.85) { committed + room } else { none })
  }

  percent = rng.below(101)
  World { month_count, caps, percents: [percent, 100 - percent], sites }
}

fn random_site(edit rng: random.Rng, deal_count: Int, month_count: Int) -> Site {
  var deals = List<Deal>()
  for _ in 0..deal_count {
    term = 1 + rng.below(3)
    deals.push(Deal { term, upfront: rng.below(1500 * term), monthly: 1 + rng.below(1500) })
  }

  var demand = List.filled(2, List.filled(month_count, List.filled(24, 0)))
  for edit scenario in demand {
    for edit day in scenario {
      for edit servers in day { servers = rng.below(peak + 1) }
    }
  }

  existing = random_holdings(edit rng, month_count)
  Site { rate: 4 + rng.below(12), retires: rng.below(7), deals, existing, demand }
}

// Existing commitments often overlap, and sometimes two are alike in every way.
fn random_holdings(edit rng: random.Rng, month_count: Int) -> List<Holding> {
  var holdings = List<Holding>()
  for _ in 0..rng.below(3) {
    term = rng.between(1, month_count + 1)
    deal = Deal { term, upfront: rng.below(300), monthly: rng.below(300) }
    holding = Holding { deal, start: rng.between(-2, month_count), servers: rng.below(3) }
    holdings.push(holding)
    if rng.chance(0.2) { holdings.push(holding) }
  }

  holdings
}

fn dollars(cents: Int) -> Text { "{cents / 100}.{(cents % 100).zero_pad(2)}" }

fn month_text(month: Int) -> Text {
  if month < 0 { "2026-{13 + month}" } else { "2027-{(month + 1).zero_pad(2)}" }
}

fn Deal.fields(self) -> Text {
  "\"term_months\": {@term}, \"upfront\": {dollars(@upfront)}, \"monthly\": {dollars(@monthly)}"
}

fn Holding.json(self) -> Text {
  start = month_text(@start)
  "\{\"name\": \"old\", \"servers\": {@servers}, \"start\": \"{start}\", {@deal.fields()}}"
}

fn Site.json(self, name: Int) -> Text {
  offers = List.filled_by(@deals.size, at => "\{\"name\": \"{at}\", {@deals[at].fields()}}")
  """
    \{
      "name": "{name}", "hourly_rate": {dollars(@rate)}, "retires": "{month_text(@retires)}",
      "offers": [{offers.join(",")}],
      "commitments": [{@existing.map(holding => holding.json()).join(",")}]
    }
    """
}

// Scenarios, services and offers are named by their positions.
pub fn World.json(self) -> Text {
  var caps = List<Text>()
  for at, cap in @caps {
    if cap is some(cents) {
      caps.push("\{\"fiscal_year\": {2027 + at}, \"amount\": {dollars(cents)}}")
    }
  }

  """
    \{
      "first_month": "2027-01", "last_month": "{month_text(@month_count - 1)}",
      "fiscal_year_starts": 3, "caps": [{caps.join(",")}],
      "scenarios": [
        \{"name": "0", "probability": {dollars(@percents[0])}},
        \{"name": "1", "probability": {dollars(@percents[1])}}
      ],
      "services": [{List.filled_by(@sites.size, at => @sites[at].json(at)).join(",")}]
    }
    """
}

pub fn World.csv(self) -> Text {
  var text = "scenario,service,from,to\n"
  for name, site in @sites {
    for scenario, days in site.demand {
      for month, day in days {
        dates = "{month_text(month)}-01,{month_text(month)}-{days_in_month[month]}"
        text.add("{scenario},{name},{dates},{day.map(servers => "{servers}").join(",")}\n")
      }
    }
  }

  text
}

pub fn World.problem(self) -> Problem {
  given = portfolio.read(@json())
  Problem.new(given, demand.read(given, @csv()))
}

// Every list of `size` counts from 0 to the peak demand.
pub fn every_mix(size: Int) -> List<List<Int>> {
  List.filled_by((peak + 1).pow(size), code => {
    List.filled_by(size, at => code / (peak + 1).pow(at) % (peak + 1))
  })
}
