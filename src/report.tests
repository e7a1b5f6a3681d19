// Reads the printed report back, and checks it against the input and the slow model.
import random
import ./model { Purchase }
import ./plan { OverBudget }
import ./worlds { Deal, Holding, World }
import ./reference

const finished = "No whole-server plan is cheaper."
const stopped = "The search stopped early. A cheaper whole-server plan may exist, within the gap."
const do_not_renew = "Do not renew: these would run past retirement"

type Row = List<Text>

// A section's rows, as lists of words. The first is its header, or "None".
fn rows_of(report: Str, title: Str) -> List<Row> {
  found = report.split_text("\n\n").first_where(part => part.starts_with(title))
    else panic("the report has no section for {title}")
  found.lines()[1..].map(line => line.words().map(word => "{word}"))
}

// Reads an amount of money as cents, or a plain number as itself.
fn number(cell: Str) -> Int {
  cell.replace(",", "").replace(".", "").to_int() else panic("{cell} isn't a number")
}

// The cells that follow `label` on its line of the summary.
fn summary_cells(report: Str, label: Str) -> Row {
  row = rows_of(report, "Expected cost").first_where(row => row.join(" ").starts_with(label))
    else panic("the summary has no line for {label}")
  row[label.words().count()..]
}

fn summary_figure(report: Str, label: Str) -> Int { number(summary_cells(report, label)[0]) }

// Whether a cell gives `part` as a percentage of `whole`, to the nearest hundredth.
fn is_share(cell: Str, part: Int, whole: Int) -> Bool {
  if whole == 0 { return cell == "-" }
  2 * (number(cell.trim_suffix("%")) * whole - 10_000 * part).abs() <= whole
}

fn month_in(world: World, cell: Str) -> Int {
  12 * number(cell[..4]) + number(cell[5..]) - 1 - world.first_month
}

// The contract that a row lists, going by the row alone.
fn listed(world: World, row: Row) -> Purchase {
  start = month_in(world, row[0])
  servers = number(row[4])
  deal = Deal {
    term: month_in(world, row[1]) - start + 1,
    upfront: number(row[5]) / max(servers, 1),
    monthly: number(row[6]) / max(servers, 1),
  }

  Purchase { site: number(row[2]), holding: Holding { deal, start, servers } }
}

// The words that should list a contract.
fn row_for(world: World, site: Int, name: Str, holding: Holding) -> Row {
  Holding { deal, start, servers, .. } = holding
  amounts = [servers * deal.upfront, servers * deal.monthly, model.price(holding)]
  labels: Row = [
    world.month_text(start),
    world.month_text(start + deal.term - 1),
    "{site}",
    name,
    "{servers}",
  ]
  labels + amounts.map(cents => money.text(cents))
}

fn purchases_in(world: World, report: Str) -> List<Purchase> {
  rows_of(report, "Purchase calendar")[1..].map(row => listed(world, row))
}

fn renewals_in(report: Str) -> List<Row> {
  if report.contains("\nRenewals\n") { rows_of(report, "Renewals")[1..] } else { [] }
}

// A test that calls this runs both with and without commitments that renew.
fn each_world(seed: u32) -> World {
  world = worlds.generate_long(seed)
  if each(false, true) { worlds.with_renewals(world, seed) } else { world }
}

fn plan_for(world: World) -> Plan { world.plan(max_effort: 100_000) }

test "the lists have each purchase and each existing commitment once" (seed: u32) {
  world = each_world(seed)
  plan = plan_for(world)
  report = text(plan)
  calendar = rows_of(report, "Purchase calendar")[1..]
  expect calendar.map(row => row[0]).is_sorted()
  expect calendar.size == model.purchases_in(world, plan).size
  expect purchases_in(world, report).all(purchase => model.purchases_in(world, plan).has(purchase))
  expect model.is_legal(world, purchases_in(world, report))
  for row in calendar {
    Purchase { site, holding } = listed(world, row)
    offered = Holding { ..holding, deal: world.sites[site].deals[number(row[3])] }
    expect row == row_for(world, site, row[3], offered)
  }

  var existing = List<Row>()
  for at, site in world.sites {
    existing.append(site.existing.map(holding => row_for(world, at, "old", holding)))
  }

  expect rows_of(report, "Existing commitments")[1..].sorted() == existing.sorted()
}

test "renewals are listed by start and then in the portfolio's order, if there are any" (
  seed: u32,
) {
  world = each_world(seed)
  report = text(plan_for(world))
  var renewals = List<Row>()
  for month in world.renewal_months() {
    for at, site in world.sites {
      starting = world.renewals(site).filter(holding => holding.start == month)
      renewals.append(starting.map(holding => row_for(world, at, "old", holding)))
    }
  }

  expect renewals_in(report) == renewals
  expect report.lower_ascii().contains("renewal") == not renewals.is_empty()
  expect report.lines()[0].ends_with(" and renewals") == not renewals.is_empty()
}

test "each commitment's renewals are listed to the last year's end, or to one that says to stop" (
  seed: u32,
) {
  var rng = random.new(seed), world = worlds.generate_long(seed)
  for edit site in world.sites { site.retires = rng.below(world.month_count + 24) }
  world = worlds.with_renewals(world, seed)
  report = text(plan_for(world))

  // Follows each commitment through the listed renewals, and uses each of those once.
  var unused = renewals_in(report), missing = List<Row>()
  for at, site in world.sites {
    for holding in site.existing.filter(each => each.renews) {
      term = holding.deal.term
      for start in holding.start + term..world.renewal_months().size by term {
        row = row_for(world, at, "old", Holding { ..holding, start })
        place = unused.find(row) else {
          expect start + term - 1 > site.retires
          missing.push(row)
          break
        }

        _ = unused.remove(place)
      }
    }
  }

  expect unused.is_empty()
  expect report.contains(do_not_renew) == not missing.is_empty()
  if not missing.is_empty() {
    expect rows_of(report, do_not_renew)[1..] == missing.sorted_by(row => month_in(world, row[0]))
  }
}

test "renewing gives the same plan as typing in every renewal" (seed: u32) {
  world = worlds.with_renewals(worlds.generate_long(seed), seed)
  var typed = copy world
  for edit site in typed.sites {
    site.existing = world.already_held(site).map(holding => Holding { ..holding, renews: false })
  }

  reports = [world, typed].map(each => text(plan_for(each)))
  for title in [
    "Expected cost",
    "Purchase",
    "Committed payments by fiscal",
    "Spending",
    "Expected idle",
  ] {
    expect rows_of(reports[0], title) == rows_of(reports[1], title)
  }
}

test "each year's figures match the listed contracts to the cent" (seed: u32) {
  world = each_world(seed)
  report = text(plan_for(world))
  contracts = rows_of(report, "Existing commitments")[1..].map(row => ("existing", row))
    + renewals_in(report).map(row => ("renewal", row))
    + rows_of(report, "Purchase calendar")[1..].map(row => ("new", row))
  var totals = List<Row>(), details = List<Row>()
  for year in worlds.years {
    var total = 0
    for (status, row) in contracts.sorted_by(((_, row)) => month_in(world, row[0])) {
      due = world.billed(listed(world, row).holding, year)
      if due > 0 {
        details.push(["FY{year}", row[0], row[2], row[3], status, money.text(due)])
      }

      total += due
    }

    if world.caps.get(year) is some(cap) {
      totals.push(["FY{year}", money.text(total), money.text(cap), money.text(cap - total)])
    } else if total > 0 {
      totals.push(["FY{year}", money.text(total), "no", "cap"])
    }
  }

  // A year with no cap is also listed if a contract runs in it for free.
  printed = rows_of(report, "Committed payments by fiscal year")[1..]
    .map(row => row[..1] + row[4..])
    .filter(row => row[1..].join(" ") != "0.00 no cap")
  expect printed == totals
  expect rows_of(report, "Committed payments by contract")[1..] == details
}

test "each fiscal year is shown with its own twelve months" (seed: u32) {
  world = each_world(seed)
  for row in rows_of(text(plan_for(world)), "Committed payments by fiscal year")[1..] {
    expect number(row[1][5..]) == world.fiscal_year_starts
    expect month_in(world, row[3]) == month_in(world, row[1]) + 11
    expect row[0] == "FY{row[3][..4]}"
  }
}

test "each year's spending is that of the listed contracts, in each scenario" (seed: u32) {
  var world = each_world(seed)
  if each(false, true) { world = model.with_budgets(world, seed) }
  report = text(plan_for(world)) catch OverBudget(_) { return }
  purchases = purchases_in(world, report)
  var rows = List<Text>()
  for year in worlds.years {
    inside = world.months_in(year)
    last = inside.last() else continue
    labels = "FY{year} {world.month_text(inside[0])} to {world.month_text(last)}"
    due = model.due_in(world, purchases, year)
    var expected = 0
    for scenario, percentage in world.percents {
      rental = model.rental_in(world, purchases, year, scenario)
      budget = world.budgets.get((year, scenario))
        .map(cents => "{money.text(cents)} {money.text(cents - due - rental)}")
      rows.push("{labels} {scenario} {spending_cells(due, rental)} {budget else "no budget"}")
      expected += percentage * rental
    }

    rows.push("{labels} (expected) {spending_cells(due, expected.ceil_div(100))}")
  }

  expect rows_of(report, "Spending by fiscal year")[1..].map(row => row.join(" ")) == rows
}

fn spending_cells(due: Int, rental: Int) -> Text {
  [due, rental, due + rental].map(cents => money.text(cents)).join(" ")
}

test "the summary gives the listed purchases' cost, and the true gap" (seed: u32) {
  world = each_world(seed)
  report = text(plan_for(world))
  purchases = purchases_in(world, report)
  prices = purchases.sum(purchase => model.price(purchase.holding))
  cost = Int(nearest_cents(model.expected_cost(world, purchases)))
  without = Int(nearest_cents(model.expected_cost(world, [])))
  expect summary_figure(report, "New contracts") == prices
  expect summary_figure(report, "Hourly rental") == cost - prices
  expect summary_figure(report, "This plan") == cost
  expect summary_figure(report, "Buying nothing") == without
  expect summary_figure(report, "Saving") == without - cost

  unrounded = summary_figure(report, "Unrounded optimum")
  expect (F64(unrounded) - reference.unrounded_cents(world)).abs() < 0.501
  expect summary_figure(report, "Gap") == cost - unrounded
  expect is_share(summary_cells(report, "Gap")[1], cost - unrounded, unrounded)
  expect is_share(summary_cells(report, "Saving")[1], without - cost, without)
}

test "each month's idle and rented hours are those of the listed contracts" (seed: u32) {
  world = each_world(seed)
  report = text(plan_for(world))
  purchases = purchases_in(world, report)
  var expected = List<List<Int>>()
  for at, site in world.sites {
    for month in 0..world.month_count {
      have = model.committed(world, purchases, at, month)
      if month > site.retires and have == 0 { continue }
      idle = model.over_month(world, site, month, needed => max(have - needed, 0))
      rented = model.over_month(world, site, month, needed => max(needed - have, 0))
      rounded = [idle, rented, rented * site.rate].map(hundredths => (hundredths + 50) / 100)
      expected.push([at, month, have] + rounded)
    }
  }

  rows = rows_of(report, "Expected idle capacity")[1..].filter(row => row[0] != "Total")
  printed = rows.map(row => {
    [number(row[0]), month_in(world, row[1])] + [2, 3, 5, 6].map(column => number(row[column]))
  })

  expect printed == expected
}

test "the total of idle and rented hours leaves out no month" (seed: u32) {
  world = each_world(seed)
  report = text(plan_for(world))
  purchases = purchases_in(world, report)
  idle = model.over_hours(world, purchases, (_, needed, have) => max(have - needed, 0))
  rented = model.over_hours(world, purchases, (_, needed, have) => max(needed - have, 0))
  total = rows_of(report, "Expected idle capacity").last() else panic("a section has rows")
  expect [number(total[1]), number(total[3])] == [(idle + 50) / 100, (rented + 50) / 100]
  expect is_share(total[2], idle, model.over_hours(world, purchases, (_, _, have) => have))
  expect number(total[4]) == summary_figure(report, "Hourly rental")
}

test "a search that stopped early isn't reported as the cheapest" {
  var beaten = 0
  for seed in 0..100 {
    world = worlds.generate(u32(seed))
    (hasty, best) = (world.plan(max_effort: 0), world.plan())
    expect text(best).contains(finished) and not text(best).contains(stopped)
    if hasty.cost < best.cost + money.cent { continue }
    expect text(hasty).contains(stopped) and not text(hasty).contains(finished)
    beaten += 1
  }

  expect beaten > 0
}

test "a cap that no purchase reaches changes only the table of fiscal years" (seed: u32) {
  var rng = random.new(seed), world = worlds.generate_long(seed)

  // A prepaid contract can run through a year without a payment in it.
  if each(false, true) {
    for edit site in world.sites {
      for edit deal in site.deals {
        (deal.upfront, deal.monthly) = (deal.upfront + deal.term * deal.monthly, 0)
      }
    }
  }

  choices = model.choices(world)
  var fewer = copy world.caps, more = copy world.caps
  for year in 1980..2075 {
    if choices.any(choice => world.billed(choice.holding, year) > 0) { continue }
    _ = fewer.swap_remove(year)
    more[year] = world.already_due(year) + if rng.chance(0.2) { 0 } else { rng.below(100_000) }
  }

  // The search is cut short, so that any work spent on the other caps would show.
  reports = [fewer, more].map(caps => text(plan_for(World { ..world, caps })))
  title = "Committed payments by fiscal year"
  others =
    reports.map(report => report.split_text("\n\n").filter(part => not part.starts_with(title)))
  expect others[0] == others[1]
  years = rows_of(reports[1], title).map(row => row[0])
  expect more.all((year, _) => years.has("FY{year}"))
}

test "even the smallest negative saving has a negative percentage" {
  expect percent(-1, 1_000_000_000) == "-0.00%"
}
