// The plan as text.
import unicode { Align }
import ./contracts { Contract }
import ./hours { ExpectedHours, nearest_whole }
import ./ledger { Entry, Ledger }
import ./money { Cents, nearest_cents }
import ./months
import ./plan { Plan }
import ./spending { Spending }
import ./usage { Usage }

pub fn text(plan: Plan) -> Text {
  // Contracts that start together keep the ledger's order: existing ones, renewals, and new ones.
  entries = plan.ledger.entries.sorted_by(entry => entry.contract.start)
  renewals = entries.filter(entry => entry.status is :renewal)
  var sections: List<Text> = [
    summary(plan, has_renewals: not renewals.is_empty()),
    contract_list("Purchase calendar", entries.filter(entry => entry.status is :new)),
    contract_list("Existing commitments", entries.filter(entry => entry.status is :existing)),
  ]

  if not renewals.is_empty() { sections.push(contract_list("Renewals", renewals)) }
  if not plan.stopped_renewals.is_empty() {
    stopped = plan.stopped_renewals.sorted_by(entry => entry.contract.start)
    sections.push(contract_list("Do not renew: these would run past retirement", stopped))
  }

  sections += [
    year_totals(plan.ledger),
    year_spending(plan.spending),
    year_details(plan.ledger, entries),
    idle_capacity(plan.usage),
  ]

  sections.join("\n")
}

fn summary(plan: Plan, has_renewals: Bool) -> Text {
  purchases =
    plan.ledger.entries.filter(entry => entry.status is :new).sum(entry => entry.contract.total())
  cost = nearest_cents(plan.cost)
  unrounded = nearest_cents(plan.unrounded_cost)
  without = nearest_cents(plan.cost_without_purchases)
  rows: List<List<Text>> = [
    ["New contracts", money.text(purchases)],
    ["Hourly rental", money.text(cost - purchases)],
    ["This plan", money.text(cost)],
    ["Unrounded optimum", money.text(unrounded)],
    ["Gap", money.text(cost - unrounded), percent(cost - unrounded, unrounded)],
    ["Buying nothing", money.text(without)],
    ["Saving", money.text(without - cost), percent(without - cost, without)],
  ]

  verdict = if plan.is_cheapest {
    "No whole-server plan is cheaper."
  } else {
    "The search stopped early. A cheaper whole-server plan may exist, within the gap."
  }

  left_out = if has_renewals { "existing commitments and renewals" } else { "existing commitments" }
  section("Expected cost, apart from {left_out}", rows, text_columns: 1) + "  {verdict}\n"
}

fn contract_list(title: Str, entries: [Entry]) -> Text {
  header: List<Text> = [
    "Start", "End", "Service", "Contract", "Servers", "Upfront", "Monthly", "Total",
  ]
  listing(title, header, entries.map(entry => contract_row(entry.service, entry.contract)), 4)
}

fn contract_row(service: Str, contract: Contract) -> List<Text> {
  [
    months.text(contract.start),
    months.text(contract.last_month()),
    service,
    contract.offer.name,
    contract.servers.with_commas(),
    money.text(contract.servers * contract.offer.upfront.units),
    money.text(contract.servers * contract.offer.monthly.units),
    money.text(contract.total()),
  ]
}

fn year_totals(ledger: Ledger) -> Text {
  header: List<Text> = ["Year", "Months", "Committed", "Cap", "Left"]
  rows = ledger.years().map(year => year_row(ledger, year))
  listing("Committed payments by fiscal year", header, rows, 2)
}

fn year_row(ledger: Ledger, year: Int) -> List<Text> {
  first = ledger.fiscal.calendar.first_month(year)
  span = "{months.text(first)} to {months.text(first + 11)}"
  due = ledger.due_in(year)
  cap = ledger.fiscal.caps.get(year) else return ["FY{year}", span, money.text(due), "no cap"]
  ["FY{year}", span, money.text(due), money.text(cap.units), money.text(cap.units - due)]
}

fn year_spending(rows: [Spending]) -> Text {
  header: List<Text> = [
    "Year", "Rental months", "Scenario", "Committed", "Rental", "Total", "Budget", "Left",
  ]
  listing("Spending by fiscal year and scenario", header, rows.map(row => spending_row(row)), 3)
}

fn spending_row(spent: Spending) -> List<Text> {
  // Rounding up makes the printed total enough as a budget.
  rental = money.cents_rounded_up(spent.rental)
  total = spent.committed + rental
  cells: List<Text> = [
    "FY{spent.year}",
    "{months.text(spent.first_month)} to {months.text(spent.last_month)}",
    spent.scenario else "(expected)",
    money.text(spent.committed),
    money.text(rental),
    money.text(total),
  ]

  if spent.scenario is none { return cells }
  budget = spent.budget else return cells + ["no budget"]
  cells + [money.text(budget.units), money.text(budget.units - total)]
}

fn year_details(ledger: Ledger, entries: [Entry]) -> Text {
  var rows = List<List<Text>>()
  for year in ledger.years() {
    for entry in entries {
      contract = entry.contract
      due = contract.due_in(ledger.fiscal.calendar, year)
      if due == 0 { continue }
      status = entry.status.name
      start = months.text(contract.start)
      rows.push(["FY{year}", start, entry.service, contract.offer.name, status, money.text(due)])
    }
  }

  header: List<Text> = ["Year", "Start", "Service", "Contract", "Status", "Payments"]
  listing("Committed payments by contract", header, rows, 5)
}

fn idle_capacity(usage: [Usage]) -> Text {
  var rows = usage.map(month => {
    labels: List<Text> = [month.service, months.text(month.month), month.committed.with_commas()]
    labels + usage_figures([month])
  })

  if not rows.is_empty() { rows.push(["Total", "", ""] + usage_figures(usage)) }
  header: List<Text> = ["Service", "Month", "Servers", "Idle", "Idle share", "Rented", "Rental"]
  listing("Expected idle capacity and rental, in server-hours", header, rows, 2)
}

fn usage_figures(usage: [Usage]) -> List<Text> {
  idle = usage.sum(month => month.idle)
  [
    hours_text(idle),
    percent(i128(idle), i128(usage.sum(month => month.available))),
    hours_text(usage.sum(month => month.rented)),
    money.text(nearest_cents(usage.sum(month => month.rental))),
  ]
}

fn hours_text(hours: ExpectedHours) -> Text { i128(nearest_whole(hours)).text().with_commas() }

fn percent(part: i128, whole: i128) -> Text {
  if whole == 0 { return "-" }
  "{(100.0 * F64(part) / F64(whole)).to_fixed(2)}%"
}

fn listing(title: Str, header: List<Text>, rows: List<List<Text>>, text_columns: Int) -> Text {
  if rows.is_empty() { "{title}\n  None\n" } else { section(title, [header] + rows, text_columns) }
}

// The columns after the first `text_columns` hold numbers, and are aligned right.
fn section(title: Str, rows: [List<Text>], text_columns: Int) -> Text {
  column_count = rows.map(row => row.size).max() else 0
  alignments =
    List.filled_by(column_count, at => if at < text_columns { Align.left } else { :right })
  lines = unicode.format_table(rows, alignments).lines().map(line => "  {line}\n")
  "{title}\n{lines.join("")}"
}
