const sample = `
  {
    "first_month": "2027-04", "last_month": "2028-03", "fiscal_year_starts": 4,
    "caps": [{"fiscal_year": 2028, "amount": 5000}, {"fiscal_year": 2029, "amount": 0}],
    "scenarios": [{"name": "low", "probability": 0.25}, {"name": "high", "probability": 0.75}],
    "services": [
      {
        "name": "portal", "hourly_rate": 0.0416, "retires": "2027-12",
        "offers": [
          {"name": "short", "term_months": 6, "monthly": 20.10},
          {"name": "long", "term_months": 12, "upfront": 200}
        ],
        "commitments": [
          {"name": "old", "servers": 2, "start": "2026-07", "term_months": 24, "monthly": 19.99}
        ]
      },
      {"name": "mail", "hourly_rate": 1}
    ]
  }
  `

// The message for the sample with one piece of text replaced.
fn complaint(from: Str, to: Str) -> Text {
  _ = read(sample.replace(from, to)) catch e { return e.message }
  "accepted"
}

fn is_accepted(source: Str) -> Bool {
  _ = read(source) catch _ { return false }
  true
}

test "a portfolio is read" {
  portfolio = read(sample)
  expect [portfolio.first_month, portfolio.last_month].map(month => months.text(month))
    == ["2027-04", "2028-03"]
  expect portfolio.services.map(service => portfolio.months_in_service(service)) == [9, 12]
  expect portfolio.fiscal.caps.get(2028) == 5000
  portal = portfolio.services[0]
  expect portal.offers[0] == Offer { name: "short", term_months: 6, upfront: 0, monthly: 20.10 }
  expect portal.commitments[0].total() == 95_952
  expect months.text(portal.commitments[0].last_month()) == "2028-06"
}

test "overlapping commitments add up, even if they're identical" {
  twin = `{"name": "twin", "servers": 3, "start": "2028-06", "term_months": 2, "monthly": 0},`
  portal = read(sample.replace(`"commitments": [`, `"commitments": [` + twin + twin)).services[0]
  june = 2028 * 12 + 5
  expect [-1, 0, 1, 2].map(later => portal.committed_in(june + later)) == [2, 8, 6, 0]
}

test "a service that retired before the period has no months in it" {
  portfolio = read(sample.replace("2027-12", "2020-01"))
  expect portfolio.months_in_service(portfolio.services[0]) == 0
}

test "a file that contradicts itself is refused" {
  expect complaint("2028-03", "2027-03") == "last_month is before first_month"
  expect complaint("2028-03", "2077-03") == "accepted"
  expect complaint("2028-03", "2077-04") == "the period is longer than 600 months"
  expect complaint("2029", "2028") == "there are two caps for the fiscal year 2028"
  expect complaint("high", "low") == "there are two scenarios named low"
  expect complaint("mail", "portal") == "there are two services named portal"
  expect complaint("long", "short") == "there are two offers for portal named short"
  expect complaint("0.75", "0.7") == "the scenarios' probabilities add up to 0.950000, and not to 1"
  expect complaint("0.75", "0.750001")
    == "the scenarios' probabilities add up to 1.000001, and not to 1"
  expect complaint(`, "upfront": 200`, "") == "the offer long for portal has no price"
}

// Each way to write a price or leave it out, with the cents that it gives.
fn each_price(name: Str) -> (Text, Int?) {
  prices: List<(Text, Int?)> = [("", none), (", \"{name}\": 0", 0), (", \"{name}\": 0.01", 1)]
  each(prices)
}

test "a commitment is billed at the prices that it gives, and is refused if it gives none" {
  (upfront_text, upfront) = each_price("upfront")
  (monthly_text, monthly) = each_price("monthly")
  (start, renews) = each(("2020-01", false), ("2027-04", true), ("2030-01", each(false, true)))
  servers = each(0, 100)
  terms = "\"servers\": {servers}, \"start\": \"{start}\", \"term_months\": 3, \"renews\": {renews}"
  var orders: List<Text> = ["\{\"name\": \"other\", {terms}, \"monthly\": 5}"]
  at = each(0, 1)
  orders.insert(at, "\{\"name\": \"order\", {terms}{upfront_text}{monthly_text}}")
  given = sample.replace(`"mail"`, "\"mail\", \"commitments\": [{orders.join(",")}]")
  if upfront is none and monthly is none {
    expect complaint(sample, given)
      == "the commitment order for mail has no price, so give upfront or monthly"
  } else {
    expect read(given).services[1].commitments[at].total()
      == servers * ((upfront else 0) + 3 * (monthly else 0))
  }
}

test "an offer is refused unless it gives a price above zero" {
  (upfront_text, upfront) = each_price("upfront")
  (monthly_text, monthly) = each_price("monthly")
  expect is_accepted(sample.replace(`, "upfront": 200`, upfront_text + monthly_text))
    == (upfront == 1 or monthly == 1)
}

test "a price of null is refused, even beside another price" {
  expect complaint("19.99", each("null", `null, "upfront": 1`))
    .contains("services[0].commitments[0].monthly")
}

test "a misspelled name or a bad value is refused, with its place" {
  expect complaint("retires", "retire").contains("retire")
  expect complaint("19.99", "19.999").contains("services[0].commitments[0].monthly")
  expect complaint("5000", "-1").contains("caps[0].amount")
  expect complaint(`"servers": 2`, `"servers": 2.5`).contains("commitments[0].servers")
  expect complaint(`"term_months": 6`, `"term_months": 0`).contains("offers[0].term_months")
  expect complaint("2026-07", "2026-13").contains("commitments[0].start")
}

// Months are counted from January of the year 0.
fn fiscal_year(month: Int, starts: Int) -> Int { month / 12 + Int(1 < starts <= month % 12 + 1) }

test "in any calendar, caps and commitments are accepted just within fifty years of the period" {
  starts = each(1..=12)
  first = 2027 * 12 + each(0..12)
  last = first + each(0, 7, 599)
  (earliest, latest) = (fiscal_year(first, starts) - 50, fiscal_year(last, starts) + 50)
  period = "\"{months.text(first)}\", \"last_month\": \"{months.text(last)}\""
  given =
    sample.replace(`"2027-04", "last_month": "2028-03"`, period).replace(": 4,", ": {starts},")
  for year in [0, earliest - 1, earliest, latest, latest + 1, 9999] {
    for cap in [": 2028,", ": 2029,"] {
      expect is_accepted(given.replace(cap, ": {year},")) == (earliest <= year <= latest)
    }
  }

  // Only the start counts, however long the commitment runs.
  orders = `
    "mail", "commitments": [
      {"name": "a", "servers": 1, "start": "2027-01", "term_months": 1, "monthly": 0},
      {"name": "b", "servers": 0, "start": "START", "term_months": 600, "monthly": 0}
    ]
    `
  for edge in [earliest, latest] {
    for start in 12 * (edge - 1)..=12 * (edge + 1) {
      expect is_accepted(given.replace(`"mail"`, orders.replace("START", months.text(start))))
        == (earliest <= fiscal_year(start, starts) <= latest)
    }
  }
}

test "a retirement may be any distance from the period" {
  expect complaint("2027-12", each("0000-01", "9999-12")) == "accepted"
}

fn with_budgets(budgets: [Str]) -> Text {
  sample.replace(`"caps"`, "\"budgets\": [{budgets.join(",")}], \"caps\"")
}

fn budget_complaint(budgets: [Str]) -> Text { complaint(sample, with_budgets(budgets)) }

const for_all = `{"fiscal_year": 2028, "amount": 10}`
const for_low = `{"fiscal_year": 2028, "scenario": "low", "amount": 20}`

test "a scenario's own budget replaces the year's, even if it's higher" {
  low = Budget { year: 2028, scenario: 0, amount: 20 }
  high = Budget { year: 2028, scenario: 1, amount: 10 }
  expect read(with_budgets(each([for_all, for_low], [for_low, for_all]))).budgets == [low, high]
  expect read(with_budgets([for_all])).budgets == [Budget { ..high, scenario: 0 }, high]
  expect read(with_budgets([for_low])).budgets == [low]
  expect read(with_budgets([])).budgets.is_empty()
}

test "a budget that's repeated or can't apply is refused, with its year and any scenario" {
  expect budget_complaint([for_all, for_low, for_all]) == "there are two budgets for FY2028"
  expect budget_complaint([for_low, for_all, for_low])
    == "there are two budgets for FY2028 in the scenario low"
  name = each("Low", "")
  expect budget_complaint([for_low.replace("low", name)])
    == "there is a budget for FY2028 in the scenario {name}, but no such scenario"
  year = each(2027, 2029, -2028, Int.max_value())
  expect budget_complaint([for_low.replace("2028", "{year}")])
    == "there is a budget for FY{year} in the scenario low, but that year has no month in the period"
}

test "a budget's amount has a cap's limits" {
  expect budget_complaint([for_all.replace("10", each("0", "1000000000000"))]) == "accepted"
  expect budget_complaint([for_all.replace("10", each("-1", "0.001", "1000000000000.01"))])
    .contains("budgets[0].amount")
}

// The sample's period is 2027-04 to 2028-03. This gives its commitment a new term, and has it
// renew.
fn renewing(start: Str, term: Int, retires: Str = "9999-12") -> Text {
  fields = "\"{start}\", \"term_months\": {term}, \"renews\": true"
  sample.replace("2027-12", retires).replace(`"2026-07", "term_months": 24`, fields)
}

fn renewal_starts(source: Str) -> List<Text> {
  read(source).services[0].renewals.map(renewal => months.text(renewal.start))
}

test "a commitment renews for as long as its renewals start in the period's fiscal years" {
  expect renewal_starts(renewing("2026-12", 4)) == ["2027-04", "2027-08", "2027-12"]
  expect renewal_starts(renewing("2027-03", 4)) == ["2027-07", "2027-11", "2028-03"]
  expect renewal_starts(renewing("2027-04", 12)).is_empty()
  expect renewal_starts(renewing("2030-01", 1)).is_empty()

  shorter = renewing("2027-03", 4).replace("2028-03", each("2027-04", "2028-02"))
  expect renewal_starts(shorter) == ["2027-07", "2027-11", "2028-03"]
}

test "a commitment renews only if it says so" {
  given = renewing("2027-03", 4).replace(`, "renews": true`, each("", `, "renews": false`))
  expect renewal_starts(given).is_empty()
}

test "a renewal may end in its service's last month, but no later" {
  expect renewal_starts(renewing("2026-12", 4, retires: "2027-11")) == ["2027-04", "2027-08"]
  expect renewal_starts(renewing("2026-12", 4, retires: "2027-10")) == ["2027-04"]
  expect renewal_starts(renewing("2026-12", 4, retires: each("2027-06", "2020-01"))).is_empty()

  // That holds after the period too.
  expect renewal_starts(renewing("2027-03", 12, retires: "2029-02")) == ["2028-03"]
  expect renewal_starts(renewing("2027-03", 12, retires: "2029-01")).is_empty()
}

test "a renewal may start in the last month that can be written, or later in its year" {
  given = `
    {
      "first_month": "9999-12", "last_month": "9999-12", "fiscal_year_starts": 1, "caps": [],
      "scenarios": [{"name": "base", "probability": 1}],
      "services": [{
        "name": "portal", "hourly_rate": 1,
        "commitments": [{"name": "old", "servers": 1, "start": "9949-12", "term_months": 600, "monthly": 0, "renews": true}]
      }]
    }
    `
  expect renewal_starts(given) == ["9999-12"]

  later = given.replace(`"fiscal_year_starts": 1`, `"fiscal_year_starts": 12`)
  expect renewal_starts(later.replace("9949-12", "9950-11")) == ["10000-11"]
}

test "a commitment that would have renewed before the period is refused" {
  expect complaint(sample, renewing("2026-11", 4, retires: each("9999-12", "2027-02")))
    == "the commitment old for portal would renew in 2027-03, before first_month, "
      + "so give its current term"
}

test "renews has to be true or false" {
  given = renewing("2027-03", 4).replace("true", each(`"yes"`, `"true"`, "1", "0", "null", "[]"))
  expect complaint(sample, given).contains("services[0].commitments[0].renews")
}
