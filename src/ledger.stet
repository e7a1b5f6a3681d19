// The payments that a set of contracts commits the department to. Every plan is printed from a
// Ledger, and a Ledger that breaks a cap can't be made.
import ./contracts { Contract, billed_between, paid_only_while_running }
import ./money { LimitAmount, Cents }
import ./months { FiscalCalendar }

// `caps` is keyed by fiscal year. A year that isn't in it has no cap.
pub data FiscalRules { calendar: FiscalCalendar, caps: Map<Int, LimitAmount> }

// Only a new contract is the planner's choice. The others follow from the portfolio.
pub type Status = existing | renewal | new

pub data Entry { service: Text, contract: Contract, status: Status }

pub type Ledger { pub readonly fiscal: FiscalRules, pub readonly entries: List<Entry> }
  claim is_within_caps(@fiscal, @entries)

pub data OverCap { year: Int, due: Cents, cap: Cents }

pub spec fn billed_in(calendar: FiscalCalendar, entries: [Entry], year: Int) -> Int {
  first = months.year_start(calendar, year)
  entries.sum(entry => billed_between(entry.contract, first, first + 12))
}

pub spec fn is_within_caps(fiscal: FiscalRules, entries: [Entry]) -> Bool {
  every year, cap in fiscal.caps { billed_in(fiscal.calendar, entries, year) <= cap.units }
}

pub fn total_due(calendar: FiscalCalendar, entries: [Entry], year: Int) -> Cents {
  claim result == billed_in(calendar, entries, year)

  var total: Cents = 0
  for entry in entries { total += entry.contract.due_in(calendar, year) }

  total
}

pub fn Ledger.new(take fiscal: FiscalRules, take entries: List<Entry>) -> Ledger {
  claim succeeds == is_within_caps(old fiscal, old entries)
  claim if succeeds {
    identical(result.fiscal, old fiscal) and result.entries == old entries
  }

  for year, cap in fiscal.caps {
    due = total_due(fiscal.calendar, entries, year)
    if due > cap.units { fail OverCap { year, due, cap: cap.units } }
  }

  Ledger { fiscal, entries }
}

pub fn Ledger.due_in(self, year: Int) -> Cents {
  claim result == billed_in(@fiscal.calendar, @entries, year)
  claim if @fiscal.caps.get(year) is some(cap) { result <= cap.units }

  total_due(@fiscal.calendar, @entries, year)
}

// What a year's cap leaves to spend, or none if it has no cap.
pub fn Ledger.room_in(self, year: Int) -> Cents? {
  claim (result is none) == not @fiscal.caps.has(year)
  claim if result is some(room) {
    room >= 0 and room == @fiscal.caps[year].units - billed_in(@fiscal.calendar, @entries, year)
  }

  cap = try @fiscal.caps.get(year)
  cap.units - @due_in(year)
}

// The fiscal years that have a cap or a running contract, in order.
pub fn Ledger.years(self) -> List<Int> {
  // No payment or cap is left out, and no year is given twice.
  claim has_paying_years(@fiscal.calendar, @entries, result)
  claim every year, _ in @fiscal.caps { result.has(year) }
  claim every at in 1..result.size { result[at - 1] < result[at] }

  calendar = @fiscal.calendar
  var years = Set.of(@fiscal.caps.keys())
  for at, entry in @entries {
    invariant has_paying_years(calendar, @entries[..at], years.keys())
    invariant every year, _ in @fiscal.caps { years.has(year) }

    first = calendar.year_of(entry.contract.start)
    last = calendar.year_of(entry.contract.last_month())
    spec before = years
    for year in first..last + 1 {
      invariant every other: Int {
        if before.has(other) or first <= other < year { years.has(other) }
      }

      years.add(year)
    }

    proof paid_only_while_running(calendar, entry.contract)
  }

  years.keys().sorted()
}

spec fn has_paying_years(calendar: FiscalCalendar, entries: [Entry], years: [Int]) -> Bool {
  every year: Int {
    if billed_in(calendar, entries, year) != 0 { years.has(year) }
  }
}
