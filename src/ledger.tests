import ./contracts { Offer }

// Three servers from July 2027 pay 390.93 in the fiscal year 2027, and 272.70 in 2028.
fn ledger_capped_at(year: Int, cap: LimitAmount) -> Ledger {
  offer = Offer { name: "1-year", term_months: 12, upfront: 100.01, monthly: 10.10 }
  contract = Contract { offer, start: 2027 * 12 + 6, servers: 3 }
  fiscal = FiscalRules {
    calendar: FiscalCalendar { start_month: 10 },
    caps: Map.of_pairs([(year, cap)]),
  }

  Ledger.new(fiscal, [Entry { service: "portal", contract, status: :new }])
}

test "a cap may be met, but not exceeded by a cent" {
  expect ledger_capped_at(2028, 272.70).room_in(2028) == 0
  expect ledger_capped_at(2028, 272.69) fails OverCap { year: 2028, due: 27_270, cap: 27_269 }
}

test "a year with no cap is unlimited" {
  ledger = ledger_capped_at(2025, 0)
  expect ledger.room_in(2027) is none
  expect ledger.years() == [2025, 2027, 2028]
}

test "the years add up to the contracts" (calendar: FiscalCalendar, entries: List<Entry>) {
  ledger = Ledger.new(FiscalRules { calendar, caps: Map() }, entries)
  expect ledger.years().sum(year => ledger.due_in(year))
    == entries.sum(entry => entry.contract.total())
}
