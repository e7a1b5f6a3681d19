// Months and fiscal years as plain numbers, so that contracts can do arithmetic on them.
import time

// The longest contract term and the longest planning period.
pub const max_months = 600

// Months since January of the year 0, up to the end of the year 9999.
pub type Month = Int where 0 <= it < 120_000
pub type MonthCount = Int where 1 <= it <= max_months

// A renewal may start up to eleven months after the last Month, in the same fiscal year.
pub type StartMonth = Int where 0 <= it < 120_011

pub fn of(month: time.YearMonth) -> Month { month.year * 12 + month.month - 1 }

pub fn in_calendar(month: Month) -> time.YearMonth {
  claim of(result) == month

  time.YearMonth { year: month / 12, month: month % 12 + 1 }
}

// Formats a month as 2027-03. It takes any Int, since a contract may end after the last Month.
pub fn text(month: Int) -> Text {
  "{month.floor_div(12).zero_pad(4)}-{(month.floor_mod(12) + 1).zero_pad(2)}"
}

// A fiscal year is named for the calendar year in which it ends.
pub data FiscalCalendar { start_month: time.Month }

pub spec fn year_start(calendar: FiscalCalendar, year: Int) -> Int {
  if calendar.start_month == 1 { year * 12 } else { (year - 1) * 12 + calendar.start_month - 1 }
}

pub fn FiscalCalendar.first_month(self, year: Int) -> Int {
  claim result == year_start(self, year)

  // The year's last month is in the calendar year that names it.
  claim (result + 11).floor_div(12) == year
  claim result.floor_mod(12) + 1 == @start_month

  year * 12 - (13 - @start_month) % 12
}

pub fn FiscalCalendar.year_of(self, month: Int) -> Int {
  claim year_start(self, result) <= month < year_start(self, result + 1)

  (month + (13 - @start_month) % 12).floor_div(12)
}

// The last month of the fiscal year that holds this one.
pub fn FiscalCalendar.year_end(self, month: Month) -> StartMonth {
  claim month <= result < month + 12
  claim (result + 1) % 12 + 1 == @start_month

  @first_month(@year_of(month)) + 11
}

expect text(of(time.YearMonth { year: 2027, month: 3 })) == "2027-03"
expect text(FiscalCalendar { start_month: 10 }.first_month(2027)) == "2026-10"
expect text(FiscalCalendar { start_month: 1 }.first_month(2027)) == "2027-01"
expect FiscalCalendar { start_month: 4 }.year_of(2027 * 12 + 2) == 2027
expect FiscalCalendar { start_month: 4 }.year_of(2027 * 12 + 3) == 2028
