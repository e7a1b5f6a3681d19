// The table of idle capacity: how much of each month's committed servers a plan is expected to use.
import ./hours { ExpectedHours, WholeHours, certain }
import ./market { Market, Mix }
import ./money { Cost }
import ./months { Month }
import ./portfolio { Portfolio }

// One service's month. `available`, `idle` and `rented` are in server-hours.
pub data Usage {
  service: Text,
  month: Month,
  committed: Int,
  available: ExpectedHours,
  idle: ExpectedHours,
  rented: ExpectedHours,
  rental: Cost,
}

// The rows are by service, and then by month. `mixes` has one mix for each market.
pub fn rows(portfolio: Portfolio, markets: [Market], mixes: [Mix]) -> List<Usage> {
  var all = List<Usage>()
  for at, market in markets { all.append(usage_of(portfolio, market, mixes[at])) }
  all
}

fn usage_of(portfolio: Portfolio, market: Market, mix: Mix) -> List<Usage> {
  var usage = List<Usage>()
  for at, committed in market.capacity(mix) {
    curve = market.forecast[at]
    usage.push(Usage {
      ..idle_month(market.service.name, portfolio.first_month + at, committed),
      idle: curve.idle(committed),
      rented: curve.rented(committed),
      rental: market.rental(at, committed),
    })
  }

  // An existing commitment can outlive its service, and then does nothing.
  for month in portfolio.first_month + market.forecast.size..=portfolio.last_month {
    committed = market.service.committed_in(month)
    if committed > 0 {
      usage.push(idle_month(market.service.name, month, committed))
    }
  }

  usage
}

fn idle_month(service: Str, month: Month, committed: Int) -> Usage {
  available = certain(WholeHours(24 * months.in_calendar(month).last_day().day) * committed)
  Usage { service, month, committed, available, idle: available, rented: 0, rental: 0 }
}
