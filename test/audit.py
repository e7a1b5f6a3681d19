#!/usr/bin/env python3
"""Runs the built program, $PROGRAM, on large portfolios, and audits the report that it prints.

With the argument `longest`, it tries the longest period allowed instead.
"""
import collections
import random
import sys

from planner import cents, count, demand_row, fiscal_year, month_number, months_of, run

FISCAL_YEAR_STARTS = 10
SCENARIOS = {"low": (0.2, 0.9), "base": (0.5, 1.0), "high": (0.3, 1.3)}  # probability, growth


def generate(service_count, years, peak, top_rate):
    """Returns a portfolio whose caps are too low to buy all that pays off, and its demand rows."""
    rng = random.Random(1)
    services, demand, yearly_rental = [], [], 0
    for number in range(service_count):
        rate = round(rng.uniform(0.1, 1) * top_rate, 4)

        def price(months_of_rental):
            return min(round(rate * 730 * months_of_rental * rng.uniform(0.9, 1.1), 2), 10**7)

        service = {
            "name": f"s{number}",
            "hourly_rate": rate,
            "offers": [
                {"name": "monthly", "term_months": 12, "monthly": price(0.7)},
                {"name": "prepaid", "term_months": 12, "upfront": price(7.5)},
                {"name": "long", "term_months": 36, "upfront": price(8), "monthly": price(0.2)},
            ],
            "commitments": [
                {"name": "old", "servers": 2, "start": "2026-03", "term_months": 36,
                 "upfront": price(1), "monthly": price(0.4)},
            ],
        }
        if number % 3 == 2:
            service["retires"] = f"{2027 + rng.randrange(years)}-{rng.randint(1, 12):02}"
        services.append(service)

        level = rng.uniform(0.2, 0.5) * peak
        yearly_rental += level * rate * 8760
        for scenario, (_, growth) in SCENARIOS.items():
            for at in range(12 * years):
                mean = level * growth ** (at / (6 * years))
                week = [int(mean * rng.uniform(0.6, 1.15)) for _ in range(168)]
                demand.append(demand_row(scenario, f"s{number}", 2027 * 12 + at, week))

    portfolio = {
        "first_month": "2027-01",
        "last_month": f"{2026 + years}-12",
        "fiscal_year_starts": FISCAL_YEAR_STARTS,
        "caps": [
            {"fiscal_year": year, "amount": min(round(yearly_rental * 0.3, 2), 10**12)}
            for year in range(2027, 2028 + years)
        ],
        "scenarios": [{"name": name, "probability": p} for name, (p, _) in SCENARIOS.items()],
        "services": services,
    }
    return portfolio, demand


def with_renewals(portfolio):
    """Has every commitment renew, and adds one to each service that renews every month."""
    for service in portfolio["services"]:
        monthly = round(service["hourly_rate"] * 500, 2)
        service["commitments"].append(
            {"name": "rolling", "servers": 3, "start": "2026-12", "term_months": 1, "monthly": monthly}
        )
        for commitment in service["commitments"]:
            commitment["renews"] = True
    return portfolio


def renewals_due(portfolio):
    """Returns the renewals that count, and then those that retirement stops, in the report's order.

    Each is a start, a service, a name and its servers.
    """
    due, stopped, last_start = [], [], month_number(portfolio["last_month"])
    while (last_start + 1) % 12 + 1 != FISCAL_YEAR_STARTS:
        last_start += 1
    for service in portfolio["services"]:
        retires = month_number(service.get("retires", "9999-12"))
        for given in service["commitments"]:
            term = given["term_months"]
            starts = range(month_number(given["start"]), last_start + 1, term) if given.get("renews") else []
            renewals = [(start, service["name"], given["name"], given["servers"]) for start in starts[1:]]
            due += [renewal for renewal in renewals if renewal[0] + term - 1 <= retires]
            stopped += [renewal for renewal in renewals if renewal[0] + term - 1 > retires][:1]
    return [sorted(renewals, key=lambda renewal: renewal[0]) for renewals in (due, stopped)]


def audit(portfolio, demand):
    report = run(portfolio, demand)
    services = {service["name"]: service for service in portfolio["services"]}
    assert report.purchases
    assert len(report.existing) == sum(len(service["commitments"]) for service in services.values())
    for rows, expected in zip((report.renewals, report.do_not_renew), renewals_due(portfolio)):
        assert expected == [
            (month_number(row["Start"]), row["Service"], row["Contract"], count(row["Servers"])) for row in rows
        ]

    # Bill every listed contract month by month, at the prices in the portfolio.
    billed = collections.Counter()
    for rows, kind in ((report.purchases, "offers"), (report.existing + report.renewals, "commitments")):
        for row in rows:
            service, months, servers = services[row["Service"]], months_of(row), count(row["Servers"])
            terms = next(each for each in service[kind] if each["name"] == row["Contract"])
            upfront, monthly = cents(row["Upfront"]), cents(row["Monthly"])
            assert servers >= 1 and len(months) == terms["term_months"]
            assert upfront == servers * round(terms.get("upfront", 0) * 100)
            assert monthly == servers * round(terms.get("monthly", 0) * 100)
            assert cents(row["Total"]) == upfront + monthly * terms["term_months"]
            if kind == "offers":
                assert portfolio["first_month"] <= row["Start"] <= portfolio["last_month"]
                assert row["End"] <= service.get("retires", row["End"])
            for month in months:
                billed[f"FY{fiscal_year(month, portfolio)}"] += monthly + (upfront if month == months[0] else 0)

    itemized = collections.Counter()
    for row in report.payments:
        itemized[row["Year"]] += cents(row["Payments"])
    totals = collections.Counter({row["Year"]: cents(row["Committed"]) for row in report.years})
    assert +billed == +itemized == +totals
    for cap in portfolio["caps"]:
        assert billed[f"FY{cap['fiscal_year']}"] <= round(cap["amount"] * 100)

    costs = report.costs
    assert costs["New contracts"] == sum(cents(row["Total"]) for row in report.purchases)
    assert costs["This plan"] == costs["New contracts"] + costs["Hourly rental"]
    assert costs["Gap"] == costs["This plan"] - costs["Unrounded optimum"]
    assert 0 <= costs["Gap"] < costs["This plan"] / 200 < costs["Saving"]


if sys.argv[1:] == ["longest"]:
    audit(*generate(service_count=2, years=50, peak=1000, top_rate=2))
else:
    fifty_services, their_demand = generate(service_count=50, years=5, peak=200, top_rate=2)
    audit(fifty_services, their_demand)
    audit(with_renewals(fifty_services), their_demand)
    audit(*generate(service_count=3, years=3, peak=1_000_000, top_rate=10_000))
