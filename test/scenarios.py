#!/usr/bin/env python3
"""Checks that the built program, $PROGRAM, is quick with budgets over thousands of scenarios.

Each run is stopped after 40 seconds of processor time. Its plan needs a gap under 0.05%, and its
spending is worked out again, exactly, in every scenario.

With seeds as its arguments, it only tries the random portfolios for those.
"""
import collections
import itertools
import random
import sys

from planner import cents, count, days_in, demand_row, month_text, months_of, run

# The fiscal years are calendar years.
YEARS = range(2027, 2032)
MONTHS = range(12 * YEARS.start, 12 * YEARS.stop)
CENTS_AN_HOUR = 20
OFFERS = [
    {"name": "short", "term_months": 12, "monthly": 105},
    {"name": "long", "term_months": 36, "monthly": 73},
]


def report_for(demand, budgets):
    """`demand` is by scenario, service and month."""
    portfolio = {
        "first_month": month_text(MONTHS[0]), "last_month": month_text(MONTHS[-1]), "fiscal_year_starts": 1,
        "caps": [], "budgets": budgets,
        "scenarios": [{"name": name, "probability": 1 / len(demand)} for name in demand],
        "services": [
            {"name": name, "hourly_rate": CENTS_AN_HOUR / 100, "offers": OFFERS} for name in demand["s1"]
        ],
    }
    rows = (
        demand_row(scenario, service, month, [level])
        for scenario, services in demand.items()
        for service, levels in services.items()
        for month, level in zip(MONTHS, levels)
    )
    return run(portfolio, rows, cpu_seconds=40)


def spending(demand, purchases):
    """Returns the cents that the listed purchases spend, by year and scenario."""
    billed, committed = collections.Counter(), collections.Counter()
    for row in purchases:
        for month in months_of(row):
            billed[month // 12] += cents(row["Monthly"])
            committed[row["Service"], month] += count(row["Servers"])

    spent = {(year, scenario): billed[year] for year in YEARS for scenario in demand}
    for scenario, services in demand.items():
        for service, levels in services.items():
            for month, level in zip(MONTHS, levels):
                hours = max(level - committed[service, month], 0) * 24 * days_in(month)
                spent[month // 12, scenario] += hours * CENTS_AN_HOUR
    return spent


def audit(demand, budgets):
    report = report_for(demand, budgets)
    assert 0 <= report.costs["Gap"] < report.costs["Unrounded optimum"] * 0.0005

    amounts = {(each["fiscal_year"], each.get("scenario")): round(each["amount"] * 100) for each in budgets}
    for (year, scenario), spent in spending(demand, report.purchases).items():
        assert spent <= amounts.get((year, scenario), amounts.get((year, None))), (year, scenario)


def yearly(amounts):
    return [{"fiscal_year": year, "amount": amount} for year, amount in zip(YEARS, amounts)]


def ramps(scenario_count):
    """Each scenario grows a little faster than the one before."""
    return {
        f"s{i}": {"a": [100 + 100 * (at // 12 + 1) * i // scenario_count for at in range(len(MONTHS))]}
        for i in range(1, scenario_count + 1)
    }


def walks(rng, scenario_count, services):
    """Each scenario starts at 100 servers, and moves by -8 to 12 a month."""
    def walk():
        steps = [rng.randint(-8, 12) for _ in MONTHS[1:]]
        return list(itertools.accumulate(steps, lambda level, step: max(level + step, 0), initial=100))

    return {f"s{i}": {service: walk() for service in services} for i in range(1, scenario_count + 1)}


def under_the_worst(demand, percent):
    spent = spending(demand, report_for(demand, []).purchases)
    return yearly(max(spent[year, name] for name in demand) * (100 - percent) // 100 / 100 for year in YEARS)


def audit_random(seed):
    """Gives every scenario its own budgets, all nearly binding, so that no few can stand for the rest.

    They leave a little to spare in the plan for one scenario. An even seed has many identical ones.
    """
    rng = random.Random(seed)
    demand = walks(rng, rng.choice([2000, 2500, 4000]), rng.choice(["a", "ab", "abc"]))
    if seed % 2 == 0:
        demand = {name: demand[f"s{rng.randint(1, 8)}"] for name in demand}
    spent = spending(demand, report_for({"s1": demand["s1"]}, []).purchases)
    spare = rng.uniform(0.005, 0.01)
    audit(demand, [
        {"fiscal_year": year, "scenario": scenario, "amount": int(amount * (1 + spare)) / 100}
        for (year, scenario), amount in spent.items()
    ])


if not sys.argv[1:]:
    audit(ramps(2000), yearly([250_000, 380_000, 420_000, 620_000, 750_000]))
    audit(ramps(5000), yearly([1_000_000] * 5))
    drifting = walks(random.Random(1), 2000, "a")
    audit(drifting, under_the_worst(drifting, percent=3))
for seed in sys.argv[1:] or [1, 2]:
    audit_random(int(seed))
