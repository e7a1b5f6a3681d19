#!/usr/bin/env python3
"""Checks that the built program, $PROGRAM, is quick with budgets over thousands of scenarios.

Each run is stopped after 40 seconds of processor time. Its plan needs a gap under 0.05%, and its
spending is worked out again, exactly, in every scenario.

With seeds as its arguments, it only tries the random portfolios for those.
"""
import calendar
import collections
import itertools
import json
import os
import random
import re
import resource
import subprocess
import sys

YEARS = range(2027, 2032)
MONTHS = [(year, month) for year in YEARS for month in range(1, 13)]
DAYS = [calendar.monthrange(*month)[1] for month in MONTHS]
CENTS_AN_HOUR = 20
OFFERS = [
    {"name": "short", "term_months": 12, "monthly": 105},
    {"name": "long", "term_months": 36, "monthly": 73},
]


def cents(text):
    return int(re.sub("[,.]", "", text))


def month_text(at):
    return "{}-{:02}".format(*MONTHS[at])


def month_position(text):
    return 12 * (int(text[:4]) - YEARS[0]) + int(text[5:]) - 1


def run(demand, budgets):
    """Returns each section's rows, as lists of cells. `demand` is by scenario, service and month."""
    with open("portfolio.json", "w") as file:
        json.dump({
            "first_month": month_text(0), "last_month": month_text(-1), "fiscal_year_starts": 1,
            "caps": [], "budgets": budgets,
            "scenarios": [{"name": name, "probability": 1 / len(demand)} for name in demand],
            "services": [
                {"name": name, "hourly_rate": CENTS_AN_HOUR / 100, "offers": OFFERS} for name in demand["s1"]
            ],
        }, file)
    with open("demand.csv", "w") as file:
        file.write("scenario,service,from,to\n")
        dates = [f"{month_text(at)}-01,{month_text(at)}-{days}" for at, days in enumerate(DAYS)]
        for scenario, services in demand.items():
            for service, levels in services.items():
                file.writelines(f"{scenario},{service},{days},{level}\n" for days, level in zip(dates, levels))

    command = [os.environ["PROGRAM"], "portfolio.json", "demand.csv"]
    with subprocess.Popen(command, stdout=subprocess.PIPE, text=True) as process:
        resource.prlimit(process.pid, resource.RLIMIT_CPU, (40, 40))
        report = process.stdout.read()
    assert process.returncode == 0, f"no plan within 40 seconds (status {process.returncode})"
    sections = [section.splitlines()[1:] for section in report.split("\n\n")]
    return [[re.split(" {2,}", line.strip()) for line in lines] for lines in sections]


def spending(demand, purchases):
    """Returns the cents that the listed purchases spend, by year and scenario."""
    billed, committed = collections.Counter(), collections.Counter()
    for start, end, service, _, servers, _, monthly, _ in purchases[1:]:
        for at in range(month_position(start), month_position(end) + 1):
            billed[YEARS[0] + at // 12] += cents(monthly)
            committed[service, at] += int(servers)

    spent = {(year, scenario): billed[year] for year in YEARS for scenario in demand}
    for scenario, services in demand.items():
        for service, levels in services.items():
            for at, level in enumerate(levels):
                hours = max(level - committed[service, at], 0) * 24 * DAYS[at]
                spent[MONTHS[at][0], scenario] += hours * CENTS_AN_HOUR
    return spent


def audit(demand, budgets):
    summary, purchases, *_ = run(demand, budgets)
    costs = {row[0]: cents(row[1]) for row in summary[:-1]}
    assert 0 <= costs["Gap"] < costs["Unrounded optimum"] * 0.0005

    amounts = {(each["fiscal_year"], each.get("scenario")): round(each["amount"] * 100) for each in budgets}
    for (year, scenario), spent in spending(demand, purchases).items():
        assert spent <= amounts.get((year, scenario), amounts.get((year, None))), (year, scenario)


def yearly(amounts):
    return [{"fiscal_year": year, "amount": amount} for year, amount in zip(YEARS, amounts)]


def ramps(count):
    """Each scenario grows a little faster than the one before."""
    return {
        f"s{i}": {"a": [100 + 100 * (at // 12 + 1) * i // count for at in range(len(MONTHS))]}
        for i in range(1, count + 1)
    }


def walks(rng, count, services):
    """Each scenario starts at 100 servers, and moves by -8 to 12 a month."""
    def walk():
        steps = [rng.randint(-8, 12) for _ in MONTHS[1:]]
        return list(itertools.accumulate(steps, lambda level, step: max(level + step, 0), initial=100))

    return {f"s{i}": {service: walk() for service in services} for i in range(1, count + 1)}


def under_the_worst(demand, percent):
    spent = spending(demand, run(demand, [])[1])
    return yearly(max(spent[year, name] for name in demand) * (100 - percent) // 100 / 100 for year in YEARS)


def audit_random(seed):
    """Gives every scenario its own budgets, all nearly binding, so that no few can stand for the rest.

    They leave a little to spare in the plan for one scenario. An even seed has many identical ones.
    """
    rng = random.Random(seed)
    demand = walks(rng, rng.choice([2000, 2500, 4000]), rng.choice(["a", "ab", "abc"]))
    if seed % 2 == 0:
        demand = {name: demand[f"s{rng.randint(1, 8)}"] for name in demand}
    spent = spending(demand, run({"s1": demand["s1"]}, [])[1])
    spare = rng.uniform(0.005, 0.01)
    audit(demand, [
        {"fiscal_year": year, "scenario": scenario, "amount": int(amount * (1 + spare)) / 100}
        for (year, scenario), amount in spent.items()
    ])


if not sys.argv[1:]:
    audit(ramps(2000), yearly([250_000, 380_000, 420_000, 620_000, 750_000]))
    audit(ramps(5000), yearly([1_000_000] * 5))
    drifting = walks(random.Random(1), 2000, "a")
    audit(drifting, under_the_worst(drifting, percent=3))
for seed in sys.argv[1:] or [1, 2]:
    audit_random(int(seed))
