#!/usr/bin/env python3
"""Checks that the built program, $PROGRAM, finds a plan whenever one has 1% to spare in each budget.

Each portfolio has six services, three scenarios and three years. Its budgets come from a plan for
other probabilities. The new plan's spending is worked out again, exactly, from the hours.

The arguments are seeds. The usual ones have few servers, and rounding alone finds them no plan.
"""
import calendar
import collections
import json
import math
import os
import random
import re
import subprocess
import sys
from concurrent.futures import ThreadPoolExecutor
from fractions import Fraction

GROWTH = {"low": (0.4, 1), "base": (0.9, 1.3), "high": (1.2, 2.5)}
FIRST_MONTH = 2027 * 12


def month_number(text):
    return int(text[:4]) * 12 + int(text[5:]) - 1


def days_in(month):
    return calendar.monthrange(month // 12, month % 12 + 1)[1]


def cents(text):
    return int(re.sub("[,.]", "", text))


def random_service(rng, name, peak, rate):
    def price(months_of_rental):
        return round(rate * 730 * months_of_rental * rng.uniform(0.85, 1.15), 2)

    offers = [
        {"name": "monthly", "term_months": 12, "monthly": price(0.7)},
        {"name": "prepaid", "term_months": 12, "upfront": price(7.5)},
        {"name": "long", "term_months": 36, "upfront": price(8), "monthly": price(0.2)},
        {"name": "two-year", "term_months": 24, "upfront": price(13)},
        {"name": "short", "term_months": 6, "monthly": price(0.8)},
        {"name": "long monthly", "term_months": 36, "monthly": price(0.5)},
    ]
    service = {"name": name, "hourly_rate": rate, "offers": rng.sample(offers, rng.randint(1, 4))}
    if rng.random() < 0.4:
        service["commitments"] = [
            {"name": "old", "servers": 1 + int(peak / 8), "start": "2026-03", "term_months": 24,
             "monthly": price(0.6)},
        ]
    if rng.random() < 0.3:
        service["retires"] = f"{rng.randint(2028, 2029)}-{rng.randint(1, 12):02}"
    return service


def random_days(rng, peak):
    """Returns a typical day for each scenario and month."""
    level, is_flat, swing = rng.uniform(0.5, 1.2) * peak, rng.random() < 0.3, rng.choice([0, 0, 0.3])
    growths = {scenario: rng.uniform(*between) for scenario, between in GROWTH.items()}
    days = {}
    for scenario, growth in growths.items():
        for at in range(36):
            mean = level * growth ** (0.3 + at / 36) * (1 + rng.uniform(-swing, swing))
            day = [round(mean * (1 if is_flat else rng.uniform(0.5, 1.3))) for _ in range(24)]
            days[scenario, FIRST_MONTH + at] = day
    return days


def run(seed, portfolio, demand):
    """Returns each section's rows, as lists of cells, without its title or header."""
    with open(f"{seed}.json", "w") as file:
        json.dump(portfolio, file)
    with open(f"{seed}.csv", "w") as file:
        file.write("scenario,service,from,to\n")
        for service, days in demand.items():
            for (scenario, month), day in days.items():
                name = f"{month // 12}-{month % 12 + 1:02}"
                cells = [scenario, service, f"{name}-01", f"{name}-{days_in(month)}", *day]
                print(*cells, sep=",", file=file)
    command = [os.environ["PROGRAM"], f"{seed}.json", f"{seed}.csv"]
    report = subprocess.run(command, check=True, stdout=subprocess.PIPE, text=True).stdout
    sections = [section.splitlines()[2:] for section in report.split("\n\n")]
    return [[re.split(" {2,}", line.strip()) for line in lines] for lines in sections]


def scenarios(probabilities):
    return [{"name": name, "probability": p} for name, p in zip(GROWTH, probabilities)]


def limit(row, amount):
    return {"fiscal_year": int(row[0][2:]), "amount": amount / 100}


def generate(seed):
    rng = random.Random(seed)
    peak, digits = rng.choice([1.5, 2, 3, 5, 10, 30, 200, 20000]), rng.choice([0.5, 1, 3])
    services, demand = [], {}
    for name in "abcdef":
        services.append(random_service(rng, name, peak, round(0.1 * 10 ** rng.uniform(0, digits), 4)))
        demand[name] = random_days(rng, peak)
    others = [(0, 0, 1), (1, 0, 0), (0.1, 0.2, 0.7), (0.3, 0, 0.7), (0.5, 0.3, 0.2), (0, 0.4, 0.6)]
    portfolio = {
        "first_month": "2027-01",
        "last_month": "2029-12",
        "fiscal_year_starts": rng.choice([1, 4, 10]),
        "caps": [],
        "scenarios": scenarios(rng.choice(others)),
        "services": services,
    }

    _, _, _, years, spending, payments, _ = run(seed, portfolio, demand)
    if rng.random() < 0.5:
        for year in years:
            old = sum(cents(row[5]) for row in payments if (row[0], row[4]) == (year[0], "existing"))
            amount = max(old, int(cents(year[2]) * rng.uniform(0.5, 1.1)))
            portfolio["caps"].append(limit(year, amount))
        _, _, _, years, spending, _, _ = run(seed, portfolio, demand)

    # The caps may leave that plan nothing to spare, be dropped, or stay.
    fate = rng.random()
    if fate < 0.55:
        portfolio["caps"] = [limit(year, cents(year[2])) for year in years if fate < 0.3]
    portfolio["budgets"] = [
        {**limit(row, cents(row[5]) * 101 // 100 + 1), "scenario": row[2]}
        for row in spending
        if row[2] in GROWTH
    ]
    portfolio["scenarios"] = scenarios(rng.choice([(0.2, 0.5, 0.3), (0.6, 0.4, 0), (0.3, 0.6, 0.1)]))
    return portfolio, demand


def audit(seed):
    portfolio, demand = generate(seed)
    _, purchases, existing, _, spending, _, _ = run(seed, portfolio, demand)

    def year_of(month):
        return month // 12 + (1 < portfolio["fiscal_year_starts"] <= month % 12 + 1)

    billed, committed, rental = (collections.Counter() for _ in range(3))
    for start, end, service, _, servers, upfront, monthly, _ in purchases + existing:
        billed[year_of(month_number(start))] += cents(upfront)
        for month in range(month_number(start), month_number(end) + 1):
            billed[year_of(month)] += cents(monthly)
            committed[service, month] += int(servers.replace(",", ""))
    for service in portfolio["services"]:
        name, rate = service["name"], 100 * Fraction(str(service["hourly_rate"]))
        for (scenario, month), day in demand[name].items():
            if month <= month_number(service.get("retires", portfolio["last_month"])):
                daily = sum(max(servers - committed[name, month], 0) for servers in day)
                rental[year_of(month), scenario] += daily * days_in(month) * rate

    totals = {(row[0], row[2]): cents(row[5]) for row in spending}
    for budget in portfolio["budgets"]:
        year, scenario = budget["fiscal_year"], budget["scenario"]
        spent = billed[year] + rental[year, scenario]
        assert spent <= round(budget["amount"] * 100), seed
        assert totals[f"FY{year}", scenario] == math.ceil(spent), seed
    for cap in portfolio["caps"]:
        assert billed[cap["fiscal_year"]] <= round(cap["amount"] * 100), seed


with ThreadPoolExecutor(3) as pool:
    list(pool.map(audit, [int(seed) for seed in sys.argv[1:]] or [4, 18, 79]))
