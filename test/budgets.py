#!/usr/bin/env python3
"""Checks that the built program, $PROGRAM, finds a plan whenever one has 1% to spare in each budget.

Each portfolio has six services, three scenarios and three years. Its budgets come from a plan for
other probabilities. The new plan's spending is worked out again, exactly, from the hours.

The arguments are seeds. The usual ones have few servers, and rounding alone finds them no plan.
"""
import collections
import math
import random
import sys
from concurrent.futures import ThreadPoolExecutor
from fractions import Fraction

from planner import cents, count, days_in, demand_row, fiscal_year, month_number, months_of, run

GROWTH = {"low": (0.4, 1), "base": (0.9, 1.3), "high": (1.2, 2.5)}
FIRST_MONTH = 2027 * 12


def random_service(rng, name, peak, rate):
    def price(months_of_rental):
        return round(rate * 730 * months_of_rental * rng.uniform(0.85, 1.15), 2)

    offers = [
        {"name": "monthly", "term_months": 12, "monthly": price(0.7)},
        {"name": "prepaid", "term_months": 12, "upfront": price(7.5)},
        {"name": "long", "term_months": 36, "upfront": price(8), "monthly": price(0.2)},
        {"name": "two-year", "term_months": 24, "upfront": price(13)},
        {"name": "short", "term_months": 6, "monthly": price(0.8)},
        {"name": "long monthly", "term_months": 36, "monthly": price(0.5)},
    ]
    service = {"name": name, "hourly_rate": rate, "offers": rng.sample(offers, rng.randint(1, 4))}
    if rng.random() < 0.4:
        service["commitments"] = [
            {"name": "old", "servers": 1 + int(peak / 8), "start": "2026-03", "term_months": 24,
             "monthly": price(0.6)},
        ]
    if rng.random() < 0.3:
        service["retires"] = f"{rng.randint(2028, 2029)}-{rng.randint(1, 12):02}"
    return service


def random_days(rng, peak):
    """Returns a typical day for each scenario and month."""
    level, is_flat, swing = rng.uniform(0.5, 1.2) * peak, rng.random() < 0.3, rng.choice([0, 0, 0.3])
    growths = {scenario: rng.uniform(*between) for scenario, between in GROWTH.items()}
    days = {}
    for scenario, growth in growths.items():
        for at in range(36):
            mean = level * growth ** (0.3 + at / 36) * (1 + rng.uniform(-swing, swing))
            day = [round(mean * (1 if is_flat else rng.uniform(0.5, 1.3))) for _ in range(24)]
            days[scenario, FIRST_MONTH + at] = day
    return days


def report_for(seed, portfolio, demand):
    rows = [
        demand_row(scenario, service, month, day)
        for service, days in demand.items()
        for (scenario, month), day in days.items()
    ]
    return run(portfolio, rows, name=seed)


def scenarios(probabilities):
    return [{"name": name, "probability": p} for name, p in zip(GROWTH, probabilities)]


def limit(row, amount):
    return {"fiscal_year": int(row["Year"][2:]), "amount": amount / 100}


def generate(seed):
    rng = random.Random(seed)
    peak, digits = rng.choice([1.5, 2, 3, 5, 10, 30, 200, 20000]), rng.choice([0.5, 1, 3])
    services, demand = [], {}
    for name in "abcdef":
        services.append(random_service(rng, name, peak, round(0.1 * 10 ** rng.uniform(0, digits), 4)))
        demand[name] = random_days(rng, peak)
    others = [(0, 0, 1), (1, 0, 0), (0.1, 0.2, 0.7), (0.3, 0, 0.7), (0.5, 0.3, 0.2), (0, 0.4, 0.6)]
    portfolio = {
        "first_month": "2027-01",
        "last_month": "2029-12",
        "fiscal_year_starts": rng.choice([1, 4, 10]),
        "caps": [],
        "scenarios": scenarios(rng.choice(others)),
        "services": services,
    }

    report = report_for(seed, portfolio, demand)
    if rng.random() < 0.5:
        existing = [row for row in report.payments if row["Status"] == "existing"]
        for year in report.years:
            old = sum(cents(row["Payments"]) for row in existing if row["Year"] == year["Year"])
            amount = max(old, int(cents(year["Committed"]) * rng.uniform(0.5, 1.1)))
            portfolio["caps"].append(limit(year, amount))
        report = report_for(seed, portfolio, demand)

    # The caps may leave that plan nothing to spare, be dropped, or stay.
    fate = rng.random()
    if fate < 0.55:
        portfolio["caps"] = [limit(year, cents(year["Committed"])) for year in report.years if fate < 0.3]
    portfolio["budgets"] = [
        {**limit(row, cents(row["Total"]) * 101 // 100 + 1), "scenario": row["Scenario"]}
        for row in report.spending
        if row["Scenario"] in GROWTH
    ]
    portfolio["scenarios"] = scenarios(rng.choice([(0.2, 0.5, 0.3), (0.6, 0.4, 0), (0.3, 0.6, 0.1)]))
    return portfolio, demand


def audit(seed):
    portfolio, demand = generate(seed)
    report = report_for(seed, portfolio, demand)

    billed, committed, rental = (collections.Counter() for _ in range(3))
    for row in report.purchases + report.existing:
        billed[fiscal_year(month_number(row["Start"]), portfolio)] += cents(row["Upfront"])
        for month in months_of(row):
            billed[fiscal_year(month, portfolio)] += cents(row["Monthly"])
            committed[row["Service"], month] += count(row["Servers"])
    for service in portfolio["services"]:
        name, rate = service["name"], 100 * Fraction(str(service["hourly_rate"]))
        for (scenario, month), day in demand[name].items():
            if month <= month_number(service.get("retires", portfolio["last_month"])):
                daily = sum(max(servers - committed[name, month], 0) for servers in day)
                rental[fiscal_year(month, portfolio), scenario] += daily * days_in(month) * rate

    totals = {(row["Year"], row["Scenario"]): cents(row["Total"]) for row in report.spending}
    for budget in portfolio["budgets"]:
        year, scenario = budget["fiscal_year"], budget["scenario"]
        spent = billed[year] + rental[year, scenario]
        assert spent <= round(budget["amount"] * 100), seed
        assert totals[f"FY{year}", scenario] == math.ceil(spent), seed
    for cap in portfolio["caps"]:
        assert billed[cap["fiscal_year"]] <= round(cap["amount"] * 100), seed


with ThreadPoolExecutor(3) as pool:
    list(pool.map(audit, [int(seed) for seed in sys.argv[1:]] or [4, 18, 79]))
