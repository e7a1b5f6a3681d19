#!/usr/bin/env python3
"""Runs the built program, $PROGRAM, on large portfolios, and audits the report that it prints.

With the argument `longest`, it tries the longest period allowed instead.
"""
import calendar
import collections
import json
import os
import random
import re
import subprocess
import sys

FISCAL_YEAR_STARTS = 10
SCENARIOS = {"low": (0.2, 0.9), "base": (0.5, 1.0), "high": (0.3, 1.3)}  # probability, growth


def month_number(text):
    return int(text[:4]) * 12 + int(text[5:]) - 1


def cents(text):
    return int(re.sub("[,.]", "", text))


def generate(service_count, years, peak, top_rate):
    """Writes demand.csv, and returns a portfolio whose caps are too low to buy all that pays off."""
    rng = random.Random(1)
    services, yearly_rental = [], 0
    with open("demand.csv", "w") as demand:
        demand.write("scenario,service,from,to,servers\n")
        for number in range(service_count):
            rate = round(rng.uniform(0.1, 1) * top_rate, 4)

            def price(months_of_rental):
                return min(round(rate * 730 * months_of_rental * rng.uniform(0.9, 1.1), 2), 10**7)

            service = {
                "name": f"s{number}",
                "hourly_rate": rate,
                "offers": [
                    {"name": "monthly", "term_months": 12, "monthly": price(0.7)},
                    {"name": "prepaid", "term_months": 12, "upfront": price(7.5)},
                    {"name": "long", "term_months": 36, "upfront": price(8), "monthly": price(0.2)},
                ],
                "commitments": [
                    {"name": "old", "servers": 2, "start": "2026-03", "term_months": 36,
                     "upfront": price(1), "monthly": price(0.4)},
                ],
            }
            if number % 3 == 2:
                service["retires"] = f"{2027 + rng.randrange(years)}-{rng.randint(1, 12):02}"
            services.append(service)

            level = rng.uniform(0.2, 0.5) * peak
            yearly_rental += level * rate * 8760
            for scenario, (_, growth) in SCENARIOS.items():
                for at in range(12 * years):
                    year, month = 2027 + at // 12, at % 12 + 1
                    days = calendar.monthrange(year, month)[1]
                    mean = level * growth ** (at / (6 * years))
                    week = ",".join(str(int(mean * rng.uniform(0.6, 1.15))) for _ in range(168))
                    dates = f"{year}-{month:02}-01,{year}-{month:02}-{days}"
                    demand.write(f"{scenario},s{number},{dates},{week}\n")

    return {
        "first_month": "2027-01",
        "last_month": f"{2026 + years}-12",
        "fiscal_year_starts": FISCAL_YEAR_STARTS,
        "caps": [
            {"fiscal_year": year, "amount": min(round(yearly_rental * 0.3, 2), 10**12)}
            for year in range(2027, 2028 + years)
        ],
        "scenarios": [{"name": name, "probability": p} for name, (p, _) in SCENARIOS.items()],
        "services": services,
    }


def with_renewals(portfolio):
    """Has every commitment renew, and adds one to each service that renews every month."""
    for service in portfolio["services"]:
        monthly = round(service["hourly_rate"] * 500, 2)
        service["commitments"].append(
            {"name": "rolling", "servers": 3, "start": "2026-12", "term_months": 1, "monthly": monthly}
        )
        for commitment in service["commitments"]:
            commitment["renews"] = True
    return portfolio


def renewals_due(portfolio):
    """Returns the renewals that count, and then those that retirement stops, in the report's order.

    Each is a start, a service, a name and its servers.
    """
    due, stopped, last_start = [], [], month_number(portfolio["last_month"])
    while (last_start + 1) % 12 + 1 != FISCAL_YEAR_STARTS:
        last_start += 1
    for service in portfolio["services"]:
        retires = month_number(service.get("retires", "9999-12"))
        for given in service["commitments"]:
            term = given["term_months"]
            starts = range(month_number(given["start"]), last_start + 1, term) if given.get("renews") else []
            renewals = [(start, service["name"], given["name"], given["servers"]) for start in starts[1:]]
            due += [renewal for renewal in renewals if renewal[0] + term - 1 <= retires]
            stopped += [renewal for renewal in renewals if renewal[0] + term - 1 > retires][:1]
    return [sorted(renewals, key=lambda renewal: renewal[0]) for renewals in (due, stopped)]


def read_report(text):
    """Returns each section's rows, as lists of cells, without its title."""
    sections = [section.splitlines()[1:] for section in text.split("\n\n")]
    return [[re.split(" {2,}", line.strip()) for line in lines] for lines in sections]


def audit(portfolio):
    with open("portfolio.json", "w") as file:
        json.dump(portfolio, file)
    command = [os.environ["PROGRAM"], "portfolio.json", "demand.csv"]
    report = subprocess.run(command, check=True, stdout=subprocess.PIPE, text=True).stdout
    sections, (due, stopped) = read_report(report), renewals_due(portfolio)
    renewals = sections.pop(3) if due else []
    do_not_renew = sections.pop(3) if stopped else []
    summary, purchases, existing, years, _, payments, _ = sections
    services = {service["name"]: service for service in portfolio["services"]}
    assert len(purchases) > 1
    assert len(existing) == 1 + sum(len(service["commitments"]) for service in services.values())
    for rows, expected in ((renewals, due), (do_not_renew, stopped)):
        assert [(month_number(row[0]), row[2], row[3], int(row[4])) for row in rows[1:]] == expected

    # Bill every listed contract month by month, at the prices in the portfolio.
    billed = collections.Counter()
    for rows, kind in ((purchases, "offers"), (existing, "commitments"), (renewals, "commitments")):
        for start, end, name, offer, servers, upfront, monthly, total in rows[1:]:
            terms = next(each for each in services[name][kind] if each["name"] == offer)
            first, last = month_number(start), month_number(end)
            count = int(servers.replace(",", ""))
            assert count >= 1 and last - first + 1 == terms["term_months"]
            assert cents(upfront) == count * round(terms.get("upfront", 0) * 100)
            assert cents(monthly) == count * round(terms.get("monthly", 0) * 100)
            assert cents(total) == cents(upfront) + cents(monthly) * terms["term_months"]
            if kind == "offers":
                assert portfolio["first_month"] <= start <= portfolio["last_month"]
                assert end <= services[name].get("retires", end)
            for month in range(first, last + 1):
                year = month // 12 + (month % 12 + 1 >= FISCAL_YEAR_STARTS)
                billed[f"FY{year}"] += cents(monthly) + (cents(upfront) if month == first else 0)

    itemized = collections.Counter()
    for row in payments[1:]:
        itemized[row[0]] += cents(row[-1])
    totals = collections.Counter({row[0]: cents(row[2]) for row in years[1:]})
    assert +billed == +itemized == +totals
    for cap in portfolio["caps"]:
        assert billed[f"FY{cap['fiscal_year']}"] <= round(cap["amount"] * 100)

    costs = {row[0]: cents(row[1]) for row in summary[:-1]}
    assert costs["New contracts"] == sum(cents(row[-1]) for row in purchases[1:])
    assert costs["This plan"] == costs["New contracts"] + costs["Hourly rental"]
    assert costs["Gap"] == costs["This plan"] - costs["Unrounded optimum"]
    assert 0 <= costs["Gap"] < costs["This plan"] / 200 < costs["Saving"]


if sys.argv[1:] == ["longest"]:
    audit(generate(service_count=2, years=50, peak=1000, top_rate=2))
else:
    audit(generate(service_count=50, years=5, peak=200, top_rate=2))
    audit(with_renewals(generate(service_count=50, years=5, peak=200, top_rate=2)))
    audit(generate(service_count=3, years=3, peak=1_000_000, top_rate=10_000))
