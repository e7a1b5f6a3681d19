"""What the scripts share: running the built program, $PROGRAM, and reading its report.

Each script works out the bills for itself. Months are counted from January of the year 0.
"""
import calendar
import functools
import json
import os
import re
import resource
import subprocess
from typing import NamedTuple


def cents(text):
    return int(re.sub("[,.]", "", text))


def count(text):
    return int(text.replace(",", ""))


def month_number(text):
    return int(text[:4]) * 12 + int(text[5:]) - 1


def month_text(month):
    return f"{month // 12}-{month % 12 + 1:02}"


@functools.cache
def days_in(month):
    return calendar.monthrange(month // 12, month % 12 + 1)[1]


def fiscal_year(month, portfolio):
    return month // 12 + (1 < portfolio["fiscal_year_starts"] <= month % 12 + 1)


def months_of(contract):
    """The months in which a listed contract runs."""
    return range(month_number(contract["Start"]), month_number(contract["End"]) + 1)


def demand_row(scenario, service, month, servers):
    """Returns a line of the demand file, which repeats these hourly values for a whole month."""
    name = month_text(month)
    return f"{scenario},{service},{name}-01,{name}-{days_in(month)},{','.join(map(str, servers))}\n"


class Report(NamedTuple):
    """`costs` has the summary's cents, by label. Each table's row has its cells, by heading."""
    costs: dict
    purchases: list
    existing: list
    renewals: list
    do_not_renew: list
    years: list
    spending: list
    payments: list


def read_report(text):
    """Finds each table by its title, and ignores any that no script needs."""
    sections = {}
    for section in text.split("\n\n"):
        title, *lines = section.splitlines()
        assert title not in sections, title
        sections[title] = [re.split(" {2,}", line.strip()) for line in lines]

    def table(title, is_optional=False):
        if is_optional and title not in sections:
            return []
        headings, *rows = sections[title]
        assert rows or (headings == ["None"] and not is_optional), title
        assert all(len(row) <= len(headings) for row in rows), title
        return [dict(zip(headings, row)) for row in rows]

    *figures, _verdict = next(rows for title, rows in sections.items() if title.startswith("Expected cost"))
    return Report(
        costs={label: cents(amount) for label, amount, *_ in figures},
        purchases=table("Purchase calendar"),
        existing=table("Existing commitments"),
        renewals=table("Renewals", is_optional=True),
        do_not_renew=table("Do not renew: these would run past retirement", is_optional=True),
        years=table("Committed payments by fiscal year"),
        spending=table("Spending by fiscal year and scenario"),
        payments=table("Committed payments by contract"),
    )


def run(portfolio, demand_rows, name="input", cpu_seconds=None):
    """Writes NAME.json and NAME.csv, and returns their report. It fails if there's no plan."""
    with open(f"{name}.json", "w") as file:
        json.dump(portfolio, file)
    with open(f"{name}.csv", "w") as file:
        file.write("scenario,service,from,to\n")
        file.writelines(demand_rows)

    command = [os.environ["PROGRAM"], f"{name}.json", f"{name}.csv"]
    with subprocess.Popen(command, stdout=subprocess.PIPE, text=True) as process:
        if cpu_seconds:
            resource.prlimit(process.pid, resource.RLIMIT_CPU, (cpu_seconds, cpu_seconds))
        text = process.stdout.read()
    in_time = f" within {cpu_seconds} seconds" if cpu_seconds else ""
    assert process.returncode == 0, f"no plan for {name}.json{in_time} (status {process.returncode})"
    return read_report(text)
