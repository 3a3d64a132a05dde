#!/usr/bin/env python3
"""Simulates ten years of an economy, and checks that the built program finds the truth in its notices.

The simulation knows the real hires, departures, recalls and reorganizations. Its notices are shuffled,
some are wrong until a later revision, and some employers give up their number without filing stops.
A second round adds sales of divisions, which only the business register knows of.
To try another size, pass the number of firms.
"""
import collections
import csv
import datetime
import itertools
import os
import random
import subprocess
import sys
import time

FIRMS = int(sys.argv[1]) if len(sys.argv) > 1 else 1000
MONTHS = [(year, month) for year in range(2015, 2025) for month in range(1, 13)]

rng = random.Random(1)
ids = itertools.count()
rows = []
truth = collections.defaultdict(collections.Counter)  # by employer, or None for all, year and month
reorganizations = set()
job_changers = set()


def new_id(prefix):
    return f"{prefix}{next(ids):09}"


def file(kind, worker, employer, day):
    notice = new_id("n")
    if rng.random() < 0.03:
        rows.append(f"{notice},0,{kind},{worker},typo,2001-01-01\n")
    rows.append(f"{notice},1,{kind},{worker},{employer},{day}\n")
    if rng.random() < 0.01:
        mistake = new_id("n")
        rows.append(f"{mistake},0,stop,{worker},{employer},{day}\n")
        rows.append(f"{mistake},1,cancel,,,\n")


class Firm:
    def __init__(self):
        self.number = new_id("e")
        self.staff = []
        self.seasonal = []

    def count(self, figure, day, amount=1):
        for employer in None, self.number:
            truth[employer, day.year, day.month][figure] += amount

    def hire(self, worker, day):
        file("start", worker, self.number, day)
        self.count("hires", day)

    def dismiss(self, worker, day):
        file("stop", worker, self.number, day)
        self.count("departures", day)

    def hand_over(self, workers, target, day, kind, files_stops):
        for worker in workers:
            if files_stops:
                file("stop", worker, self.number, day - datetime.timedelta(rng.randint(1, 4)))
            file("start", worker, target.number, day)
        target.staff += workers
        self.count("transfers", day, -len(workers))
        target.count("transfers", day, len(workers))
        reorganizations.add((str(day), self.number, target.number, kind, str(len(workers))))


def reorganize(firms, day):
    """Reorganizes a few firms in the winter, when their seasonal workers are away."""
    chosen = rng.sample(firms, len(firms) // 50 * 2)
    for firm, other in zip(chosen[::2], chosen[1::2]):
        kind = rng.choice(["renaming", "merger", "spin_off"])
        if kind == "spin_off":
            if len(firm.staff) >= 40:
                part, firm.staff = firm.staff[:20], firm.staff[20:]
                firms.append(Firm())
                firm.hand_over(part, firms[-1], day, kind, files_stops=True)
            continue
        if kind == "renaming":
            other = Firm()
            firms.append(other)
        firm.hand_over(firm.staff, other, day, kind, files_stops=rng.random() < 0.5)
        other.seasonal += firm.seasonal
        firms.remove(firm)


def turn_over(firms, day):
    """Replaces a few people at each firm. Some of those go straight to an unrelated one."""
    vacancies, leavers = [], []
    for firm in firms:
        for _ in range(len(firm.staff) // 50 + (rng.random() < 0.3)):
            worker = firm.staff.pop(rng.randrange(len(firm.staff)))
            firm.dismiss(worker, day)
            leavers.append((worker, firm))
            vacancies.append(firm)

    # Nobody changes jobs twice, or they might return to an employer and be a recall.
    rng.shuffle(leavers)
    for firm, (worker, source) in zip(vacancies, leavers):
        if worker in job_changers or source is firm or rng.random() < 0.5:
            worker = new_id("w")
        else:
            job_changers.add(worker)
        firm.staff.append(worker)
        firm.hire(worker, day + datetime.timedelta(1))


def simulate():
    firms = [Firm() for _ in range(FIRMS)]
    for firm in firms:
        firm.staff = [new_id("w") for _ in range(rng.choice([20, 30, 50, 300]))]
        firm.seasonal = [new_id("w") for _ in range(rng.choice([0, 0, 0, 25]))]
        for worker in firm.staff:
            firm.hire(worker, datetime.date(2015, 1, 1))

    for year, month in MONTHS:
        if month == 2:
            reorganize(firms, datetime.date(year, month, 1))
        turn_over(firms, datetime.date(year, month, 10))
        for firm in firms:
            for worker in firm.seasonal if month in (5, 9) else []:
                if month == 9:
                    firm.dismiss(worker, datetime.date(year, month, 30))
                else:
                    firm.hire(worker, datetime.date(year, month, rng.randint(1, 9)))
                    firm.count("recalls", datetime.date(year, month, 1), year > 2015)


def sell_divisions():
    """Each sale is between two new going firms, and its stop notices are up to 100 days early or late."""
    day = datetime.date(2020, 6, 1)
    sales = set()
    for _ in range(FIRMS):
        seller, buyer = Firm(), Firm()
        for firm in seller, buyer:
            firm.staff = [new_id("w") for _ in range(20)]
            for worker in firm.staff:
                firm.hire(worker, datetime.date(2015, 1, 1))
        for worker in seller.staff[:8]:
            file("stop", worker, seller.number, day + datetime.timedelta(rng.randint(-100, 100)))
            file("start", worker, buyer.number, day)
        sales.add((str(day), seller.number, buyer.number, "spin_off", "8"))
    return sales


def write_notices():
    rng.shuffle(rows)
    with open("notices.csv", "w") as out:
        out.write("notice,revision,kind,worker,employer,date\n")
        out.writelines(rows)


def run(command, options):
    began = time.monotonic()
    with open(f"{command}.csv", "w") as out:
        subprocess.run([os.environ["PROGRAM"], command, "notices.csv", *options], stdout=out, check=True)
    print(f"{' '.join([command, *options])}: {len(rows):,} rows in {time.monotonic() - began:.1f} s")
    with open(f"{command}.csv") as table:
        yield from csv.DictReader(table)


def true_months(employer):
    jobs = 0
    for year, month in MONTHS:
        real = truth[employer, year, month]
        closing = jobs + real["hires"] - real["departures"] + real["transfers"]
        yield [f"{year}-{month:02}", jobs, real["hires"], real["departures"], closing, real["recalls"]]
        jobs = closing


def check_months(expected_rows, options):
    for expected, row in zip(expected_rows, run("months", options), strict=True):
        assert list(row.values()) == [str(cell) for cell in expected], (row, expected)


def check_buyer():
    """The last buyer in a merger has no table for the merger's month, and a true one after it."""
    buyer = max(group for group in reorganizations if group[3] == "merger")[2]
    moved = [at for at, month in enumerate(MONTHS) if truth[(buyer, *month)]["transfers"]]
    months = list(true_months(buyer))
    command = [os.environ["PROGRAM"], "months", "notices.csv", "--employer", buyer]
    refused = subprocess.run(command, capture_output=True, text=True)
    assert (refused.returncode, refused.stdout) == (2, ""), refused
    assert f"{months[moved[0]][0]} wouldn't add up" in refused.stderr, refused
    later = months[moved[-1] + 1:]
    check_months(later, ["--employer", buyer, "--from", later[0][0]])


def check(groups, options):
    months = list(true_months(None))
    check_months(months, options)
    jobs = months[-1][4]

    found = {(row["date"], row["from"], row["to"], row["kind"], row["workers"]) for row in run("groups", options)}
    assert found == groups, found ^ groups
    assert sum(row["ended"] == "open" for row in run("histories", options)) == jobs
    assert not list(run("ignored", options))


simulate()
write_notices()
check(reorganizations, [])
check_buyer()

# The register confirms the reorganizations too, and says that their employers were unrelated before.
sales = sell_divisions()
write_notices()
with open("register.csv", "w") as out:
    out.write("from,to,kind,first,last\n")
    for day, source, target, kind, _ in sorted(reorganizations):
        out.write(f"{source},{target},{kind},{day},{day}\n")
        out.write(f"{source},{target},unrelated,2000-01-01,{day[:4]}-01-31\n")
    for _, source, target, kind, _ in sorted(sales):
        out.write(f"{source},{target},{kind},2020-02-01,2020-09-30\n")

options = ["--register", "register.csv"]
check(reorganizations | sales, options)
outcomes = collections.Counter(row["outcome"] for row in run("matches", options))
assert outcomes == {"linked": len(reorganizations | sales), "kept_apart": len(reorganizations)}, outcomes
