#!/usr/bin/env python3
"""Checks that the built program judges the groups of some large and awkward economies in seconds.

Each run may take a few times as long as one that finds no groups in the same notices, so a slow
machine doesn't fail it.
"""
import csv
import datetime
import itertools
import os
import random
import resource
import subprocess

FIRST_DAY = datetime.date(2015, 1, 1)
SLOWDOWN = 8


def run(arguments, limit=None):
    """Returns the table, and the seconds of processor time that it took."""
    def set_limit():
        if limit:
            resource.setrlimit(resource.RLIMIT_CPU, (limit, limit))

    before = sum(os.times()[2:4])
    done = subprocess.run([os.environ["PROGRAM"], *arguments], capture_output=True, text=True, preexec_fn=set_limit)
    seconds = sum(os.times()[2:4]) - before
    assert done.returncode == 0, f"{arguments} ended with {done.returncode} after {seconds:.0f} s, of {limit} allowed"
    return list(csv.DictReader(done.stdout.splitlines())), seconds


def months(name, notices, options=()):
    """Returns the table of months, and the one that the same notices give with no groups."""
    with open("notices.csv", "w") as out:
        out.write("notice,revision,kind,worker,employer,date\n")
        for rows, (kind, worker, employer, day) in enumerate(notices, 1):
            out.write(f"n{rows},0,{kind},w{worker},{employer},{FIRST_DAY + datetime.timedelta(day)}\n")

    print(f"{name}: {rows:,} rows", flush=True)
    unrepaired, baseline = run(["months", "notices.csv", "--min-group", str(rows + 1)])
    table, seconds = run(["months", "notices.csv", *options], limit=int(SLOWDOWN * baseline) + 2)
    print(f"  {seconds:.1f} s, and {baseline:.1f} s with no groups")
    return table, unrepaired


def spun_off_and_bought(firms):
    """A firm that files no stops is split into many, and one buyer soon takes them all.

    Each spin-off rules out a few of the moves that seem to lead straight to the buyer, whose turn
    is still to come. One worker is at the buyer before the rest, and is the only hire and departure.
    """
    for worker in range(20 * firms):
        yield "start", worker, "seller", 0
        yield "start", worker, f"part{worker // 20}", 500
        yield "start", worker, "buyer", 495 if worker == 0 else 510


def day_workers(rng, staff, employers, every, longest=1, missing=0.0, main_jobs=0.0):
    """For ten years, each of the staff takes a job every few days, with any of the employers.

    `longest` is in days. `missing` is the share of the stops that aren't filed, and `main_jobs` is
    that of the staff who have a steady job as well.
    """
    for worker in range(staff):
        if rng.random() < main_jobs:
            yield "start", worker, f"main{worker}", -1
        for day in range(worker % every, 3650, every):
            employer = f"e{rng.randrange(employers)}"
            yield "start", worker, employer, day
            if rng.random() >= missing:
                yield "stop", worker, employer, day + rng.randrange(longest)


def check_pool(seed, **shape):
    """Casual work is never a reorganization, so its groups change no figure."""
    table, unrepaired = months(f"day workers, {shape}", day_workers(random.Random(seed), **shape))
    assert table == unrepaired


def draw_shape(rng):
    every = rng.randint(2, 7)
    return {
        "staff": 30 * every,
        "employers": rng.randint(8, 20),
        "every": every,
        "longest": rng.randint(1, every),
        "missing": rng.choice([0.0, 0.02]),
        "main_jobs": rng.choice([0.0, 0.3]),
    }


for seed in range(5):
    check_pool(seed, **draw_shape(random.Random(seed)))

check_pool(1, staff=1000, employers=50, every=4)

table, _ = months("10,000 spin-offs with one buyer", spun_off_and_bought(10_000))
assert [table[-1][column] for column in ("hires", "departures")] == ["1", "1"], table[-1]


def growing_agency(spin_offs_a_day):
    """An agency passes ever more trainees to one client, and others get there through new firms.

    Where the first group begins depends on all the later ones, and each spin-off changes those.
    """
    workers = itertools.count()
    for day in range(3650):
        for worker in itertools.islice(workers, 1 + day // 30):
            yield "stop", worker, "agency", day
            yield "start", worker, "client", day + 1
        for firm in range(spin_offs_a_day):
            for worker in itertools.islice(workers, 10):
                yield "stop", worker, "agency", day
                yield "start", worker, f"firm{day}-{firm}", day + 1
                yield "start", worker, "client", day + 6


months("a growing agency with 18,250 spin-offs", growing_agency(5))
