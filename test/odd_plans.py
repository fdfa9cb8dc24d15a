#!/usr/bin/env python3
"""Runs the built program on awkward plans, and compares all that it writes with model.py's."""

import csv
import hashlib
import json
import os
import random
import re
import subprocess
import sys
from collections import Counter
from datetime import date
from pathlib import Path

sys.dont_write_bytecode = True
from support.model import DAY, WEEKDAYS, Ward, needs_without_days, unneeded_skills
from support.program import check_entries, entries_in

# Each has a day of note, which is mostly when the clocks change. They're in the past, so that
# Python's copy of the zone database agrees with Stet's.
MONTHS = [
    ("UTC", date(2024, 2, 29)),
    ("Asia/Kolkata", date(2023, 12, 31)),
    ("Europe/London", date(2024, 3, 31)),
    ("Europe/London", date(2024, 10, 27)),
    ("America/Havana", date(2024, 3, 10)),  # Midnight is skipped.
    ("America/Havana", date(2020, 11, 1)),  # Midnight comes twice.
    ("America/Santiago", date(2024, 4, 7)),  # The hour before midnight comes twice.
    ("Australia/Lord_Howe", date(2023, 10, 1)),  # The change is half an hour.
]
TIMES = ["00:00", "00:30", "01:30", "02:10", "07:00", "14:20", "22:00", "23:30"]
SKILLS = ["aide", "nurse", "charge"]
NAMES = ["Ana", "Zoë", "Lee, Jo", 'Al "Doc" Roy', "O'Neil", "Total", "HOLE"]


def add_limits(rng, plan):
    def limits():
        choices = {"days_in_a_row": [0, 1, 2, 3, 6, 1000], "hours_in_7_days": [0, 8.33, 37.5, 60]}
        if any(shift["night"] for shift in plan["shifts"]):
            choices["nights_in_a_row"] = [0, 1, 2, 4]
        return {field: rng.choice(some) for field, some in choices.items() if rng.random() < 0.5}

    for shift in plan["shifts"]:
        shift["night"] = rng.random() < 0.5
    if rng.random() < 0.7:
        plan["limits"] = limits()

    first_day = date.fromisoformat(plan["month"] + "-01")
    for person in plan["staff"]:
        if rng.random() < 0.4:
            person["limits"] = limits()
        person["last_month"] = [
            {"date": str(first_day - back * DAY), "shift": shift["name"]}
            for back in range(1, rng.choice([1, 3, 9, 29]))
            for shift in plan["shifts"]
            if rng.random() < 0.6
        ]
        rng.shuffle(person["last_month"])


def odd_plan(seed, has_limits):
    rng = random.Random(seed)
    zone, noted = MONTHS[seed % len(MONTHS)]
    first_day = noted.replace(day=1)

    def need():
        need = {"skill": rng.choice(SKILLS), "count": rng.choice([0, 1, 1, 2])}
        if rng.random() < 0.7:
            need["days"] = rng.sample(WEEKDAYS, rng.randint(0, 5))
        return need

    def shift(name):
        needs = [need() for _ in range(rng.randint(1, 3))]
        return {"name": name, "start": rng.choice(TIMES), "end": rng.choice(TIMES), "needs": needs}

    def leave():
        day = rng.choice([first_day, noted - DAY, noted, first_day + rng.randint(-1, 31) * DAY])
        before, after = rng.choices([0, 0, 0, 1, 5], k=2)
        return {"first": str(day - before * DAY), "last": str(day + after * DAY)}

    def person(name):
        person = {
            "name": name,
            "skills": rng.sample(SKILLS, rng.randint(1, 3)),
            "contracted_hours": rng.choice([0, 37.33, 80, 150.5, 400]),
            "leave": [leave() for _ in range(rng.randint(0, 3))],
        }
        if rng.random() < 0.4:
            person["last_shift_ended"] = f"{first_day}T{rng.choice(TIMES)}"
        return person

    plan = {
        "month": f"{noted:%Y-%m}",
        "time_zone": zone,
        "rest_hours": rng.choice([0, 11, 11.25, 30]),
        "shifts": [shift(name) for name in ["ward", "on call", "clinic"][: rng.randint(1, 3)]],
        "staff": [person(name) for name in rng.sample(NAMES, rng.randint(0, len(NAMES)))],
        "pins": [],
    }

    if has_limits:
        # In the month after, the day of note is among last month's.
        plan["month"] = f"{first_day + rng.choice([0, 0, 31]) * DAY:%Y-%m}"
        add_limits(rng, plan)

    # The pins are ones that can be kept, since the plan would be refused otherwise.
    ward = Ward(plan)
    pinned = [None] * len(ward.slots)
    for at in rng.sample(range(len(pinned)), len(pinned) // 8):
        free = [who for who in range(len(ward.staff)) if not ward.reasons(pinned, at, who)]
        if free:
            pinned[at] = rng.choice(free)
            plan["pins"].append(ward.slots[at].post | {"staff": ward.name(pinned[at])})
    return plan


def run(plan):
    Path("plan.json").write_text(json.dumps(plan))
    Path("roster.csv").write_text("last time's")
    command = [os.environ["PROGRAM"], "plan.json", "roster.csv"]
    return subprocess.run(command, capture_output=True, encoding="utf-8")


def refusal(plan):
    refused = run(plan)
    assert (refused.returncode, refused.stdout) == (2, "")
    assert Path("roster.csv").read_text() == "last time's"
    return refused.stderr


def check_skills(plan):
    """Returns any refusal, and then keeps each skill that caused it by a need for nobody."""
    slips = unneeded_skills(plan)
    if not slips:
        return ""

    reason = refusal(plan)
    assert any(f'{name} has the skill "{skill}"' in reason for name, skill in slips)
    plan["shifts"][-1]["needs"] += [{"skill": skill, "count": 0} for _, skill in slips]
    return reason


def check_days(plan):
    """Expects a refusal for each need with an empty list of days, and makes it one for nobody."""
    for name, need in needs_without_days(plan):
        slip = f"{name}'s need for \"{need['skill']}\" has an empty list of days"
        assert slip in refusal(plan)
        del need["days"]
        need["count"] = 0


def check(plan):
    """Returns the report."""
    finished = run(plan)
    assert finished.returncode == 0, finished.stderr
    report = finished.stdout
    summary, coverage, fairness, *runs, trades, holes = map(str.splitlines, report.split("\n\n"))

    ward = Ward(plan)
    draft, old = ward.old_rosters()
    entries = entries_in(trades[1:])
    check_entries(entries)
    published = ward.replay(draft if "made on the draft," in trades[0] else old, entries)
    ward.check_rules(published)
    assert published.count(None) <= old.count(None)

    with open("roster.csv", encoding="utf-8-sig", newline="") as file:
        rows, expected = list(csv.reader(file)), ward.sheet(published)

    # TRADES says who works a shift with a skill, but not which of its rows is whose.
    assert sorted(rows) == sorted(expected)
    assert [row[:5] + row[6:] for row in rows] == [row[:5] + row[6:] for row in expected]
    assert finished.stderr.splitlines() == ward.warnings()
    assert summary == ward.summary(old, published)
    assert cells(coverage[1:]) == ward.coverage(draft, old, published)
    assert fairness[1] == ward.weekend_spread(old, published)
    assert cells(fairness[2:]) == ward.fairness(old, published)
    assert [cells(table[1:]) for table in runs] == [ward.runs(published)] * ward.sets_limits
    assert [line.strip() for line in holes[1:]] == ward.holes(published)
    return report


def cells(table):
    return [re.split(r"  +", line) for line in table]


# The plans have to reach each of these, or the comparison would say little about it.
PHRASES = [
    ": 0 holes",
    ": 1 hole,",
    ") from ",
    ", pinned)",
    "on leave",
    "too close to",
    "after last month",
    "over contract",
    "The same as above",
    "Nobody on the staff",
    "Nobody has a weekend shift",
    "no need of any shift",
]


def check_all(seeds, has_limits, phrases):
    """Returns a digest of all that the program wrote."""
    seen, digest = Counter(), hashlib.sha256()
    for seed in seeds:
        try:
            plan = odd_plan(seed, has_limits)
            output = check_skills(plan)
            check_days(plan)
            output += check(plan)
        except Exception as error:
            error.add_note(f"with seed {seed}")
            raise
        seen.update(phrase for phrase in phrases if phrase in output)
        digest.update(output.encode() + Path("roster.csv").read_bytes())
    assert set(seen) == set(phrases), seen
    return digest.hexdigest()[:16]


if __name__ == "__main__":
    # The digest is from the program as it was before it had limits.
    digest = check_all(range(240), False, PHRASES)
    assert digest == "4956fb2e4b0a5a06", digest
