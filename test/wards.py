#!/usr/bin/env python3
"""Runs the built program on made-up wards, and checks the files that it leaves.

The checks are written from SPEC.md, and share no code with either scheduler or with the audit.
"""

import csv
import hashlib
import json
import os
import re
import subprocess
import sys
from collections import Counter
from datetime import date, datetime, timedelta

sys.dont_write_bytecode = True
from make_plan import make_plan
from model import check_entries, entries_in

DAY, HOUR = timedelta(days=1), timedelta(hours=1)
SHIFTS = ["early", "late", "night"]
written = hashlib.sha256()


def utc(london):
    """Converts a time in March 2027, when the clocks go forward on the 28th."""
    return london - HOUR if london >= datetime(2027, 3, 28, 2) else london


def span(row):
    start, end = (datetime.fromisoformat(f"{row['date']}T{row[key]}") for key in ("start", "end"))
    return utc(start), utc(end if end > start else end + DAY)


def check_limits(plan, person, rows, last_month):
    limits = plan.get("limits", {}) | person.get("limits", {})

    def within(some, first, days):
        return [row for row in some if str(first) <= row["date"] < str(first + days * DAY)]

    for first in (date(2027, 2, 1) + n * DAY for n in range(59)):
        for field, shifts in [("days_in_a_row", SHIFTS), ("nights_in_a_row", ["night"])]:
            if field in limits:
                run = within(last_month + rows, first, limits[field] + 1)
                dates = {row["date"] for row in run if row["shift"] in shifts}
                assert len(dates) <= limits[field] or max(dates) < "2027-03"
        if "hours_in_7_days" in limits and within(rows, first, 7):
            week = map(span, within(last_month + rows, first, 7))
            assert sum((end - start) / HOUR for start, end in week) <= limits["hours_in_7_days"]


def check_person(plan, person, rows):
    assert all(row["skill"] in person["skills"] for row in rows)
    spans = sorted(map(span, rows))
    assert sum((end - start) / HOUR for start, end in spans) <= person["contracted_hours"]

    last_end = utc(datetime.fromisoformat(person.get("last_shift_ended", "2000-01-01")))
    shifts = {shift["name"]: shift for shift in plan["shifts"]}
    last_month = [shifts[past["shift"]] | past for past in person.get("last_month", [])]
    last_end = max([last_end] + [span(past)[1] for past in last_month])
    check_limits(plan, person, rows, last_month)
    for start, end in spans:
        assert start - last_end >= plan["rest_hours"] * HOUR
        last_end = end
        for leave in person.get("leave", []):
            first, last = (datetime.fromisoformat(leave[key]) for key in ("first", "last"))
            assert end <= utc(first) or start >= utc(last + DAY)


def check(plan):
    """Returns how many holes the published roster and the old one have."""
    with open("plan.json", "w") as file:
        json.dump(plan, file)
    report = subprocess.check_output([os.environ["PROGRAM"], "plan.json", "roster.csv"], text=True)
    with open("roster.csv", encoding="utf-8-sig", newline="") as file:
        rows = list(csv.DictReader(file))

    written.update(f"{report}{rows}".encode())

    assert Counter((row["date"], row["shift"], row["skill"]) for row in rows) == {
        (f"2027-03-{day:02}", shift["name"], need["skill"]): need["count"]
        for day in range(1, 32)
        for shift in plan["shifts"]
        for need in shift["needs"]
    }
    for person in plan["staff"]:
        check_person(plan, person, [row for row in rows if row["staff"] == person["name"]])
    for pin in plan["pins"]:
        assert any(pin.items() <= row.items() and row["note"] == "pinned" for row in rows)

    holes = [row for row in rows if not row["staff"]]
    assert all(row["note"] == "HOLE" for row in holes)
    listed = re.findall(r"^\d+\. \w+ (\d+) Mar (\w+) \((\w+)\)$", report.split("\nHOLES")[1], re.M)
    assert listed == [(str(int(row["date"][-2:])), row["shift"], row["skill"]) for row in holes]

    check_entries(entries_in(report.split("\n\n")[-2].splitlines()[1:]))

    published, old = map(int, re.match(r".*: (\d+) holes?, .* (\d+)\.", report).groups())
    assert published == len(holes) <= old
    return published, old


if __name__ == "__main__":
    slacks = (0.9, 1.0, 1.1)
    wards = [make_plan(seed, 1 + seed % 2, slack) for seed in range(8) for slack in slacks]
    published, old = map(sum, zip(*map(check, wards)))
    print(f"24 small wards: {published} holes, against {old}")
    assert published < old

    # This has 120 staff and 2,170 slots. Being short of hours makes the search as slow as it gets.
    published, old = check(make_plan(1, 10, 0.9))
    print(f"a large ward: {published} holes, against {old}")
    assert published < old

    # With no limits, the rosters and reports are what they were before the program had any, once
    # the trades that pass a shift through someone are joined.
    assert written.hexdigest()[:16] == "218b5d1aa64db6cf", written.hexdigest()[:16]
