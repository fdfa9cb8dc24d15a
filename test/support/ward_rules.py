"""Checks what the program publishes for a made-up ward against the rules.

The checks are written from SPEC.md, and share no code with either scheduler or with the audit.
They state the rules apart from model.py on purpose, so that one slip can't be in both.
"""

import re
from collections import Counter
from datetime import date, datetime, timedelta

from .program import check_entries, publish

DAY, HOUR = timedelta(days=1), timedelta(hours=1)
SHIFTS = ["early", "late", "night"]


def utc(london):
    """Converts a time in March 2027, when the clocks go forward on the 28th."""
    return london - HOUR if london >= datetime(2027, 3, 28, 2) else london


def span(row):
    start, end = (datetime.fromisoformat(f"{row['date']}T{row[key]}") for key in ("start", "end"))
    return utc(start), utc(end if end > start else end + DAY)


def check_limits(plan, person, rows, last_month):
    limits = plan.get("limits", {}) | person.get("limits", {})

    def within(some, first, days):
        return [row for row in some if str(first) <= row["date"] < str(first + days * DAY)]

    for first in (date(2027, 2, 1) + n * DAY for n in range(59)):
        for field, shifts in [("days_in_a_row", SHIFTS), ("nights_in_a_row", ["night"])]:
            if field in limits:
                run = within(last_month + rows, first, limits[field] + 1)
                dates = {row["date"] for row in run if row["shift"] in shifts}
                assert len(dates) <= limits[field] or max(dates) < "2027-03"
        if "hours_in_7_days" in limits and within(rows, first, 7):
            week = map(span, within(last_month + rows, first, 7))
            assert sum((end - start) / HOUR for start, end in week) <= limits["hours_in_7_days"]


def check_person(plan, person, rows):
    assert all(row["skill"] in person["skills"] for row in rows)
    spans = sorted(map(span, rows))
    assert sum((end - start) / HOUR for start, end in spans) <= person["contracted_hours"]

    last_end = utc(datetime.fromisoformat(person.get("last_shift_ended", "2000-01-01")))
    shifts = {shift["name"]: shift for shift in plan["shifts"]}
    last_month = [shifts[past["shift"]] | past for past in person.get("last_month", [])]
    last_end = max([last_end] + [span(past)[1] for past in last_month])
    check_limits(plan, person, rows, last_month)
    for start, end in spans:
        assert start - last_end >= plan["rest_hours"] * HOUR
        last_end = end
        for leave in person.get("leave", []):
            first, last = (datetime.fromisoformat(leave[key]) for key in ("first", "last"))
            assert end <= utc(first) or start >= utc(last + DAY)


def hole_counts(publication):
    """Reads how many holes the published roster and the old one have."""
    counts = re.match(r".*: (\d+) holes?, .* (\d+)\.", publication.report.summary[0])
    return tuple(map(int, counts.groups()))


def check_ward(plan):
    """Runs the program on a ward, and returns what it published."""
    publication = publish(plan)
    report, rows = publication.report, publication.named_rows()

    assert Counter((row["date"], row["shift"], row["skill"]) for row in rows) == {
        (f"2027-03-{day:02}", shift["name"], need["skill"]): need["count"]
        for day in range(1, 32)
        for shift in plan["shifts"]
        for need in shift["needs"]
    }
    for person in plan["staff"]:
        check_person(plan, person, [row for row in rows if row["staff"] == person["name"]])
    for pin in plan["pins"]:
        assert any(pin.items() <= row.items() and row["note"] == "pinned" for row in rows)

    holes = [row for row in rows if not row["staff"]]
    assert all(row["note"] == "HOLE" for row in holes)
    listed = re.findall(r"^\d+\. \w+ (\d+) Mar (\w+) \((\w+)\)$", "\n".join(report.holes), re.M)
    assert listed == [(str(int(row["date"][-2:])), row["shift"], row["skill"]) for row in holes]

    check_entries(report.entries)

    published, old = hole_counts(publication)
    assert published == len(holes) <= old
    return publication


def check_fewer_holes(title, publications):
    """Together, these have to have fewer holes than the old scheduler's rosters."""
    published, old = map(sum, zip(*map(hole_counts, publications)))
    seconds = sum(publication.seconds for publication in publications)
    print(f"{title}: {published} holes, against {old}, in {seconds:.0f} s")
    assert published < old


def check_time(publication):
    """A ward of 40 mustn't keep the supervisor waiting for a minute."""
    assert publication.seconds < 60, publication.seconds
