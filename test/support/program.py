"""Runs the built program in the current folder, and takes apart what it writes.

This knows the layout of the CSV and the report, and nothing about the rules of a roster.
"""

import csv
import io
import json
import os
import re
import subprocess
from pathlib import Path

TRADE = r"(.+) takes (.+\))(?: from (.+))?"
GIVING_UP = r"(.+) gives up (.+)"
OLD_SHEET = b"last time's"


class Report:
    """Has the lines of each section. `runs` is None if the report has no such section."""

    def __init__(self, text):
        self.text = text
        sections = [section.splitlines() for section in text.split("\n\n")]
        self.runs = sections.pop(3) if len(sections) == 6 else None
        self.summary, self.coverage, self.fairness, self.trades, self.holes = sections
        self.starts_from_draft = "made on the draft," in self.trades[0]
        self.entries = entries_in(self.trades[1:])


class Publication:
    """All that a run wrote. `sheet` is the CSV's bytes, and `rows` its cells, with the heading."""

    def __init__(self, finished, sheet, seconds):
        self.report, self.warnings = Report(finished.stdout), finished.stderr.splitlines()
        self.sheet, self.seconds = sheet, seconds
        self.rows = list(csv.reader(io.StringIO(sheet.decode("utf-8-sig"), newline="")))

    def named_rows(self):
        return [dict(zip(self.rows[0], row, strict=True)) for row in self.rows[1:]]


def run(plan):
    """Returns the finished process, and what's then in the roster's file."""
    Path("plan.json").write_text(json.dumps(plan))
    Path("roster.csv").write_bytes(OLD_SHEET)
    command = [os.environ["PROGRAM"], "plan.json", "roster.csv"]
    finished = subprocess.run(command, capture_output=True, encoding="utf-8")
    return finished, Path("roster.csv").read_bytes()


def publish(plan):
    """Expects the plan's roster to be published."""
    started = os.times().children_user
    finished, sheet = run(plan)
    assert finished.returncode == 0, finished.stderr
    return Publication(finished, sheet, seconds=os.times().children_user - started)


def refusal(plan):
    """Expects the plan to be refused with nothing published or printed, and returns the reason."""
    finished, sheet = run(plan)
    assert (finished.returncode, finished.stdout, sheet) == (2, "", OLD_SHEET)
    return finished.stderr


def entries_in(trades):
    """Splits the lines of TRADES into its entries, each a list of lines without their number."""
    entries = []
    for line in [] if trades == ["None."] else trades:
        number, text = re.fullmatch(r"(\d+\.)? +(.+)", line).groups()
        if number:
            assert number == f"{len(entries) + 1}."
            entries.append([])
        entries[-1].append(text)
    return entries


def check_entries(entries):
    """An entry names a person with a shift and skill just once, so no line undoes another."""
    for entry in entries:
        mentions = []
        for line in entry:
            if given_up := re.fullmatch(GIVING_UP, line):
                mentions.append(given_up.groups())
                continue
            taker, label, giver = re.fullmatch(TRADE, line).groups()
            mentions += [(taker, label), (giver, label)]
        assert len(set(mentions)) == len(mentions), entry
