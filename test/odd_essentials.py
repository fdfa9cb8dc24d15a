#!/usr/bin/env python3
"""Runs odd_plans.py's plans with and without essential skills, and checks every move."""

import random
import re
import sys
from collections import Counter
from pathlib import Path

sys.dont_write_bytecode = True
from model import Ward
from odd_plans import check, check_days, check_skills, odd_plan, run


def outcome(plan, report):
    """Gives the heading of the trades, their lines without numbers, and the published roster."""
    heading, *trades = report.split("\n\n")[-2].splitlines()
    ward = Ward(plan)
    draft, old = ward.old_rosters()
    roster = ward.replay(draft if "made on the draft," in heading else old, trades)
    return heading, [re.sub(r"^(\d+\.)? +", "", line) for line in trades if line != "None."], roster


def check_moves(plan, skills):
    """Returns which kinds of case the plan reached."""
    report, sheet = check(plan), Path("roster.csv").read_bytes()
    assert run(plan | {"essential_skills": []}).stdout == report
    assert Path("roster.csv").read_bytes() == sheet

    listed = plan | {"essential_skills": skills}
    first_heading, first_chains, before = outcome(plan, report)
    heading, lines, after = outcome(listed, check(listed))
    assert heading == first_heading and lines[: len(first_chains)] == first_chains

    ward = Ward(listed)
    for at in filter(ward.is_essential, range(len(before))):
        assert before[at] is None or after[at] is not None

    # The model doesn't search, so if these differ, it can't tell which the later chains call for.
    in_full = ward.moves(before)
    held_back = ward.moves(before, max_holes=ward.old_rosters()[1].count(None))
    rest = lines[len(first_chains) :]
    moves = in_full if rest[: len(in_full)] == in_full else held_back
    later_chains = rest[len(moves) :]
    assert rest[: len(moves)] == moves
    assert not any(" gives up " in line for line in later_chains)
    assert moves or not later_chains

    verbs = "".join("g" if " gives up " in line else "t" for line in moves)
    return {
        "gave up none": "tt" in verbs + "t",
        "gave up one": "tgt" in verbs + "t",
        "gave up several": "gg" in verbs,
        "later chains": bool(later_chains),
        "held back": moves != in_full,
        "made up for by later chains": moves != held_back,
    }


def cases():
    """Most odd plans leave nobody a move, so only one in 20 of those is run."""
    for seed in range(400, 1000):
        plan = odd_plan(seed, has_limits=seed % 3 == 0)
        named = sorted({need["skill"] for shift in plan["shifts"] for need in shift["needs"]})
        skills = random.Random(seed).choices(named, k=2 if seed % 5 == 0 else 1)
        ward = Ward(plan | {"essential_skills": skills})
        if seed % 20 == 1 or ward.moves(ward.old_rosters()[1]):
            yield seed, plan, skills


seen = Counter()
for seed, plan, skills in cases():
    try:
        check_skills(plan)
        check_days(plan)
        seen.update(check_moves(plan, skills))
    except Exception as error:
        error.add_note(f"with seed {seed}")
        raise

# The plans have to reach each kind, or the comparison would say little about it.
print(dict(seen))
assert all(seen.values())
