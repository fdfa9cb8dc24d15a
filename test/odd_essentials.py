#!/usr/bin/env python3
"""Runs odd_plans.py's plans with and without essential skills, and checks every move."""

import random
import sys
from collections import Counter
from itertools import takewhile
from pathlib import Path

sys.dont_write_bytecode = True
from odd_plans import check, check_days, check_skills, odd_plan, run
from support.model import Ward
from support.program import entries_in


def outcome(plan, report):
    """Gives the heading of the trades, their entries, and the published roster."""
    heading, *trades = report.split("\n\n")[-2].splitlines()
    ward = Ward(plan)
    draft, old = ward.old_rosters()
    entries = entries_in(trades)
    return heading, entries, ward.replay(draft if "made on the draft," in heading else old, entries)


def gives_up(entry):
    return sum(" gives up " in line for line in entry)


def check_moves(plan, skills):
    """Returns which kinds of case the plan reached."""
    report, sheet = check(plan), Path("roster.csv").read_bytes()
    assert run(plan | {"essential_skills": []}).stdout == report
    assert Path("roster.csv").read_bytes() == sheet

    listed = plan | {"essential_skills": skills}
    first_heading, first_chains, before = outcome(plan, report)
    heading, entries, after = outcome(listed, check(listed))
    assert heading == first_heading and entries[: len(first_chains)] == first_chains

    ward = Ward(listed)
    for at in filter(ward.is_essential, range(len(before))):
        assert before[at] is None or after[at] is not None

    # The model doesn't search, so if these differ, it can't tell which the later chains call for.
    old_holes = ward.old_rosters()[1].count(None)
    in_full, held_back = ward.moves(before), ward.moves(before, max_holes=old_holes)
    rest = entries[len(first_chains) :]
    first_moves = in_full if rest[: len(in_full)] == in_full else held_back

    # The chains leave no hole that's free to take, so a round's first move gives something up.
    roster, moves, rounds = before, first_moves, []
    while moves:
        assert rest[: len(moves)] == moves
        chains = list(takewhile(lambda entry: not gives_up(entry), rest[len(moves) :]))
        rounds.append((moves, chains))
        roster, rest = ward.replay(roster, moves + chains), rest[len(moves + chains) :]
        moves = ward.moves(roster, max_holes=old_holes)
    assert not rest

    counts = [gives_up(move) for moves, _ in rounds for move in moves]
    return {
        "gave up none": 0 in counts,
        "gave up one": 1 in counts,
        "gave up several": any(count > 1 for count in counts),
        "later chains": any(chains for _, chains in rounds),
        "held back": first_moves != in_full,
        "made up for by later chains": first_moves != held_back,
        "a second round": len(rounds) > 1,
        "chains after a second round": any(chains for _, chains in rounds[1:]),
        "a third round": len(rounds) > 2,
    }


def cases():
    """Most odd plans leave nobody a move, so only one in 20 of those is run."""
    for seed in range(400, 1000):
        plan = odd_plan(seed, has_limits=seed % 3 == 0)
        named = sorted({need["skill"] for shift in plan["shifts"] for need in shift["needs"]})
        skills = random.Random(seed).choices(named, k=2 if seed % 5 == 0 else 1)
        ward = Ward(plan | {"essential_skills": skills})
        if seed % 20 == 1 or ward.moves(ward.old_rosters()[1]):
            yield seed, plan, skills


def check_cases(cases):
    """Counts the plans that reached each kind of case."""
    seen = Counter()
    for seed, plan, skills in cases:
        try:
            check_skills(plan)
            check_days(plan)
            seen.update(check_moves(plan, skills))
        except Exception as error:
            error.add_note(f"with seed {seed}")
            raise
    print(dict(seen))
    return seen


if __name__ == "__main__":
    # The plans have to reach each kind, or the comparison would say little about it. Those that
    # take several rounds are left to crowded_essentials.py.
    seen = check_cases(cases())
    assert all(count for kind, count in seen.items() if "round" not in kind)
