#!/usr/bin/env python3
"""Checks every move to an essential place, on awkward plans."""

import random
import sys

sys.dont_write_bytecode = True
from support.awkward_plans import odd_plan
from support.model import Ward
from support.moves import Kind, check_cases


def cases():
    """Most odd plans leave nobody a move, so only one in 20 of those is run."""
    for seed in range(400, 1000):
        plan = odd_plan(seed, has_limits=seed % 3 == 0)
        named = sorted({need["skill"] for shift in plan["shifts"] for need in shift["needs"]})
        skills = random.Random(seed).choices(named, k=2 if seed % 5 == 0 else 1)
        ward = Ward(plan | {"essential_skills": skills})
        if seed % 20 == 1 or ward.moves(ward.old_rosters()[1]):
            yield seed, plan, skills


# These plans seldom take several rounds, so crowded_essentials.py sees to those.
SEVERAL_ROUNDS = {Kind.SECOND_ROUND, Kind.CHAINS_AFTER_SECOND_ROUND, Kind.THIRD_ROUND}
check_cases(cases(), must_reach=set(Kind) - SEVERAL_ROUNDS)
