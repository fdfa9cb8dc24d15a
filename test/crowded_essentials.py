#!/usr/bin/env python3
"""Checks every move to an essential place, on plans that take several rounds of moves."""

import random
import sys

sys.dont_write_bytecode = True
from support.model import WEEKDAYS
from support.moves import Kind, check_cases


def crowded_plan(seed):
    """Makes a plan whose shifts clash so often that one move tends to make room for another."""
    rng = random.Random(seed)

    def shift(name, start, end, skill):
        need = {"skill": skill, "count": rng.randint(1, 2), "days": rng.sample(WEEKDAYS, 5)}
        return {"name": name, "start": start, "end": end, "needs": [need]}

    def person(name, *skills):
        hours = rng.choice([90, 130, 170])
        return {"name": name, "skills": skills, "contracted_hours": hours, "leave": []}

    return {
        "month": "2027-02",
        "time_zone": "UTC",
        "rest_hours": 11,
        "shifts": [
            shift("clinic", "09:00", "13:00", "nurse"),
            shift("long", "08:00", "20:00", "nurse"),
            shift("night", "22:00", "06:00", "charge"),
        ],
        "staff": [
            person("Ana", "nurse", "charge"),
            person("Ben", "nurse", "charge"),
            person("Cy", "nurse"),
        ],
        "pins": [],
    }


check_cases([(seed, crowded_plan(seed), ["charge"]) for seed in range(40)], must_reach=set(Kind))
