#!/usr/bin/env python3
"""Does as wards.py does, on understaffed wards of 40 for which taking charge is essential."""

import os
import sys
from pathlib import Path

sys.dont_write_bytecode = True
from make_plan import make_plan, with_limits
from wards import check


def charge_holes():
    rows = Path("roster.csv").read_text(encoding="utf-8").splitlines()
    return {at for at, row in enumerate(rows) if row.endswith("charge,,HOLE")}


for ward in [make_plan(1, 4, 1.15), with_limits(make_plan(1, 4, 1.15), 6, 4, 48)]:
    ward["staff"] = [person for number, person in enumerate(ward["staff"]) if number % 6 != 5]
    check(ward)
    before, started = charge_holes(), os.times().children_user
    check(ward | {"essential_skills": ["charge"]})
    after, seconds = charge_holes(), os.times().children_user - started
    print(f"40 staff: {len(after)} essential holes, against {len(before)}, in {seconds:.0f} s")
    assert after < before and seconds < 60
