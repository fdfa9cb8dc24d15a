#!/usr/bin/env python3
"""Runs the built program on understaffed wards of 40 for which taking charge is essential."""

import sys

sys.dont_write_bytecode = True
from support.made_up_wards import ward_of_40
from support.ward_rules import check_time, check_ward


def charge_holes(publication):
    rows = enumerate(publication.named_rows())
    return {at for at, row in rows if row["skill"] == "charge" and row["note"] == "HOLE"}


for ward in [ward_of_40(1.15), ward_of_40(1.15, limits=(6, 4, 48))]:
    before = charge_holes(check_ward(ward))
    listed = check_ward(ward | {"essential_skills": ["charge"]})
    after, seconds = charge_holes(listed), listed.seconds
    print(f"40 staff: {len(after)} essential holes, against {len(before)}, in {seconds:.0f} s")
    assert after < before
    check_time(listed)
