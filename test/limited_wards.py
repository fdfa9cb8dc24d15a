#!/usr/bin/env python3
"""Does as wards.py does, with limits and shifts from last month."""

import os
import sys

sys.dont_write_bytecode = True
from make_plan import make_plan, with_limits
from wards import check

wards = [make_plan(seed, 1 + seed % 2, 1.1) for seed in range(6)]
published, old = map(sum, zip(*(check(with_limits(ward, 5, 3, 40)) for ward in wards)))
print(f"6 small wards with limits: {published} holes, against {old}")
assert published < old

# These have 40 staff for the work of 48, and hours to spare, so it's the limits that leave holes.
for limits in [(6, 4, 48), (5, 3, 37.5), (2, 1, 48)]:
    ward = with_limits(make_plan(1, 4, 1.5), *limits)
    ward["staff"] = [person for number, person in enumerate(ward["staff"]) if number % 6 != 5]
    started = os.times().children_user
    published, old = check(ward)
    seconds = os.times().children_user - started
    print(f"40 staff with limits of {limits}: {published} holes, against {old}, in {seconds:.0f} s")
    assert published < old and seconds < 60
