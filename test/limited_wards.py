#!/usr/bin/env python3
"""Runs the built program on made-up wards with limits and shifts from last month."""

import sys

sys.dont_write_bytecode = True
from support.made_up_wards import make_ward, ward_of_40, with_limits
from support.ward_rules import check_fewer_holes, check_time, check_ward

wards = [with_limits(make_ward(seed, 1 + seed % 2, 1.1), 5, 3, 40) for seed in range(6)]
check_fewer_holes("6 small wards with limits", list(map(check_ward, wards)))

# These have hours to spare, so it's the limits that leave holes.
for limits in [(6, 4, 48), (5, 3, 37.5), (2, 1, 48)]:
    publication = check_ward(ward_of_40(1.5, limits))
    check_fewer_holes(f"40 staff with limits of {limits}", [publication])
    check_time(publication)
