#!/usr/bin/env python3
"""Runs the built program on made-up wards, and checks the files that it leaves."""

import hashlib
import sys

sys.dont_write_bytecode = True
from support.made_up_wards import make_ward
from support.ward_rules import check_fewer_holes, check_ward

slacks = (0.9, 1.0, 1.1)
small = [check_ward(make_ward(seed, 1 + seed % 2, slack)) for seed in range(8) for slack in slacks]
check_fewer_holes("24 small wards", small)

# This has 120 staff and 2,170 slots. Being short of hours makes the search as slow as it gets.
large = check_ward(make_ward(1, 10, 0.9))
check_fewer_holes("a large ward", [large])

# The rules allow many rosters, so this is what notices if the search picks another.
written = "".join(f"{each.report.text}{each.named_rows()}" for each in small + [large])
digest = hashlib.sha256(written.encode()).hexdigest()[:16]
assert digest == "218b5d1aa64db6cf", digest
