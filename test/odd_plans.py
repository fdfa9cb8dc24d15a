#!/usr/bin/env python3
"""Runs the built program on awkward plans, and compares all that it writes with the model's."""

import sys

sys.dont_write_bytecode = True
from support.comparison import PHRASES, check_odd_plans

# The model allows many rosters, so the digest is what notices if the search picks another.
digest = check_odd_plans(range(240), has_limits=False, phrases=PHRASES)
assert digest == "4956fb2e4b0a5a06", digest
