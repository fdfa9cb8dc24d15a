#!/usr/bin/env python3
"""Compares the built program with the model, on awkward limits and shifts from last month."""

import sys

sys.dont_write_bytecode = True
from support.comparison import PHRASES, check_odd_plans

RUNS = ["1 day in a row", "days in a row", "1 night in a row", "nights in a row", "h in 7 days"]
phrases = PHRASES + RUNS + ["RUNS OF WORK", "and contracted hours."]
check_odd_plans(range(240, 400), has_limits=True, phrases=phrases)
