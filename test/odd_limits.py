#!/usr/bin/env python3
"""Does as odd_plans.py does, with awkward limits and shifts from last month."""

import sys

sys.dont_write_bytecode = True
from odd_plans import PHRASES, check_all

RUNS = ["1 day in a row", "days in a row", "1 night in a row", "nights in a row", "h in 7 days"]
check_all(range(240, 400), True, PHRASES + RUNS + ["RUNS OF WORK", "and contracted hours."])
