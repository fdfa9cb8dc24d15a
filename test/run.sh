#!/bin/sh
# Runs the built program, $PROGRAM, in an empty folder.
set -eu

echo '{"month": "2027-02", "rest_hours": 11, "shifts": [], "staff": []}' > plan.json
test "$("$PROGRAM" plan.json)" = '2027-02 has 0 slots and 0 staff'
