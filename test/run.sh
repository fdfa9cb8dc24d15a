#!/bin/sh
# Runs the built program, $PROGRAM, in an empty folder.
set -eu

echo '{"month": "2027-02", "time_zone": "UTC", "rest_hours": 11, "shifts": [], "staff": []}' \
  > plan.json
"$PROGRAM" plan.json roster.csv > report
test "$(wc -l < roster.csv)" -eq 1

code=0
"$PROGRAM" plan.json ./plan.json 2> err || code=$?
test "$code" = 2
grep -q 'would overwrite the plan' err

# The example in README.md.
example="$(dirname "$0")/../example/ward.json"
"$PROGRAM" "$example" roster.csv > report
grep -qx 'Roster for 2027-03: 2 holes, where the old scheduler leaves 5.' report
test "$(grep -c ',HOLE' roster.csv)" -eq 2

# Each line that README.md shows of that roster and report is in them.
readme="$(dirname "$0")/../README.md"
sed -n '/^The file tmp.roster.csv/,/^The search/s/^    //p' "$readme" | grep -vxF ... > shown
test -s shown
while IFS= read -r line; do grep -qF -- "$line" roster.csv report; done < shown

sed 's/"shifts"/"essential_skills": ["charge"], &/' "$example" > plan.json
"$PROGRAM" plan.json roster.csv > report
test "$(grep -c 'charge,,HOLE' roster.csv)" -eq 0

# A warning follows the report.
sed 's/2027-03-2[37]/2026-03-23/g' "$example" > plan.json
"$PROGRAM" plan.json roster.csv > report 2>&1
tail -n 1 report |
  grep -qx "mend-roster: warning: Ana's leave from 2026-03-23 to 2026-03-23 is outside 2027-03"

# Dev works this shift before and after, so the trade doesn't pass through Dev.
sed 's/"shifts"/"limits": {"hours_in_7_days": 40}, &/' "$example" > plan.json
"$PROGRAM" plan.json roster.csv > report
test "$(grep 'takes Tue 30 Mar early (nurse)' report)" = \
  '   Grace takes Tue 30 Mar early (nurse) from Ana'
grep -q '2027-03-30,early,.*,nurse,Dev,' roster.csv
