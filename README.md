# mend-roster

Fills the holes in a monthly staff roster through chains of trades. The old Python scheduler (legacy/old_scheduler.py) still drafts the month, day by day. This command takes over its repair stage, which stops at a single swap. It audits both rosters, publishes its own as CSV, and prints a report on coverage, weekend fairness, the trades and what blocks each remaining hole.

Building it takes Python 3.11 or later, and a C compiler. Keep the folder main.foreign beside the program.

    stet build
    tmp/main example/ward.json tmp/roster.csv

Here is part of that report:

    Roster for 2027-03: 2 holes, where the old scheduler leaves 5.
    ...
    6. Grace takes Wed 31 Mar night (aide)
       Ines takes Wed 31 Mar late (aide) from Grace
       Femi takes Wed 3 Mar night (aide) from Ines
       Ines takes Mon 22 Mar late (aide) from Femi
    ...
    2. Wed 31 Mar night (charge)
       Ana: too close to Wed 31 Mar early (nurse); would be 10 h over contract
       Ben: would be 10 h over contract

It exits with 0 once the roster is published, even with holes, 1 if the old scheduler or the save failed, 2 for a mistake in the plan or the command line, and 3 if only the report was lost. A month for 36 staff takes about a second at most, and one for 240 who are badly short of hours takes about 40.

## The plan
example/ward.json is a whole one. A field marked ? can be left out.

| Field | Holds |
|-|-|
| `month` | such as `"2027-03"` |
| `time_zone`? | such as `"Europe/London"`, so that a change of the clocks is counted. The default is UTC. |
| `rest_hours` | the least time from the end of a person's shift to the start of their next |
| `shifts` | each with `name`, `start`, `end` and `needs`. A need has `skill`, `count` and `days`?, such as `["sat", "sun"]`. |
| `staff` | each with `name`, `skills`, `contracted_hours` for the month, `leave`? as `first` and `last` dates, and `last_shift_ended`? from the month before |
| `pins`? | each with `date`, `shift`, `skill` and `staff` |

## What's proved
- **The audit is exact.** It passes a roster just when nobody works during leave, without their rest, without the skill or beyond their hours, and every pinned shift is held by its person. src/rules.stet states those rules.
- **Nothing is saved unless both rosters have passed that audit,** whatever Python returns. So those rules are checked on every run: the search isn't proved to keep them, and if it broke one, the program would stop without publishing.
- **The published roster has no more holes than the old scheduler's.**
- **The list of holes has every hole, once, and nothing else.**

## What's only tested
- Reading the plan, which includes turning dates, leave and pins into the times and slots that the proofs speak of.
- Writing the roster and the list of holes out as CSV and as the report, and the report's figures and reasons.
- The old scheduler.
- How much the search finds. It isn't exhaustive, so a listed hole may still be fillable. In 500 small, crowded plans, trying every rearrangement could fill 6 of the 1,420 holes that it left.

test/wards.py checks the built program's files against the rules, on made-up wards of up to 120 staff.
