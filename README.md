# mend-roster

Fills the holes in a monthly staff roster through chains of trades. The old Python scheduler (legacy/old_scheduler.py) still drafts the month, day by day. This command takes over its repair stage, which stops at a single swap. It audits both rosters, publishes its own as CSV, and prints a report on coverage, weekend fairness, the trades and what blocks each remaining hole.

Building it takes Python 3.11 or later, and a C compiler. Keep the folder main.foreign beside the program.

    stet build
    tmp/main example/ward.json tmp/roster.csv

Here is part of that report:

    Roster for 2027-03: 2 holes, where the old scheduler leaves 5.
    ...
    6. Grace takes Wed 31 Mar night (aide)
       Ines takes Wed 31 Mar late (aide) from Grace
       Femi takes Wed 3 Mar night (aide) from Ines
       Ines takes Mon 22 Mar late (aide) from Femi
    ...
    2. Wed 31 Mar night (charge)
       Ana: too close to Wed 31 Mar early (nurse); would be 10 h over contract
       Ben: would be 10 h over contract

Within a numbered entry, nobody both takes and hands on the same date's shift in the same skill. Two such trades are shown as one, where the first stood, or not at all if they cancel out. Changing skill on a shift is a real trade, and is shown.

It exits with 0 once the roster is published, even with holes, 1 if the old scheduler or the save failed, 2 for a mistake in the plan or the command line or if Python can't start, and 3 if only the report was lost.

## How long it takes
A month for 36 staff takes up to about 4 seconds, and one for 240 who are badly short of hours takes about 90. An ordinary ward of 40 takes seconds, but one whose limits leave many slots open can take minutes, above all if its shifts have several lengths. With essential skills, the chains run again after every round of moves, which adds to the time.

| A ward of 40 with limits | Slots left open | Without essential skills | With them |
|-|-|-|-|
| Three shifts | under a tenth | about 2 s | 2 to 12 s |
| Three shifts, and tight limits | nearly a quarter | up to about 20 s | 25 to 75 s |
| Five shifts of 4 to 12.5 hours | 13% | about 35 s | 45 to 55 s |
| Eight shifts of 4 to 12.5 hours | 15% | 65 to 85 s | over 4 minutes |

example/five_shifts.json and example/eight_shifts.json are the last two. These are measured times, with one run at a time, and not bounds.

## The plan
example/ward.json is a whole one, with no limits or essential skills. A field marked ? can be left out.

| Field | Holds |
|-|-|
| `month` | such as `"2027-03"` |
| `time_zone` | the ward's, such as `"Europe/London"` or `"UTC"`, so that a change of the clocks is counted |
| `rest_hours` | the least time from the end of a person's shift to the start of their next |
| `limits`? | the ward's `days_in_a_row`?, `nights_in_a_row`? and `hours_in_7_days`? |
| `essential_skills`? | the skills to cover first, such as `["charge"]` |
| `shifts` | each with `name`, `start`, `end`, `night`? and `needs`. A need has `skill`, `count` and `days`?, such as `["sat", "sun"]`. Leaving `days` out means every day, and an empty list is refused, whatever the count. |
| `staff` | each with `name`, `skills`, `contracted_hours` for the month, `leave`? as `first` and `last` dates, `last_shift_ended`? from the month before, such as `"2027-03-01T07:30"`, their own `limits`?, and their shifts in `last_month`? |
| `pins`? | each with `date`, `shift`, `skill` and `staff` |

`time_zone` is `"UTC"`, `"Etc/UTC"`, or a known zone whose name has a slash and doesn't begin with `Etc/`. Names such as `"GMT"`, `"EST"`, `"CET"` and `"Etc/GMT+1"` are refused, since they may not follow the ward's clocks. Only write UTC if the ward's clocks never change.

Each of a person's skills has to be named by a need, spelled exactly the same, or the plan is refused. A need names its skill whatever its count and days, so to keep a skill that this month doesn't use, give any shift a need such as `{"skill": "charge", "count": 0}`. A person may have no skills, and a need may be for a skill that nobody has.

`last_shift_ended` is by the ward's clocks, and is refused if it's later than the month's first day. For March 2027, `2027-03-01T23:59` is accepted and `2027-03-02T00:00` isn't. Any earlier time is accepted, since someone may be back from a long absence. **So a date that's mistyped too early can't be noticed,** and that person may be rostered without their rest after last month.

Leave that ends before the month's first day, or begins after the next month's first day, may be meant, so the roster is still published, with the same exit code. After the report, each such period gets a line on standard error, in the plan's order.

    mend-roster: warning: Ana's leave from 2026-03-23 to 2026-03-27 is outside 2027-03

**Other mistyped dates can't be noticed.** If leave is typed for the wrong days of the month, or one wrong date still leaves part of it in the month, there's no warning, and that person may be rostered during their real leave.

## Limits
These additions to the example set limits for the ward, mark its night shift, and give Ben a limit of his own and two nights at the end of February.

    "limits": {"days_in_a_row": 6, "nights_in_a_row": 4, "hours_in_7_days": 48},
    "shifts": [
      {"name": "night", "start": "21:30", "end": "07:30", "night": true, "needs": ...},
      ...
    "staff": [
      {"name": "Ben", "skills": ["charge", "nurse"], "contracted_hours": 148,
       "limits": {"nights_in_a_row": 2},
       "last_month": [{"date": "2027-02-27", "shift": "night"},
                      {"date": "2027-02-28", "shift": "night"}]},
      ...

- Each limit is optional, and may be reached exactly. The runs are whole numbers from 0 to 1,000. A person's limits replace the ward's field by field, whether higher or lower, so Ben still has the ward's 6 days and 48 hours.
- A shift counts wholly on the date that it starts. A night is a shift marked `"night": true`, whatever its name and times, and is also a day. Hours are real time, in any seven consecutive dates.
- `last_month` names the plan's shifts, at their present times, in any order. They count toward limits, but not contracted hours or weekend shifts. Rest is owed after them, or after `last_shift_ended` if that's later. **A shift that isn't listed isn't counted,** so list at least the last six days, and all of a run that reaches the month's end.
- Last month's shifts are taken as worked, even if they broke a rule. Only a run, or seven days, that includes a shift of this month can break a limit. For nights, that shift has to be a night.
- A plan is refused if its pins break a limit, if it has any `nights_in_a_row` and no night, or if a `last_month` entry is repeated, names no shift or isn't in the month before.

A hole stays open sooner than a limit is broken. If the plan sets any limit, the report gives everyone's longest runs and most hours, among those that include a shift of this month. A hole's reasons give the whole run, or the worst seven days, that it would be part of.

    RUNS OF WORK (the most for each person, in the published roster)
    Staff  Days in a row  Nights in a row  Hours in 7 days
    Ana                5                2               48
    Ben                3                2               48
    ...
    2. Wed 31 Mar night (charge)
       ...
       Chloe: would be 8 h over contract; would work 50 h in 7 days (limit 48)

## Essential skills
The example leaves two nights with nobody in charge. An agency can send a nurse, but not someone to take charge, so add this to the plan:

    "essential_skills": ["charge"],

Both nights are then covered, and two nurse shifts are open instead.

    7. Ana takes Tue 30 Mar night (charge)
       Ana gives up Mon 22 Mar late (nurse)
       Ana gives up Wed 31 Mar early (nurse)

A place is essential if its skill is listed, and otherwise ordinary. Order and repeats mean nothing, and an empty list is the same as none. The plan is refused if no need names a listed skill, spelled exactly.

The old scheduler and the chains first run as they do without the list. Then each essential hole is tried, in the report's order. If someone could take it by giving up ordinary shifts that aren't pinned, they move to it.

- A person gives up nothing if they can, or else their earliest shift that's enough alone. If it takes several, they go back from their latest, keeping each one that still fits.
- Whoever gives up fewest moves. A tie goes to the first in the staff list.
- If anyone moved, the chains run again, and then the essential holes are tried again. These rounds go on until nobody moves.
- A shift that's still open is a hole like any other. TRADES numbers all the chains and moves together, in the order that they're made.

**The roster still never has more holes than the old scheduler's.** If the first round would end with more, its moves are made afresh, passing over each that would there and then take the holes above the old scheduler's count. Later rounds always pass over those. So an essential place can stay open though someone could take it by giving up several shifts, but never if one would do. The report doesn't say that a move was held back.

## What's proved
src/rules.stet states the rules of a roster, src/plan_file_spec.stet what a plan's file means, and src/report_spec.stet what the report's figures mean. The proofs trust Stet's libraries.

The proofs about the report and the CSV cover which holes, reasons and counts go into them. Putting those into words, tables and quoted cells is only tested, including the date and shift that name a hole in the report, and the figures in its reasons. So is that the report says nothing more. A *slot* is one person's place on one shift.

- **Reading a plan loses nothing.** A plan that's accepted has every person's skills, hours, periods of leave, limits and shifts from last month, every pin and essential skill, and just the slots that its shifts ask for, at their times and with their nights marked. A person's own limits replace the ward's, and their rest runs from the latest end that's given. No two of its people have the same name. This proof starts from the parsed JSON and the time zone's rules.
- **A skill that no need names is refused.** In a plan that's accepted, each of everyone's skills, and each essential skill, is spelled exactly as in some shift's need.
- **An empty list of `days` is refused.** In a plan that's accepted, every need falls on some day of the month.
- **A `last_shift_ended` after the month's first day is refused.** Reading the date from its text is only tested.
- **Slips in the limits are refused.** A plan that's accepted has a night if it has any `nights_in_a_row`. Each `last_month` entry is there once, names one of its shifts and is dated in the month before.
- **The audit is exact.** It passes a roster just when nobody works during leave, without their rest, without the skill or beyond their hours or limits, and every pinned shift is held by its person.
- **Rest is real time.** In a roster that passes the audit, the plan's hours of rest go by between the end of a person's shift and the start of their next that month, by the clocks of the zone that the plan names. This leaves out times that the clocks skip, and the year 9999.
- **Nobody is rostered beyond a limit.** In a roster that passes the audit, no run of days or of nights, and no seven dates, that includes a shift of this month (for nights, a night) is over that person's limit, counting last month's listed shifts.
- **The published roster always passes the audit,** so it keeps all of those rules. Making the first chains, and then each round's moves and chains, in order, gives that roster. That TRADES prints them all, in that order, is only tested.
- **In a chain that's been joined for TRADES, nobody both takes and hands on the same date's shift in the same skill.** Joining leaves everyone with the same gains and losses of shifts, and the same holes filled. That the report prints the joined chains, and where a joined trade stands, is only tested.
- **An essential place that's filled after the first chains stays filled.** Each move takes an essential place, and gives up only ordinary ones. With no essential skills, nobody moves, and the first chains' roster is published. That the old scheduler and the first chains ignore the list is only tested.
- **No essential place stays open that someone could take by giving up just one ordinary shift that isn't pinned.**
- **Mending gives a roster whenever the old scheduler's two pass the audit.** It ends, and it can't panic unless it runs out of stack or one person's shifts come to 100 billion years. Time and memory aren't bounded.
- **The published roster has no more holes than the old scheduler's,** and none that someone could take without a trade. This compares the totals, so it doesn't promise that a place which the old scheduler filled is filled, even an essential one.
- **What's saved is that roster,** made from the plan that the command line names and the rosters that the old scheduler returned for it. It's the only file that's saved, and only once it's been found not to be the plan's. The report is of the same roster, and is only printed once that's saved. Apart from `--help`, the exit code is 0 just when both succeeded.
- **Every hole is shown.** The CSV has a row for each slot, with its date, shift, skill and holder, marked HOLE just when it's a hole. The report has a numbered line for each hole.
- **The reasons for a hole are true, and none is missing,** for each person who has the skill. Someone on leave is given that reason alone, and a hole that's just like the one above it doesn't repeat them.
- **The report's counts are right:** the holes in both rosters, each shift's coverage, each person's weekend shifts, the fewest and most of those among the people who could work one, and each person's longest runs of days and of nights. Its hours are only tested.

## What's checked on every run
- Nothing is proved about Python, so both of the old scheduler's rosters are audited. It's proved that nothing is saved unless they pass.

## What's only tested
- That a valid plan is accepted and published, and that a malformed one, such as one with no `time_zone`, is refused with its reason. That includes pins that break a limit, and zones that aren't UTC or a place, for which every known zone is tried. Nothing outside mending is proved not to panic.
- Which leave gets a warning, and that the warnings follow the report.
- How the text of `last_shift_ended` is read, and which different spellings count as the same name.
- How slots, reasons, ranges, trades and moves are worded, including whom a shift is taken from; the tables' headings and layout; the hours in the report; and the times and quoting in the CSV.
- That the roster's file is replaced whole or not at all, if the disk fails or the power is cut.
- That the report only speaks of limits if the plan sets one, and that a plan with no `limits`, `night`, `last_month` or essential skills gets the roster and report that it always did, apart from joined trades.
- That someone moves to an essential hole when it takes several shifts, who moves, which shifts they give up, and when moves are held back.
- The old scheduler, including that it passes over just those whom a limit stops, and the glue that calls it.
- Which chain and which taker the search prefers, which shifts it hands on to get someone within a limit, and how much it finds. It isn't exhaustive, so a listed hole may still be fillable by trades. In 500 small, crowded plans, trying every rearrangement could fill 5 of the 1,419 holes that it left, and in 500 with limits, 21 of 1,924. On a real ward it misses more, and even a chain of three or four trades can be missed.

test/odd_plans.py compares the built program's CSV and report with a plain model's, on 240 awkward plans. They have several periods of leave for one person, leave from the month before, and changes of the clocks. test/wards.py checks its files against the rules, on made-up wards of up to 120 staff. test/odd_limits.py and test/limited_wards.py do the same with limits, on 160 more plans and on wards of up to 40. test/odd_essentials.py runs awkward plans with and without essential skills, and compares each move with the model's. test/crowded_essentials.py does so on plans that take several rounds. test/essential_wards.py tries them on wards of 40.
