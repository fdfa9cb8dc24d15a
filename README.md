# mend-roster

This command makes a month's staff roster for a ward, and fills as many of its holes as it can. A *slot* is one person's place on one shift, and a *hole* is a slot that nobody fills.

An old Python scheduler drafts the month day by day, and can repair a hole with one swap at most. mend-roster keeps that draft, and searches for longer chains of trades, in which someone takes the hole and hands on whichever of their shifts are in the way. It publishes the roster as a CSV file, and prints a report for the supervisor.

## Running it
You need Stet, Python 3.11 or later, and a C compiler. These commands build the program and make the roster for a ward of 12. If you move the program, keep the folder tmp/main.foreign beside it.

    stet build
    tmp/main example/ward.json tmp/roster.csv

The file tmp/roster.csv then has a row for each slot, including the holes.

    date,shift,start,end,skill,staff,note
    2027-03-01,early,07:00,15:00,nurse,Ana,pinned
    2027-03-01,early,07:00,15:00,nurse,Chloe,
    ...
    2027-03-31,night,21:30,07:30,charge,,HOLE
    ...

The report compares this roster with the old scheduler's, on coverage, weekend shifts and hours. Then it lists the trades, and what stops each person from filling the holes that are left.

    Roster for 2027-03: 2 holes, where the old scheduler leaves 5.
    ...
    TRADES (made on the draft, in this order)
    1. Ben takes Fri 26 Mar night (charge)
       Ana takes Wed 3 Mar night (charge) from Ben
    ...
    HOLES (with what stops each person who has the skill)
    1. Tue 30 Mar night (charge)
       Ana: too close to Wed 31 Mar early (nurse); would be 10 h over contract
       Ben: would be 10 h over contract
    ...

The search doesn't try everything, so **a listed hole may still be fillable by trades,** even by three or four.

The command exits with 0 once the roster is published, even with holes. It exits with 1 if the old scheduler or the save failed, with 2 for a mistake in the plan or the command line or if Python can't start, and with 3 if only the report was lost.

## Writing a plan
A plan is a JSON file, and example/ward.json is a good one to start from. A field marked ? can be left out.

| Field | Holds |
|-|-|
| `month` | The month, such as `"2027-03"`. |
| `time_zone` | The ward's place, such as `"Europe/London"`, so that a change of the clocks is counted. |
| `rest_hours` | The least time from the end of a person's shift to the start of their next. |
| `shifts` | Each has a `name`, `start`, `end`, `night`? and `needs`. A need has a `skill`, a `count` and `days`?, such as `["sat", "sun"]`. Leaving `days` out means every day. |
| `staff` | Each has a `name`, `skills`, `contracted_hours` for the month, `leave`? as `first` and `last` dates, `last_shift_ended`? from the month before, such as `"2027-03-01T07:30"`, `limits`? and `last_month`?. |
| `pins`? | The slots that mustn't change hands. Each has a `date`, `shift`, `skill` and `staff`. |
| `limits`? | The ward's `days_in_a_row`?, `nights_in_a_row`? and `hours_in_7_days`?. |
| `essential_skills`? | The skills to cover first, such as `["charge"]`. |

A plan with a mistake, such as a pin during leave, is refused with the reason, and nothing is published. Each person's skills have to be spelled exactly as in some need. To keep a skill that this month doesn't use, give any shift a need such as `{"skill": "charge", "count": 0}`.

Leave that ends before the month, or begins after the next month's first day, may be meant, so it only gets a warning on standard error, after the report.

    mend-roster: warning: Ana's leave from 2026-03-23 to 2026-03-27 is outside 2027-03

### Mistakes that can't be noticed
- **Leave on the wrong days.** If any of it is still in the month, there's no warning, and that person may be rostered during their real leave.
- **A `last_shift_ended` that's too early.** Any time up to the end of the month's first day is accepted, since someone may be back from a long absence. That person may be rostered without their rest after last month.
- **A shift that's missing from `last_month`.** It isn't counted toward limits, so list at least the last six days, and all of a run that reaches the month's end.
- **The wrong time zone.** Names such as `"GMT"` and `"EST"` are refused, but `"UTC"` is accepted. Only write it if the ward's clocks never change.

### Limits
These additions to the example set limits for the ward, mark its night shift, and give Ben a limit of his own and two nights at the end of February.

    "limits": {"days_in_a_row": 6, "nights_in_a_row": 4, "hours_in_7_days": 48},
    "shifts": [
      {"name": "night", "start": "21:30", "end": "07:30", "night": true, "needs": ...},
      ...
    "staff": [
      {"name": "Ben", "skills": ["charge", "nurse"], "contracted_hours": 148,
       "limits": {"nights_in_a_row": 2},
       "last_month": [{"date": "2027-02-27", "shift": "night"},
                      {"date": "2027-02-28", "shift": "night"}]},
      ...

A limit may be reached exactly. A person's limits replace the ward's field by field, whether higher or lower, so Ben still has the ward's 6 days and 48 hours. A night is a shift that's marked `"night": true`, whatever its name and times, and it counts as a day too. With limits, the report also gives everyone's longest runs and their most hours in seven days.

**Setting any limit makes the search less thorough.** To save time, it then takes a shortcut that can miss a chain. So even a limit that nobody comes near can change the roster, and leave a hole that would have been filled.

### Essential skills
The example leaves two nights with nobody in charge. An agency can send a nurse, but not someone to take charge, so add `"essential_skills": ["charge"]` to the plan. Both nights are then covered, and two nurse shifts are open instead.

    7. Ana takes Tue 30 Mar night (charge)
       Ana gives up Mon 22 Mar late (nurse)
       Ana gives up Wed 31 Mar early (nurse)

A slot is *essential* if its skill is listed, and otherwise *ordinary*. After the chains, someone moves to an essential hole if they can take it by giving up ordinary shifts that aren't pinned. The chains then run again, and these rounds go on until nobody moves.

The roster still never has more holes than the old scheduler's. So an essential slot can stay open though someone could take it by giving up several shifts, and **the report doesn't say that such a move was held back.**

NOTES.md has the finer rules, on plans, trades and moves.

## How long it takes
A month for 36 staff takes up to about 4 seconds, and one for 240 who are badly short of hours takes about 90. An ordinary ward of 40 takes seconds, but one whose limits leave many slots open can take minutes, above all if its shifts have several lengths. These are measured times, with one run at a time, and not bounds.

| A ward of 40 with limits | Slots left open | Without essential skills | With them |
|-|-|-|-|
| Three shifts | under a tenth | about 2 s | 2 to 12 s |
| Three shifts, and tight limits | nearly a quarter | up to about 20 s | 25 to 75 s |
| Five shifts of 4 to 12.5 hours | 13% | about 35 s | 45 to 55 s |
| Eight shifts of 4 to 12.5 hours | 15% | 65 to 85 s | over 4 minutes |

The last two are example/five_shifts.json, in which taking charge is essential, and example/eight_shifts.json, in which it isn't.

## What's proved
`stet prove` proves these for every plan, trusting Stet's libraries. The rules are stated in src/rules.stet.

- **The published roster keeps the rules.** Nobody works during leave, without their rest, without the skill, or beyond their hours or limits, counting last month's listed shifts. Every pinned slot is held by its person. The audit passes a roster just when all of that is so.
- **Rest is real time,** by the clocks of the zone that the plan names. This covers the rest between the month's shifts, apart from times that the clocks skip, and the year 9999.
- **The roster has no more holes than the old scheduler's,** and none that someone could take without a trade. This compares the totals, so a slot that the old scheduler filled may be open, even an essential one.
- **An essential slot that the first chains leave filled stays filled,** and none stays open that someone could take by giving up one ordinary shift that isn't pinned. A move takes an essential slot and gives up only ordinary ones, so with no essential skills, nobody moves.
- **The chains and moves lead to the published roster.** Each chain is shortened for the report, until nobody in it both takes and hands on the same shift in the same skill. That leaves everyone's gains and losses as they were.
- **Reading a plan loses nothing.** Starting from the parsed JSON, an accepted plan has all that the file says of its people, pins and essential skills, and just the slots that its shifts ask for, at their times.
- **An accepted plan has none of these slips:** two people with one name, a skill that no need names, a need that falls on no day, a `last_shift_ended` after the month's first day, a limit on nights with no night marked, or a `last_month` entry that's repeated, names no shift or isn't in the month before.
- **Every hole is shown.** The CSV has a row for each slot, marked HOLE just when it's a hole, and the report has a numbered line for each hole. For each person who has the skill, the reasons are true and none is missing, except that leave is given alone, and a hole just like the one above doesn't repeat them.
- **The report's counts are right,** for holes, coverage, weekend shifts and runs of days and nights.
- **Only that roster is saved,** made from the plan that the command line names, and never over the plan's file. The report is of the same roster, and is printed after the save. Apart from `--help`, the exit code is 0 just when both succeeded.
- **Mending gives a roster whenever the old scheduler's draft and repair pass the audit.** It ends, and can't panic unless it runs out of stack or one person's shifts come to 100 billion years. Its time and memory aren't bounded.

Nothing is proved about Python, so both of the old scheduler's rosters are checked by the audit on every run. It's proved that nothing is saved unless they pass.

## What's only tested
- **Accepting and refusing plans.** Tests show that a valid plan is accepted, that a wrong zone or a pin that breaks a rule is refused, and which of several slips is named. They also show how `last_shift_ended` is read, which spellings count as one name, and which leave gets a warning. Nothing outside mending is proved not to panic.
- **The wording and layout of the report and the CSV.** That includes the report's dates and hours, the figures in a hole's reasons, whom a shift is taken from, and the CSV's times and quoting. Tests also show that TRADES prints every shortened chain and every move in order, and that the report says nothing more.
- **What the search finds, and what it prefers.** In 500 small, crowded plans, trying every rearrangement could fill 5 of the 1,419 holes that it left, and in 500 with limits, 21 of 1,924. On a real ward it misses more.
- **The choice of moves.** Tests show who moves, which shifts they give up, and when a move that takes several is made or held back. They also show that the old scheduler and the first chains ignore `essential_skills`.
- **The old scheduler,** and the glue that calls it.
- **Saving.** The roster's file is replaced whole or not at all, if the disk fails or the power is cut.

`stet test --scripts` runs all of the tests. Those in src/command run the whole command, with a file for each subject. The scripts in test/ compare the built program with a plain model on hundreds of awkward plans, and check it against a separate statement of the rules on made-up wards of up to 120 staff. Their shared code is in test/support.
