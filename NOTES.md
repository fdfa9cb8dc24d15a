# Notes

## Rules that must always hold
1. Nobody works during approved leave, not even the end of a night shift.
2. Nobody works without the required rest between shifts, counted in real time in the zone that the plan names. That includes the rest after last month's listed shifts.
3. A shift that the supervisor has pinned never changes hands, even to free someone for an essential place.
4. Nobody works a shift without its skill, beyond their contracted hours, or beyond a limit that applies to them on days in a row, nights in a row or hours in seven days. Limits count last month's listed shifts. A hole stays open instead.
5. The published roster has no more holes than the old scheduler's, under the same limits, even to cover an essential place.
6. Every hole in the published roster is listed, with its true reasons.
7. No roster is published from a plan that doesn't name its time zone as UTC or as a place, that gives someone a skill that no need names, that has a need with an empty list of `days`, or that has a `last_shift_ended` later than the month's first day by the ward's clocks.
8. An essential place that's filled without `essential_skills` is also filled with it.
9. No essential place stays open that someone could take by giving up just one ordinary shift that isn't pinned.
10. No entry in TRADES has someone both take and hand on the same shift in the same skill, and making the entries in order gives everyone their published shifts.

## Other rules
### The plan
- A plan is refused if it has an unknown field, or two people or two shifts whose names differ only in case, in the kind or amount of space around their words, or in invisible characters. A name has to have something visible. Pins and `last_month` have to spell names exactly.
- `time_zone` is `"UTC"`, `"Etc/UTC"`, or a known zone whose name has a slash and doesn't begin with `Etc/`.
- A need names its skill whatever its count and days, but an empty list of `days` is refused even with a count of 0. A person may have no skills, and a need may be for a skill that nobody has.
- In `essential_skills`, order and repeats mean nothing, and an empty list is the same as none.
- If a plan has several slips, only the first is named, in the order of `refuse_slips` in src/plan_file/refusals.stet. The format and the time zone come before those, and the pins after.
- Hours are from 0 to 10,000, with up to two decimal places, and limits on runs are whole numbers from 0 to 1,000. A need is for at most 65,535 people. Shifts start and end on whole minutes.
- `last_shift_ended` needs a date and a time with its minutes after a colon, and no fraction of a second. `24:00` is the next day's `00:00`, so it's refused on the month's first day.

### Time
- A shift counts wholly on the day that it starts. A weekend shift starts on a Saturday or a Sunday, so Friday night isn't one. If a shift's end isn't after its start, it ends the next day.
- Leave runs from midnight on its first day to midnight after its last. It doesn't lower contracted hours, so give the hours that can be rostered.
- Hours are real time, as rest is. If the clocks skip or repeat a time, a start takes the earlier reading and an end the later.

### Limits and last month
- A limit that's `null` is the same as one that's left out, so it doesn't lift the ward's. `"limits": {}` sets no limit.
- `last_month` names the plan's shifts, at their present times, in any order. An entry is repeated if another has the same date and shift. Different shifts on one date all count, even if they overlap.
- Last month's shifts count toward limits, but not contracted hours or weekend shifts. Rest is owed after them, or after `last_shift_ended` if that's later.
- They're taken as worked, even if they broke a rule. Only a run, or seven consecutive dates, that includes a shift of this month can break a limit or is shown in the report. For nights, that shift has to be a night.
- The old scheduler's draft and repair pass over anyone whom a limit stops.

### Chains and moves
- One person fills one place on a shift, however many skills they have.
- A chain may fork, and moves each place on a shift at most once. It never opens one hole to fill another. Its links are counted before it's shortened for TRADES.
- Chains with fewer links are tried first, and earlier holes before later ones. Every hole is tried with chains of up to eight links on a branch, and with longer ones for as long as each try reaches more shifts than the last.
- Among equal takers, a weekend shift goes to whoever has fewest, and then any shift to whoever has most hours to spare. Fairness only breaks ties, and never keeps a hole open.
- To get someone within a limit, a chain hands on one of their shifts if one is enough, the longest first, and otherwise several, the nearest to the new shift first. If one of those can't be covered, it tries others.
- Once a shift couldn't be covered, it isn't tried again as shallowly for that hole, even if other trades have since made room. The shortcut that any limit switches on is that a place which trades couldn't cover also stands for the places next to it on that shift with that skill.
- The chains start from the draft. If that leaves more holes than the old repair does, they start from the old roster instead, and the report says so. This is settled before anyone moves to an essential place.
- Each round tries the essential holes in the report's order. Whoever gives up fewest shifts moves, and a tie goes to the first in the staff list.
- A person gives up nothing if they can, or else their earliest shift that's enough alone. If it takes several, they go back from their latest, keeping each one that still fits. A shift that's given up is a hole like any other.
- In the first round, every move is made if, once the chains have run again, there are no more holes than the old roster has. Otherwise, and in every later round, a move is passed over if it would there and then leave more, even if the chains would have made up for it.

### What's written
- If the old scheduler breaks a rule, nothing is published, and the breaches are listed.
- Each period of leave that's outside the month gets its warning, in the plan's order, whenever the roster is published, even if the report is lost, and not otherwise.
- TRADES numbers the chains and moves together, in the order that they're made. If someone would take and hand on the same shift in the same skill, the two trades are shown as one, where the first stood, or not at all if they cancel out. Changing skill on a shift is a real trade, and is shown.
- In the report on weekends, "those who can work one" leaves out anyone who couldn't work any weekend shift even with no other shift this month, whether for a limit or for another rule.
- A hole's reasons give the whole run, or the worst seven days, that it would be part of. Its hours in 7 days are rounded to the nearest hundredth, but are always shown as more than the limit.
- The roster's file is replaced whole or not at all, and can't be the plan's file. If the disk fails at the very end of the save, the command exits with 1 though the new roster may be in place.
