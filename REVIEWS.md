# Reviews

## 2027-01-06, of 3a7d8c4
No roster broke a rule, and nothing panicked. The one bug is about speed.

### Tried
- 1,000 random plans with essential skills, limits, pins, leave, last month and changes of the clocks, against a model written for this review. The 200 with bad pins were refused. In the other 800, the rules, the list of holes, every move and the replay of the later chains agreed, and no essential place that was filled without the list was open with it.
- The example with a week's more leave, in 48 ways, and about 110 wards of 40, for time.
- About 80 odd plan files: repeated fields, a file cut short or doubled, odd times, dates, numbers and zones, and names that look like formulas.
- The plan as its own roster through links, swapped arguments, a plan from a pipe, and a full disk for the report.

### Bug
**Minor: a ward of 40 with shifts of several lengths takes over twice as long as README.md says.**

The plan is for March 2027 in Europe/London, with 11 hours of rest, limits of 5 days, 3 nights and 40 hours, and `"essential_skills": ["charge"]`. The 40 staff have 190 hours each. Of each ten in the list, the first four have the skills charge, nurse and aide, the next four nurse and aide, and the last two aide. Every day needs:

| Shift | Charge | Nurse | Aide |
|-|-|-|-|
| early, 07:00 to 15:00 | 1 | 4 | 2 |
| clinic, 09:00 to 13:00 | 1 | 2 | 3 |
| late, 14:00 to 22:00 | 1 | 2 | 2 |
| long, 07:00 to 19:30 | 1 | 3 | 4 |
| night, 21:30 to 07:30, marked as a night | 1 | 1 | 2 |

That leaves 124 of 930 slots open, which is under a sixth. README.md gives 10 to 20 seconds for that, and the ticket asks for "seconds". Run alone, it took 44. Without the list it took 28, where README.md gives up to about 20. A similar ward with only 8 charge nurses took 70, though while other runs shared the machine.

### For the owner to decide
Most of these are known, but each was seen and could hurt a user.

1. **Should essential cover be allowed more holes than the old scheduler leaves? If not, should the report say that a move was held back?** This is the question in NOTES.md. In February 2027, let Ana be the only one who can work, with a nurse needed from 09:00 to 17:00 on Mondays and Tuesdays, and an essential charge from 22:00 to 06:00 on Mondays. She keeps all eight nurse shifts, all four nights have nobody in charge, and TRADES says "None."
2. **Should essential holes be tried more than once?** The ticket says once, but a later move or chain can make room. In 22 of the 800 plans, and 9 of 80 random wards of 40, an essential place was left open that someone could take by giving up just one ordinary shift, which adds no hole. README.md warns only of moves that give up several.
3. **Should leave that's wholly outside the month get a warning?** In the example, type the year of Ana's leave as 2026. She's rostered on 23, 24, 25 and 27 March 2027, with exit code 0.
4. **Should zones such as `"GMT"` be refused?** A London ward that writes it loses the change of the clocks. With 11 hours of rest required, Ana gets 14:00 to 22:00 on 27 March 2027 and then 09:00, which is 10 hours of real rest.
5. **Should `last_shift_ended` count as a day worked?** With `"2027-01-31T17:00"`, no `last_month` and a limit of 6 days, Ana gets 1 to 6 February, which makes at least 7 days in a row. A `last_shift_ended` that's typed a year too early is also accepted, as README.md warns.
6. **Should `"days": []` be refused?** It means never. On the example's night charge need, it drops all 31 places, and the report says "0 holes".
7. **Should names that differ only by a look-alike letter be refused?** Add "Ana" with a Cyrillic A to the example, and that person is rostered on four nights of Ana's leave.
8. **Should a huge `count` be refused?** The example with a need for 65,535 nurses, which NOTES.md allows, hadn't finished after two minutes.
9. **Should sending the report to the roster's own file be refused?** `main plan.json roster.csv > roster.csv` loses the report, and exits with 0.
10. **Is the search still thorough enough?** It missed a chain of three trades in 4 of 440 plans, and none of two was found missed. The owner has accepted this before.

## 2027-01-07, of 3f5bc10
This looked where the last review didn't. No plan caused a panic, and no data was lost. There's one new minor bug, in TRADES, and the slow ward above is still slow.

### Tried
- About 2,200 made-up wards of 6 to 120 staff, with 12-hour, 24-hour and short shifts, for their time and the shape of their chains. Also 57 wards of 40 with five to nine shifts of mixed lengths.
- 20,000 small plans, and then one made by hand, for more essential holes than the old scheduler leaves. Only the one made by hand had more (question 1).
- 400 wards against builds from before limits (5f750c4) and before essential skills (8c45d56). Without the newer fields, every roster and report was the same, as rules 11 and 13 in NOTES.md ask.
- The changes of the clocks in 2027 and 2040, in 598 zones, against Python's. They differ only in Morocco, Western Sahara, Cuba and parts of Canada. The program's zone data is newer (2026f against 2025b), which probably explains it, but I had nothing to check that against.
- The program moved, linked, and run in a hostile Python environment; four signals, early and late in a run; eight runs saving one roster at once; a plan replaced during a run; a roster that's a folder, a pipe or private; other encodings; and names in other scripts.

### Bugs
**Minor: TRADES has people take a shift that they already work, and then hand it on.**

Add `"limits": {"hours_in_7_days": 40}` to example/ward.json. The report has:

    8. Ana takes Tue 30 Mar night (charge)
       Dev takes Tue 30 Mar early (nurse) from Ana
       Grace takes Tue 30 Mar early (nurse) from Dev
       Ines takes Wed 31 Mar early (aide) from Grace
       Femi takes Wed 17 Mar early (aide) from Ines

Dev is already a nurse on that early shift, and still is in the CSV. The second and third lines should be one, "Grace takes Tue 30 Mar early (nurse) from Ana", which gives the same people the same shifts. NOTES.md says that a chain moves each shift at most once, and that chains with fewer links are tried first. As printed, it reads as if Dev ends up off that shift, so a supervisor could tell Dev not to come. The CSV is right.

There was such a step in 1,159 of 15,192 entries in TRADES, in 396 of 2,160 wards. It also happens without limits.

**Minor, and known: wards of 40 with mixed shifts are slower than README.md says.** Run alone, the last review's ward took 50 seconds, and 47 with only 8 charge nurses. It doesn't need essential skills. Take that ward with no list, 37.5 hours in 7 days, charge for only the first three of each ten, and these needs:

| Shift | Charge | Nurse | Aide |
|-|-|-|-|
| long, 07:00 to 19:30 | 1 | 2 | 2 |
| mid, 10:00 to 20:00 | 1 | 1 | 0 |
| short, 07:00 to 13:00 | 1 | 1 | 3 |
| clinic, 09:00 to 13:00 | 0 | 1 | 2 |
| late, 14:00 to 22:00 | 1 | 1 | 1 |
| pm clinic, 13:00 to 17:00 | 1 | 2 | 3 |
| early, 07:00 to 15:00 | 1 | 3 | 2 |
| night, 21:30 to 07:30, marked as a night | 1 | 1 | 1 |

That leaves 151 of 1,023 slots open. Run alone, it took 67 seconds, where README.md gives up to about 20.

### For the owner to decide
1. **May the published roster have more essential holes than the old scheduler's?** It can, as README.md warns, and the report doesn't show it. Take February 2027 in UTC, with 11 hours of rest and `"essential_skills": ["charge"]`. The day shift, 09:00 to 17:00, needs an aide on Mondays and Tuesdays and a charge on Thursdays. The night, 22:00 to 06:00, needs a nurse on Mondays and a charge on Thursdays. The staff are Ana (nurse and aide, 160 hours), Ben (charge, 160) and Cy (aide and charge, 88, with a limit of 0 nights). The old scheduler leaves only the nurse's night on 15 February open. The published roster fills that, and leaves nobody in charge on the night of the 25th. It says "1 hole, where the old scheduler leaves 1."
2. **Should there be a limit on the trades for one hole?** SPEC.md speaks of "a few". One hole took 67 trades in a ward of 8, and 129 in a ward of 40. In the bug's plan above, one takes 16. That's harmless if nobody has seen the draft.
3. **Should leave that lasts until `9999-12-31` be accepted?** Staff systems often write open-ended leave that way. The plan is refused with "9999-12-31 is too late, as no day follows it", which names neither the person nor the field.
4. **Should a run notice that its plan has changed?** Start a slow ward, correct the plan, and run it again to the same roster. If the second run ends first, the first then replaces its roster with one from the old plan, and both exit with 0.
