# Reviews

## 2027-01-06, of 3a7d8c4
No roster broke a rule, and nothing panicked. The one bug is about speed.

### Tried
- 1,000 random plans with essential skills, limits, pins, leave, last month and changes of the clocks, against a model written for this review. The 200 with bad pins were refused. In the other 800, the rules, the list of holes, every move and the replay of the later chains agreed, and no essential place that was filled without the list was open with it.
- The example with a week's more leave, in 48 ways, and about 110 wards of 40, for time.
- About 80 odd plan files: repeated fields, a file cut short or doubled, odd times, dates, numbers and zones, and names that look like formulas.
- The plan as its own roster through links, swapped arguments, a plan from a pipe, and a full disk for the report.

### Bug
**Minor: a ward of 40 with shifts of several lengths takes over twice as long as README.md says.**

The plan is for March 2027 in Europe/London, with 11 hours of rest, limits of 5 days, 3 nights and 40 hours, and `"essential_skills": ["charge"]`. The 40 staff have 190 hours each. Of each ten in the list, the first four have the skills charge, nurse and aide, the next four nurse and aide, and the last two aide. Every day needs:

| Shift | Charge | Nurse | Aide |
|-|-|-|-|
| early, 07:00 to 15:00 | 1 | 4 | 2 |
| clinic, 09:00 to 13:00 | 1 | 2 | 3 |
| late, 14:00 to 22:00 | 1 | 2 | 2 |
| long, 07:00 to 19:30 | 1 | 3 | 4 |
| night, 21:30 to 07:30, marked as a night | 1 | 1 | 2 |

That leaves 124 of 930 slots open, which is under a sixth. README.md gives 10 to 20 seconds for that, and the ticket asks for "seconds". Run alone, it took 44. Without the list it took 28, where README.md gives up to about 20. A similar ward with only 8 charge nurses took 70, though while other runs shared the machine.

### For the owner to decide
Most of these are known, but each was seen and could hurt a user.

1. **Should essential cover be allowed more holes than the old scheduler leaves? If not, should the report say that a move was held back?** This is the question in NOTES.md. In February 2027, let Ana be the only one who can work, with a nurse needed from 09:00 to 17:00 on Mondays and Tuesdays, and an essential charge from 22:00 to 06:00 on Mondays. She keeps all eight nurse shifts, all four nights have nobody in charge, and TRADES says "None."
2. **Should essential holes be tried more than once?** The ticket says once, but a later move or chain can make room. In 22 of the 800 plans, and 9 of 80 random wards of 40, an essential place was left open that someone could take by giving up just one ordinary shift, which adds no hole. README.md warns only of moves that give up several.
3. **Should leave that's wholly outside the month get a warning?** In the example, type the year of Ana's leave as 2026. She's rostered on 23, 24, 25 and 27 March 2027, with exit code 0.
4. **Should zones such as `"GMT"` be refused?** A London ward that writes it loses the change of the clocks. With 11 hours of rest required, Ana gets 14:00 to 22:00 on 27 March 2027 and then 09:00, which is 10 hours of real rest.
5. **Should `last_shift_ended` count as a day worked?** With `"2027-01-31T17:00"`, no `last_month` and a limit of 6 days, Ana gets 1 to 6 February, which makes at least 7 days in a row. A `last_shift_ended` that's typed a year too early is also accepted, as README.md warns.
6. **Should `"days": []` be refused?** It means never. On the example's night charge need, it drops all 31 places, and the report says "0 holes".
7. **Should names that differ only by a look-alike letter be refused?** Add "Ana" with a Cyrillic A to the example, and that person is rostered on four nights of Ana's leave.
8. **Should a huge `count` be refused?** The example with a need for 65,535 nurses, which NOTES.md allows, hadn't finished after two minutes.
9. **Should sending the report to the roster's own file be refused?** `main plan.json roster.csv > roster.csv` loses the report, and exits with 0.
10. **Is the search still thorough enough?** It missed a chain of three trades in 4 of 440 plans, and none of two was found missed. The owner has accepted this before.
