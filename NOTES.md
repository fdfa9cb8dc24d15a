# Notes

## Open questions
SPEC.md is a brief, so these were decided without the owner.

- **Are contracted hours a ceiling or a target?** A ceiling for the month. A hole stays open sooner than anyone works overtime, and the report shows who is under their hours.
- **What if a pin breaks another rule,** such as a pin during leave? Both can't hold, so the plan is refused, with the reason, and nothing is published.
- **What if the old scheduler breaks a rule?** Its count of holes is then no fair bar, so nothing is published, and the breaches are listed.
- **Is Friday night a weekend shift?** No. A weekend shift is one that starts on a Saturday or a Sunday.
- **Must the weekends be fair?** SPEC.md only asks for a report. Fairness breaks ties, and never keeps a hole open.

## Rules that must always hold
1. Nobody works during approved leave, not even the end of a night shift.
2. Nobody works without the required rest between shifts.
3. A shift that the supervisor has pinned never changes hands.
4. Nobody works a shift without its skill, or beyond their contracted hours.
5. The published roster has no more holes than the old scheduler's.
6. Every hole in the published roster is listed.
