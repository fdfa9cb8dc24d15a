"""The Python side of legacy.stet."""

import old_scheduler
from stet import OldRosters, Plan


def schedule(plan: Plan) -> OldRosters:
    slots = [
        old_scheduler.Slot(
            slot.span.start, slot.span.end, slot.skill, slot.is_weekend, slot.pinned_to
        )
        for slot in plan.slots
    ]
    staff = [
        old_scheduler.Person(
            skills=frozenset(person.skills),
            contracted=person.contracted,
            leave=tuple((leave.start, leave.end) for leave in person.leave),
            last_shift_ended=person.last_shift_ended,
        )
        for person in plan.staff
    ]

    scheduler = old_scheduler.Scheduler(slots, staff, plan.rest)
    draft = scheduler.draft()
    return OldRosters(draft=draft, repaired=scheduler.repair())
