"""The Python side of legacy.stet."""

import old_scheduler
from stet import OldRosters, Plan


def schedule(plan: Plan) -> OldRosters:
    slots = [
        old_scheduler.Slot(
            slot.span.start,
            slot.span.end,
            slot.skill,
            slot.is_weekend,
            slot.pinned_to,
            slot.date.day,
            slot.is_night,
        )
        for slot in plan.slots
    ]
    staff = [
        old_scheduler.Person(
            skills=frozenset(person.skills),
            contracted=person.contracted,
            leave=tuple((leave.start, leave.end) for leave in person.leave),
            last_shift_ended=person.last_shift_ended,
            last_month=tuple(map(_past_slot, person.last_month)),
            limits=_limits(person.limits),
        )
        for person in plan.staff
    ]

    scheduler = old_scheduler.Scheduler(slots, staff, plan.rest)
    draft = scheduler.draft()
    return OldRosters(draft=draft, repaired=scheduler.repair())


def _past_slot(duty):
    span = duty.span
    return old_scheduler.Slot(span.start, span.end, skill="", day=duty.day, is_night=duty.is_night)


def _limits(given):
    limits = old_scheduler.Limits(given.days, given.nights, given.hours)
    return None if limits == old_scheduler.Limits() else limits
