"""The old scheduler: a day-by-day draft, and then a repair by single swaps.

A slot is one person's place on one shift. A roster is a list with an entry for each slot: the
position of its holder in the staff list, or None for a hole. Times and lengths are in seconds.
Days are days of the month, and those of last month count back from its last, which is 0.
"""

from dataclasses import dataclass


@dataclass(frozen=True)
class Slot:
    start: int
    end: int
    skill: str
    is_weekend: bool = False
    pinned_to: int | None = None
    day: int = 1
    is_night: bool = False

    @property
    def length(self):
        return self.end - self.start


@dataclass(frozen=True)
class Limits:
    days_in_a_row: int | None = None
    nights_in_a_row: int | None = None
    time_in_7_days: int | None = None

    def allow(self, slot, others):
        """Whether someone may work a slot as well as those others."""
        if self.days_in_a_row is not None:
            if _run_through(slot, others) > self.days_in_a_row:
                return False
        if self.nights_in_a_row is not None and slot.is_night:
            nights = [other for other in others if other.is_night]
            if _run_through(slot, nights) > self.nights_in_a_row:
                return False
        return self.time_in_7_days is None or _busiest_week(slot, others) <= self.time_in_7_days


def _run_through(slot, others):
    worked = {other.day for other in others}
    first = last = slot.day
    while first - 1 in worked:
        first -= 1
    while last + 1 in worked:
        last += 1
    return last - first + 1


def _busiest_week(slot, others):
    times = [0] * 13
    for other in others:
        if abs(other.day - slot.day) <= 6:
            times[other.day - slot.day + 6] += other.length
    return slot.length + max(sum(times[first : first + 7]) for first in range(7))


@dataclass(frozen=True)
class Person:
    skills: frozenset[str]
    contracted: int
    leave: tuple[tuple[int, int], ...] = ()  # Each is a start and an end.
    last_shift_ended: int | None = None  # This is from the month before.
    last_month: tuple[Slot, ...] = ()  # These only count toward the limits.
    limits: Limits | None = None


class Scheduler:
    def __init__(self, slots, staff, rest):
        self.slots = slots
        self.staff = staff
        self.rest = rest
        self.roster = [None] * len(slots)
        self.held = [[] for _ in staff]
        self.worked = [0] * len(staff)

    def draft(self):
        """Places the pins, then gives each slot in turn to whoever is free and has had least."""
        for at, slot in enumerate(self.slots):
            if slot.pinned_to is not None:
                self._assign(at, slot.pinned_to)

        for at in self._holes():
            who = self._best_free_person(at)
            if who is not None:
                self._assign(at, who)
        return list(self.roster)

    def repair(self):
        """Goes through the holes once, and fills each that takes at most one swap."""
        uncoverable = set()
        for hole in self._holes():
            if self._fill(hole, uncoverable):
                uncoverable.clear()
        return list(self.roster)

    def _fill(self, hole, uncoverable):
        """`uncoverable` remembers the slots that nobody else is free to take."""
        free = self._best_free_person(hole)
        if free is not None:
            self._assign(hole, free)
            return True

        for who in range(len(self.staff)):
            for given_up in self.held[who]:
                if given_up in uncoverable or self.slots[given_up].pinned_to is not None:
                    continue
                if not self._can_take(who, hole, without=given_up):
                    continue
                cover = self._best_free_person(given_up)
                if cover is None:
                    uncoverable.add(given_up)
                    continue
                self._release(given_up)
                self._assign(given_up, cover)
                self._assign(hole, who)
                return True
        return False

    def _holes(self):
        holes = [at for at, who in enumerate(self.roster) if who is None]
        return sorted(holes, key=lambda at: self.slots[at].start)

    def _best_free_person(self, at):
        def load(who):
            weekends = sum(self.slots[held].is_weekend for held in self.held[who])
            share_worked = self.worked[who] / self.staff[who].contracted
            return (weekends if self.slots[at].is_weekend else 0, share_worked)

        free = (who for who in range(len(self.staff)) if self._can_take(who, at))
        return min(free, key=load, default=None)

    def _can_take(self, who, at, without=None):
        person, slot = self.staff[who], self.slots[at]
        freed = 0 if without is None else self.slots[without].length
        if slot.skill not in person.skills:
            return False
        if self.worked[who] - freed + slot.length > person.contracted:
            return False
        if any(start < slot.end and slot.start < end for start, end in person.leave):
            return False
        if person.last_shift_ended is not None and slot.start < person.last_shift_ended + self.rest:
            return False

        others = (self.slots[held] for held in self.held[who] if held != without)
        if not all(
            other.end + self.rest <= slot.start or slot.end + self.rest <= other.start
            for other in others
        ):
            return False
        if person.limits is None:
            return True

        kept = [self.slots[held] for held in self.held[who] if held != without]
        return person.limits.allow(slot, [*person.last_month, *kept])

    def _assign(self, at, who):
        self.roster[at] = who
        self.held[who].append(at)
        self.worked[who] += self.slots[at].length

    def _release(self, at):
        who = self.roster[at]
        self.roster[at] = None
        self.held[who].remove(at)
        self.worked[who] -= self.slots[at].length
