"""A slow, plain model of reading a plan, the rules, the CSV and the report.

It's written from README.md and NOTES.md, shares only the old scheduler with the program, and has
Python's own dates and time zones. It doesn't search, but replays the trades that the report lists.
"""

import math
import re
import sys
from dataclasses import dataclass
from datetime import date, datetime, timedelta
from pathlib import Path
from zoneinfo import ZoneInfo

from .program import GIVING_UP, TRADE

sys.path.insert(0, str(Path(__file__).resolve().parents[2] / "legacy"))
import old_scheduler

DAY = timedelta(days=1)
WEEKDAYS = ["mon", "tue", "wed", "thu", "fri", "sat", "sun"]
LIMITS = ["days_in_a_row", "nights_in_a_row", "hours_in_7_days"]


@dataclass
class Slot:
    day: date
    shift: dict
    skill: str
    start: int
    end: int
    pin: int | None = None

    @property
    def post(self):
        return {"date": str(self.day), "shift": self.shift["name"], "skill": self.skill}

    @property
    def is_weekend(self):
        return self.day.weekday() >= 5

    @property
    def is_night(self):
        return self.shift.get("night", False)

    def __str__(self):
        pinned = "" if self.pin is None else ", pinned"
        day = f"{self.day:%a} {self.day.day} {self.day:%b}"
        return f"{day} {self.shift['name']} ({self.skill}{pinned})"


def seconds(hours):
    return round(hours * 3600)


def runs_of(slots):
    """Splits the dates on which these slots start into runs."""
    runs = []
    for day in sorted({slot.day for slot in slots}):
        if not runs or runs[-1][-1] + DAY != day:
            runs.append([])
        runs[-1].append(day)
    return runs


def most_including(some, worked):
    """Gives the most days, nights and seconds in a run or a week that has one of `some` in it."""

    def longest(is_counted):
        days = {slot.day for slot in some if is_counted(slot)}
        runs = runs_of(filter(is_counted, worked))
        return max((len(run) for run in runs if days & set(run)), default=0)

    firsts = {slot.day - back * DAY for slot in some for back in range(7)}
    weeks = ([slot for slot in worked if 0 <= (slot.day - first).days < 7] for first in firsts)
    busiest = max((sum(slot.end - slot.start for slot in week) for week in weeks), default=0)
    return longest(lambda slot: True), longest(lambda slot: slot.is_night), busiest


def unneeded_skills(plan):
    """Lists each name and skill for which the plan has to be refused."""
    named = {need["skill"] for shift in plan["shifts"] for need in shift["needs"]}
    held = [(person["name"], skill) for person in plan["staff"] for skill in person["skills"]]
    return [(name, skill) for name, skill in held if skill not in named]


def needs_without_days(plan):
    """Lists each shift's name and need for which the plan has to be refused."""
    needs = [(shift["name"], need) for shift in plan["shifts"] for need in shift["needs"]]
    return [(name, need) for name, need in needs if need.get("days") == []]


class Ward:
    def __init__(self, plan):
        self.plan, self.staff, self.rest = plan, plan["staff"], seconds(plan["rest_hours"])
        self.names = [person["name"] for person in self.staff]
        self.contracted = [seconds(person["contracted_hours"]) for person in self.staff]
        self.leave = [[self.away(leave) for leave in person["leave"]] for person in self.staff]
        ends = [person.get("last_shift_ended") for person in self.staff]
        self.last_month = [list(map(self.past, each.get("last_month", []))) for each in self.staff]
        self.last_ended = [
            max([slot.end for slot in worked] + (self.readings(end) if end else []), default=None)
            for end, worked in zip(ends, self.last_month)
        ]
        self.limits = [plan.get("limits", {}) | person.get("limits", {}) for person in self.staff]
        self.sets_limits = bool(plan.get("limits")) or any(self.limits)

        first = date.fromisoformat(plan["month"] + "-01")
        days = [first + n * DAY for n in range(31) if (first + n * DAY).month == first.month]
        self.slots = [slot for day in days for slot in self.slots_on(day)]
        self.slots.sort(key=lambda slot: slot.start)
        for pin in plan["pins"]:
            free = (slot for slot in self.slots if slot.pin is None)
            slot = next(slot for slot in free if slot.post.items() <= pin.items())
            slot.pin = self.names.index(pin["staff"])

    def readings(self, wall):
        local = datetime.fromisoformat(wall).replace(tzinfo=ZoneInfo(self.plan["time_zone"]))
        return [int(local.replace(fold=fold).timestamp()) for fold in (0, 1)]

    def away(self, leave):
        back = date.fromisoformat(leave["last"]) + DAY
        return min(self.readings(leave["first"])), max(self.readings(str(back)))

    def slot(self, day, shift, skill):
        last_day = day if shift["end"] > shift["start"] else day + DAY
        start = min(self.readings(f"{day}T{shift['start']}"))
        return Slot(day, shift, skill, start, max(self.readings(f"{last_day}T{shift['end']}")))

    def past(self, entry):
        [shift] = [shift for shift in self.plan["shifts"] if shift["name"] == entry["shift"]]
        return self.slot(date.fromisoformat(entry["date"]), shift, "")

    def slots_on(self, day):
        for shift in self.plan["shifts"]:
            for need in shift["needs"]:
                if WEEKDAYS[day.weekday()] in need.get("days", WEEKDAYS):
                    for _ in range(need["count"]):
                        yield self.slot(day, shift, need["skill"])

    def name(self, who):
        return "" if who is None else self.names[who]

    def old_rosters(self):
        def old_slot(slot):
            day = (slot.day - date.fromisoformat(self.plan["month"] + "-01")).days + 1
            return old_scheduler.Slot(
                slot.start, slot.end, slot.skill, slot.is_weekend, slot.pin, day, slot.is_night
            )

        def old_person(who):
            days, nights, hours = map(self.limits[who].get, LIMITS)
            return old_scheduler.Person(
                self.staff[who]["skills"],
                self.contracted[who],
                self.leave[who],
                self.last_ended[who],
                tuple(map(old_slot, self.last_month[who])),
                old_scheduler.Limits(days, nights, hours and seconds(hours)),
            )

        staff = list(map(old_person, range(len(self.staff))))
        scheduler = old_scheduler.Scheduler(list(map(old_slot, self.slots)), staff, self.rest)
        return scheduler.draft(), scheduler.repair()

    def replay(self, start, entries):
        roster, labels = list(start), [str(slot) for slot in self.slots]

        def place(label, name):
            return list(zip(labels, map(self.name, roster))).index((label, name))

        for entry in entries:
            for position, line in enumerate(entry):
                if given_up := re.fullmatch(GIVING_UP, line):
                    giver, label = given_up.groups()
                    roster[place(label, giver)] = None
                    continue
                taker, label, giver = re.fullmatch(TRADE, line).groups("")
                assert bool(position) == bool(giver), line
                roster[place(label, giver)] = self.names.index(taker)
        return roster

    def held(self, roster, who):
        return [slot for slot, holder in zip(self.slots, roster) if holder == who]

    def reasons(self, roster, at, who):
        """Says why a person can't hold a slot along with their others."""
        slot, others = self.slots[at], self.held(roster[:at] + [None] + roster[at + 1 :], who)
        if slot.skill not in self.staff[who]["skills"]:
            return ["lacks the skill"]
        if any(start < slot.end and slot.start < end for start, end in self.leave[who]):
            return ["on leave"]

        found = [
            f"too close to {other}"
            for other in others
            if max(other.start - slot.end, slot.start - other.end) < self.rest
        ]
        if self.last_ended[who] and slot.start - self.last_ended[who] < self.rest:
            found.append("too little rest after last month")
        excess = sum(each.end - each.start for each in others + [slot]) - self.contracted[who]
        if excess > 0:
            found.append(f"would be {math.ceil(excess / 36) / 100:g} h over contract")

        if self.limits[who]:
            days, nights, time = most_including([slot], self.last_month[who] + others + [slot])
            max_days, max_nights, max_hours = map(self.limits[who].get, LIMITS)
            for count, noun, limit in [(days, "day", max_days), (nights, "night", max_nights)]:
                if limit is not None and count > limit:
                    run = f"{count} {noun}{'' if count == 1 else 's'}"
                    found.append(f"would work {run} in a row (limit {limit})")
            if max_hours is not None and time > seconds(max_hours):
                shown = max(round(time / 3600, 2), max_hours + 0.01)
                found.append(f"would work {shown:g} h in 7 days (limit {max_hours:g})")
        return found

    def is_essential(self, at):
        return self.slots[at].skill in self.plan.get("essential_skills", [])

    def to_give_up(self, roster, hole, who):
        """Lists what a person would give up for a hole, or gives None if they can't take it."""

        def without(places):
            return [None if at in places else holder for at, holder in enumerate(roster)]

        held = (at for at, holder in enumerate(roster) if holder == who)
        ordinary = [at for at in held if not self.is_essential(at) and self.slots[at].pin is None]
        if self.reasons(without(ordinary), hole, who):
            return None
        for places in [[]] + [[at] for at in ordinary]:
            if not self.reasons(without(places), hole, who):
                return places

        kept = without(ordinary)
        kept[hole] = who
        for at in reversed(ordinary):
            if not self.reasons(kept, at, who):
                kept[at] = who
        return [at for at in ordinary if kept[at] is None]

    def moves(self, start, max_holes=math.inf):
        """Gives the report's entries for going once through the essential holes."""
        roster, entries = list(start), []
        for hole in [at for at, who in enumerate(start) if who is None and self.is_essential(at)]:
            offers = [(who, self.to_give_up(roster, hole, who)) for who in range(len(self.staff))]
            offers = [(len(places), who, places) for who, places in offers if places is not None]
            if not offers or roster.count(None) - 1 + min(offers)[0] > max_holes:
                continue
            _, who, places = min(offers)
            roster[hole] = who
            entries.append([f"{self.names[who]} takes {self.slots[hole]}"])
            for at in places:
                roster[at] = None
                entries[-1].append(f"{self.names[who]} gives up {self.slots[at]}")
        return entries

    def check_rules(self, roster):
        for at, (slot, who) in enumerate(zip(self.slots, roster)):
            assert slot.pin in (None, who), slot
            assert who is None or not self.reasons(roster, at, who), slot

    def sheet(self, roster):
        rows = [["date", "shift", "start", "end", "skill", "staff", "note"]]
        for slot, who in zip(self.slots, roster):
            note = "HOLE" if who is None else "" if slot.pin is None else "pinned"
            shift = [slot.shift[key] for key in ("name", "start", "end")]
            rows.append([str(slot.day), *shift, slot.skill, self.name(who), note])
        return rows

    def warnings(self):
        month = self.plan["month"]
        first = date.fromisoformat(month + "-01")
        next_first = (first + 31 * DAY).replace(day=1)
        return [
            f"mend-roster: warning: {person['name']}'s leave"
            f" from {leave['first']} to {leave['last']} is outside {month}"
            for person in self.staff
            for leave in person["leave"]
            if leave["last"] < str(first) or leave["first"] > str(next_first)
        ]

    def summary(self, old, published):
        month, count = self.plan["month"], published.count(None)
        holes = "1 hole" if count == 1 else f"{count} holes"
        last = ", contracted hours and limits" if self.sets_limits else " and contracted hours"
        return [
            f"Roster for {month}: {holes}, where the old scheduler leaves {old.count(None)}.",
            f"Both rosters passed the audit of leave, rest, pins, skills{last}.",
        ]

    def coverage(self, *rosters):
        def row(label, places):
            filled = (sum(roster[at] is not None for at in places) for roster in rosters)
            return [label, str(len(places)), *map(str, filled)]

        by_shift = {}
        for at, slot in enumerate(self.slots):
            by_shift.setdefault(slot.shift["name"], []).append(at)
        return [
            ["Shift", "Needed", "Draft", "Old", "Published"],
            *(row(shift, places) for shift, places in by_shift.items()),
            row("Total", range(len(self.slots))),
        ]

    def weekends(self, roster, who):
        return sum(slot.is_weekend for slot in self.held(roster, who))

    def weekend_spread(self, old, published):
        empty = [None] * len(self.slots)
        weekend = [at for at, slot in enumerate(self.slots) if slot.is_weekend]
        people = range(len(self.staff))
        able = [who for who in people if any(not self.reasons(empty, at, who) for at in weekend)]
        if not able:
            return "Nobody has a weekend shift that they could work."

        def spread(roster):
            counts = [self.weekends(roster, who) for who in able]
            return " to ".join(map(str, sorted({min(counts), max(counts)})))

        spreads = f"old {spread(old)}, published {spread(published)}"
        return f"Weekend shifts each, among those who can work one: {spreads}."

    def fairness(self, *rosters):
        rows = [
            ["Staff", "Old weekend shifts", "Published", "Old hours", "Published", "Contracted"]
        ]
        for who, name in enumerate(self.names):
            weekends = [str(self.weekends(roster, who)) for roster in rosters]
            held = (self.held(roster, who) for roster in rosters)
            worked = [sum(slot.end - slot.start for slot in slots) for slots in held]
            hours = [f"{round(length / 3600, 2):g}" for length in [*worked, self.contracted[who]]]
            rows.append([name, *weekends, *hours])
        return rows

    def runs(self, roster):
        rows = [["Staff", "Days in a row", "Nights in a row", "Hours in 7 days"]]
        for who, name in enumerate(self.names):
            held = self.held(roster, who)
            days, nights, time = most_including(held, self.last_month[who] + held)
            rows.append([name, str(days), str(nights), f"{round(time / 3600, 2):g}"])
        return rows

    def holes(self, roster):
        lines, previous = [], None
        for number, at in enumerate((at for at, who in enumerate(roster) if who is None), 1):
            slot = self.slots[at]
            lines.append(f"{number}. {slot}")
            if slot == previous:
                lines.append("The same as above.")
                continue
            previous = slot
            lines += [
                f"{person['name']}: {'; '.join(self.reasons(roster, at, who))}"
                for who, person in enumerate(self.staff)
                if slot.skill in person["skills"]
            ] or ["Nobody on the staff has this skill."]
        return lines or ["None."]
