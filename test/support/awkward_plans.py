"""Makes up small plans that are awkward in every way that the format allows."""

import random
from copy import deepcopy
from datetime import date

from .model import DAY, WEEKDAYS, Ward, needs_without_days, unneeded_skills

# Each has a day of note, which is mostly when the clocks change. They're in the past, so that
# Python's copy of the zone database agrees with Stet's.
MONTHS = [
    ("UTC", date(2024, 2, 29)),
    ("Asia/Kolkata", date(2023, 12, 31)),
    ("Europe/London", date(2024, 3, 31)),
    ("Europe/London", date(2024, 10, 27)),
    ("America/Havana", date(2024, 3, 10)),  # Midnight is skipped.
    ("America/Havana", date(2020, 11, 1)),  # Midnight comes twice.
    ("America/Santiago", date(2024, 4, 7)),  # The hour before midnight comes twice.
    ("Australia/Lord_Howe", date(2023, 10, 1)),  # The change is half an hour.
]
TIMES = ["00:00", "00:30", "01:30", "02:10", "07:00", "14:20", "22:00", "23:30"]
SKILLS = ["aide", "nurse", "charge"]
NAMES = ["Ana", "Zoë", "Lee, Jo", 'Al "Doc" Roy', "O'Neil", "Total", "HOLE"]


def add_limits(rng, plan):
    def limits():
        choices = {"days_in_a_row": [0, 1, 2, 3, 6, 1000], "hours_in_7_days": [0, 8.33, 37.5, 60]}
        if any(shift["night"] for shift in plan["shifts"]):
            choices["nights_in_a_row"] = [0, 1, 2, 4]
        return {field: rng.choice(some) for field, some in choices.items() if rng.random() < 0.5}

    for shift in plan["shifts"]:
        shift["night"] = rng.random() < 0.5
    if rng.random() < 0.7:
        plan["limits"] = limits()

    first_day = date.fromisoformat(plan["month"] + "-01")
    for person in plan["staff"]:
        if rng.random() < 0.4:
            person["limits"] = limits()
        person["last_month"] = [
            {"date": str(first_day - back * DAY), "shift": shift["name"]}
            for back in range(1, rng.choice([1, 3, 9, 29]))
            for shift in plan["shifts"]
            if rng.random() < 0.6
        ]
        rng.shuffle(person["last_month"])


def odd_plan(seed, has_limits):
    """It may have the slips that `corrected` takes out."""
    rng = random.Random(seed)
    zone, noted = MONTHS[seed % len(MONTHS)]
    first_day = noted.replace(day=1)

    def need():
        need = {"skill": rng.choice(SKILLS), "count": rng.choice([0, 1, 1, 2])}
        if rng.random() < 0.7:
            need["days"] = rng.sample(WEEKDAYS, rng.randint(0, 5))
        return need

    def shift(name):
        needs = [need() for _ in range(rng.randint(1, 3))]
        return {"name": name, "start": rng.choice(TIMES), "end": rng.choice(TIMES), "needs": needs}

    def leave():
        day = rng.choice([first_day, noted - DAY, noted, first_day + rng.randint(-1, 31) * DAY])
        before, after = rng.choices([0, 0, 0, 1, 5], k=2)
        return {"first": str(day - before * DAY), "last": str(day + after * DAY)}

    def person(name):
        person = {
            "name": name,
            "skills": rng.sample(SKILLS, rng.randint(1, 3)),
            "contracted_hours": rng.choice([0, 37.33, 80, 150.5, 400]),
            "leave": [leave() for _ in range(rng.randint(0, 3))],
        }
        if rng.random() < 0.4:
            person["last_shift_ended"] = f"{first_day}T{rng.choice(TIMES)}"
        return person

    plan = {
        "month": f"{noted:%Y-%m}",
        "time_zone": zone,
        "rest_hours": rng.choice([0, 11, 11.25, 30]),
        "shifts": [shift(name) for name in ["ward", "on call", "clinic"][: rng.randint(1, 3)]],
        "staff": [person(name) for name in rng.sample(NAMES, rng.randint(0, len(NAMES)))],
        "pins": [],
    }

    if has_limits:
        # In the month after, the day of note is among last month's.
        plan["month"] = f"{first_day + rng.choice([0, 0, 31]) * DAY:%Y-%m}"
        add_limits(rng, plan)

    # The pins are ones that can be kept, since the plan would be refused otherwise.
    ward = Ward(plan)
    pinned = [None] * len(ward.slots)
    for at in rng.sample(range(len(pinned)), len(pinned) // 8):
        free = [who for who in range(len(ward.staff)) if not ward.reasons(pinned, at, who)]
        if free:
            pinned[at] = rng.choice(free)
            plan["pins"].append(ward.slots[at].post | {"staff": ward.name(pinned[at])})
    return plan


def with_skills_named(plan):
    """Returns a copy that keeps each skill that no need names, by a need for nobody."""
    plan = deepcopy(plan)
    needs = [{"skill": skill, "count": 0} for _, skill in unneeded_skills(plan)]
    plan["shifts"][-1]["needs"] += needs
    return plan


def without_empty_days(plan, count=None):
    """Returns a copy whose needs with no days are for nobody: the first `count`, or else all."""
    plan = deepcopy(plan)
    for _, need in needs_without_days(plan)[:count]:
        del need["days"]
        need["count"] = 0
    return plan


def corrected(plan):
    return without_empty_days(with_skills_named(plan))
