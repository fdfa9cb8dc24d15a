"""Makes up a month's plan for a ward of any size."""

import random
from copy import deepcopy


def make_ward(seed, teams, slack):
    """Each team adds 12 staff. `slack` is their contracted hours as a share of the hours needed."""
    rng = random.Random(seed)

    def shift(name, start, end, **needs):
        needs = [{"skill": skill, "count": count * teams} for skill, count in needs.items()]
        return {"name": name, "start": start, "end": end, "needs": needs}

    shifts = [
        shift("early", "07:00", "15:00", nurse=2, aide=1),
        shift("late", "14:00", "22:00", nurse=1, aide=1),
        shift("night", "21:30", "07:30", charge=1, aide=1),
    ]
    hours_each = 31 * (5 * 8 + 2 * 10) * slack / 12
    skills = [["charge", "nurse"]] * 3 + [["nurse"]] * 2 + [["nurse", "aide"]] * 3 + [["aide"]] * 4

    staff, pins = [], []
    for number in range(12 * teams):
        person = {
            "name": f"Person {number}",
            "skills": skills[number % 12],
            "contracted_hours": round(hours_each * rng.uniform(0.8, 1.2)),
        }
        if rng.random() < 0.4:
            first = rng.randint(1, 25)
            last = first + rng.randint(0, 6)
            person["leave"] = [{"first": f"2027-03-{first:02}", "last": f"2027-03-{last:02}"}]
        elif rng.random() < 0.3:
            person["last_shift_ended"] = "2027-03-01T07:30"
        elif number % 12 < 2:
            date = f"2027-03-{rng.randint(1, 31):02}"
            pins.append({"date": date, "shift": "early", "skill": "nurse", "staff": person["name"]})
        staff.append(person)

    return {
        "month": "2027-03",
        "time_zone": "Europe/London",
        "rest_hours": 11,
        "shifts": shifts,
        "staff": staff,
        "pins": pins,
    }


def with_limits(plan, days, nights, hours):
    """Adds the ward's limits, a few people's own, and the end of February for some of the staff."""
    plan = deepcopy(plan)
    plan["limits"] = {"days_in_a_row": days, "nights_in_a_row": nights, "hours_in_7_days": hours}
    plan["shifts"][2]["night"] = True
    for number, person in enumerate(plan["staff"]):
        if number % 7 == 3:
            person["limits"] = {"days_in_a_row": days + 1, "nights_in_a_row": number % 2}
        if number % 12 >= 2:  # These have no pins.
            shift = plan["shifts"][number % 3]["name"]
            worked = range(29 - number % 5, 29)
            person["last_month"] = [{"date": f"2027-02-{day}", "shift": shift} for day in worked]
    return plan


def ward_of_40(slack, limits=None):
    """Has the work of 48 staff, and only 40 to do it. `limits` are the days, nights and hours."""
    plan = make_ward(1, 4, slack)
    if limits:
        plan = with_limits(plan, *limits)
    plan["staff"] = [person for number, person in enumerate(plan["staff"]) if number % 6 != 5]
    return plan
