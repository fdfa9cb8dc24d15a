#!/usr/bin/env python3
"""Tests the old scheduler by itself."""

import sys
import unittest
from pathlib import Path

sys.dont_write_bytecode = True
sys.path.insert(0, str(Path(__file__).resolve().parent.parent / "legacy"))

from old_scheduler import Limits, Person, Scheduler, Slot

HOUR = 3600


def slot(start, skill="a", **more):
    """Makes an eight-hour slot that starts at the given hour of the month."""
    return Slot(start * HOUR, (start + 8) * HOUR, skill, day=1 + start // 24, **more)


def person(skills="a", hours=100, **more):
    """Makes a person who has a skill for each letter."""
    return Person(frozenset(skills), hours * HOUR, **more)


def schedule(slots, staff):
    scheduler = Scheduler(slots, staff, 11 * HOUR)
    return scheduler.draft(), scheduler.repair()


class Draft(unittest.TestCase):
    def draft(self, slots, staff):
        return schedule(slots, staff)[0]

    def test_shares_out_the_work(self):
        self.assertEqual(self.draft([slot(0), slot(24), slot(48)], [person(), person()]), [0, 1, 0])

    def test_shares_out_the_weekends_first(self):
        slots = [slot(0, is_weekend=True), slot(24), slot(48), slot(72, is_weekend=True)]
        self.assertEqual(self.draft(slots, [person(hours=200), person(hours=16)]), [0, 1, 0, 1])

    def test_needs_the_full_rest(self):
        self.assertEqual(self.draft([slot(0), slot(18), slot(19)], [person()]), [0, None, 0])

    def test_needs_rest_after_last_month(self):
        staff = [person(last_shift_ended=7 * HOUR)]
        self.assertEqual(self.draft([slot(17), slot(18)], staff), [None, 0])

    def test_keeps_a_night_from_running_into_leave(self):
        staff = [person(leave=((24 * HOUR, 48 * HOUR),))]
        self.assertEqual(self.draft([slot(22), slot(48)], staff), [None, 0])

    def test_keeps_to_skills_and_hours(self):
        slots = [slot(0, "b"), slot(24), slot(48)]
        self.assertEqual(self.draft(slots, [person(hours=8)]), [None, 0, None])

    def test_places_pins_first(self):
        self.assertEqual(self.draft([slot(0), slot(8, pinned_to=0)], [person()]), [None, 0])

    def test_keeps_to_days_in_a_row(self):
        slots = [slot(24 * day) for day in range(4)]
        self.assertEqual(self.draft(slots, [person(limits=Limits(2))]), [0, 0, None, 0])
        self.assertEqual(self.draft(slots, [person(limits=Limits(0)), person()]), [1, 1, 1, 1])

    def test_counts_a_pin_later_in_the_run(self):
        slots = [slot(0), slot(24), slot(48, pinned_to=0)]
        self.assertEqual(self.draft(slots, [person(limits=Limits(2))]), [0, None, 0])

    def test_keeps_to_nights_in_a_row(self):
        slots = [slot(22 + 24 * day, is_night=day != 2) for day in range(4)]
        staff = [person(limits=Limits(nights_in_a_row=1))]
        self.assertEqual(self.draft(slots, staff), [0, None, 0, 0])

    def test_keeps_to_hours_in_7_days(self):
        slots = [slot(24 * day) for day in (0, 3, 6, 7)]
        staff = [person(limits=Limits(time_in_7_days=16 * HOUR))]
        self.assertEqual(self.draft(slots, staff), [0, 0, None, 0])

    def test_counts_last_month_toward_limits_and_not_hours(self):
        staff = [person(hours=8, limits=Limits(2), last_month=(slot(-24), slot(-48), slot(-72)))]
        self.assertEqual(self.draft([slot(0), slot(24)], staff), [None, 0])


class Repair(unittest.TestCase):
    def test_makes_a_single_swap(self):
        rosters = schedule([slot(0), slot(8, "b")], [person("ab"), person("a")])
        self.assertEqual(rosters, ([0, None], [1, 0]))

    def test_swaps_to_get_someone_within_a_limit(self):
        rosters = schedule([slot(0), slot(24, "b")], [person("ab", limits=Limits(1)), person("a")])
        self.assertEqual(rosters, ([0, None], [1, 0]))

    def test_makes_no_swap_that_breaks_a_limit(self):
        rosters = schedule([slot(0), slot(8, "b")], [person("ab"), person("a", limits=Limits(0))])
        self.assertEqual(rosters, ([0, None], [0, None]))

    def test_leaves_a_pin_alone(self):
        rosters = schedule([slot(0, pinned_to=0), slot(8, "b")], [person("ab"), person("a")])
        self.assertEqual(rosters, ([0, None], [0, None]))

    def test_misses_a_chain_of_two_swaps(self):
        slots = [slot(0, "a"), slot(1, "b"), slot(2, "c")]
        rosters = schedule(slots, [person("ab"), person("bc"), person("a")])
        self.assertEqual(rosters, ([0, 1, None], [0, 1, None]))


unittest.main()
