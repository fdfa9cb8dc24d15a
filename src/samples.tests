// Small plans for tests. Times are in hours from the start of Monday 1 February 2027.
import random
import time
import ./legacy { OldRosters }
import ./mending { Mended }
import ./plan { Duty, Holder, Limits, Person, Plan, Slot, Span }

pub const hour = 3600

pub fn span(start: Int, end: Int) -> Span { Span { start: start * hour, end: end * hour } }

pub fn slot(start: Int, skill: Str = "a", hours: Int = 8, pinned_to: Holder = none) -> Slot {
  date = time.Date.of(2027, 2, 1 + start / 24) else panic("the slot isn't in February")
  Slot {
    date,
    shift: "s{start % 24}",
    starts_at: time.TimeOfDay.from_ms_since_midnight(start % 24 * hour * 1000),
    ends_at: time.TimeOfDay.from_ms_since_midnight((start + hours) % 24 * hour * 1000),
    span: span(start, start + hours),
    skill,
    is_weekend: date.weekday() >= 6,
    is_night: start % 24 >= 22,
    pinned_to,
  }
}

// A slot on each of these days of February, at the same hour. It's a night from 22:00 on.
pub fn slots_on(days: [Int], start: Int = 9, skill: Str = "a") -> List<Slot> {
  days.map(day => slot(24 * (day - 1) + start, skill))
}

// Eight hours on each of these days of January.
pub fn january(days: [Int], start: Int = 9) -> List<Duty> {
  days.map(day => Duty {
    day: day - 31,
    span: span(24 * (day - 32) + start, 24 * (day - 32) + start + 8),
    is_night: start >= 22,
  })
}

fn skills_in(letters: Str) -> List<Text> { letters.char_list().map(letter => "{letter}") }

// The person has a skill for each letter of `skills`.
pub fn person(
  skills: Str = "a",
  hours: Int = 100,
  leave: Span? = none,
  last_shift_ended: Int? = none,
  limits: Limits = Limits {},
  last_month: [Duty] = [],
) -> Person {
  Person {
    name: "",
    skills: skills_in(skills),
    contracted: hours * hour,
    leave: if leave is some(away) { [away] } else { [] },
    last_shift_ended: last_shift_ended.map(ended => ended * hour),
    last_month: copy last_month,
    limits,
  }
}

// The staff are named P0, P1 and so on, and need 11 hours of rest. As in `person`, each letter of
// `essential` is a skill.
pub fn plan_of(slots: [Slot], staff: [Person], essential: Str = "") -> Plan {
  Plan {
    month: time.YearMonth { year: 2027, month: 2 },
    rest: 11 * hour,
    slots: copy slots,
    staff: List.filled_by(staff.size, who => Person { ..staff[who], name: "P{who}" }),
    sets_limits: staff.any(each_person => each_person.limits != Limits {}),
    essential_skills: skills_in(essential),
  }
}

// Mends a plan for which the old scheduler's draft and its repaired roster are both this one.
pub fn mended_from(plan: Plan, roster: [Holder]) -> Mended {
  mending.mend(plan, OldRosters { draft: copy roster, repaired: copy roster })
}

// Makes a crowded plan for Friday to Sunday, in which every rule gets in the way. No two of its
// pins name the same person, and each can be kept.
pub fn random_plan(seed: u32, slot_count: Size = 9, staff_count: Size = 4) -> Plan {
  var rng = random.new(seed), slots = List<Slot>(), staff = List<Person>()
  for _ in 0..slot_count {
    start = 24 * (4 + rng.below(3)) + [7, 14, 22][rng.below(3)]
    slots.push(slot(start, ["a", "b", "c"][rng.below(3)], hours: [4, 8, 8, 10][rng.below(4)]))
  }

  slots.sort_by(each_slot => each_slot.span.start)
  for who in 0..staff_count {
    skills = ["a", "ab", "bc", "ac", "abc"][rng.below(5)]
    hours = [0, 10, 16, 20, 26, 40][rng.below(6)]
    leave_start = 24 * (4 + rng.below(4))
    match rng.below(5) {
      0 => staff.push(person(skills, hours, leave: span(leave_start, leave_start + 24)))
      1 => staff.push(person(skills, hours, last_shift_ended: 24 * 4 + 6))
      2 => {
        staff.push(person("abc", hours + 10))
        slots[rng.below(slot_count)].pinned_to = who
      }
      else => staff.push(person(skills, hours))
    }
  }

  plan_of(slots, staff)
}

// Makes a crowded plan for the first nine days, in which the limits and last month get in the way.
pub fn limited_plan(seed: u32, slot_count: Size = 12, staff_count: Size = 3) -> Plan {
  var rng = random.new(seed), slots = List<Slot>(), staff = List<Person>()
  for _ in 0..slot_count {
    start = 24 * rng.below(9) + [0, 14, 22, 22][rng.below(4)]
    slots.push(slot(start, ["a", "a", "b"][rng.below(3)], hours: [4, 8, 8, 10][rng.below(4)]))
  }

  slots.sort_by(each_slot => each_slot.span.start)
  for _ in 0..staff_count {
    var limits = Limits {}
    if rng.below(3) > 0 { limits.days = 1 + rng.below(3) }
    if rng.below(3) > 0 { limits.nights = rng.below(3) }
    if rng.below(3) > 0 { limits.hours = [8, 18, 24, 30][rng.below(4)] * hour }
    last_month = january([28, 30, 31].last_items(rng.below(4)), start: [9, 22][rng.below(2)])
    skills = ["a", "ab", "ab"][rng.below(3)]
    staff.push(person(skills, [26, 100][rng.below(2)], limits: limits, last_month: last_month))
  }

  plan_of(slots, staff)
}
