// Small plans for tests. Times are in hours from the start of Monday 1 February 2027.
import time
import ./plan { Holder, Person, Plan, Slot, Span }

pub const hour = 3600

pub fn span(start: Int, end: Int) -> Span { Span { start: start * hour, end: end * hour } }

pub fn slot(start: Int, skill: Str = "a", hours: Int = 8, pinned_to: Holder = none) -> Slot {
  date = time.Date.of(2027, 2, 1 + start / 24) else panic("the slot isn't in February")
  Slot {
    date,
    shift: "s{start % 24}",
    starts_at: time.TimeOfDay.from_ms_since_midnight(start % 24 * hour * 1000),
    ends_at: time.TimeOfDay.from_ms_since_midnight((start + hours) % 24 * hour * 1000),
    span: span(start, start + hours),
    skill,
    is_weekend: date.weekday() >= 6,
    pinned_to,
  }
}

// The person has a skill for each letter of `skills`.
pub fn person(
  skills: Str = "a",
  hours: Int = 100,
  leave: Span? = none,
  last_shift_ended: Int? = none,
) -> Person {
  Person {
    name: "",
    skills: skills.char_list().map(letter => "{letter}"),
    contracted: hours * hour,
    leave: if leave is some(away) { [away] } else { [] },
    last_shift_ended: last_shift_ended.map(ended => ended * hour),
  }
}

// The staff are named P0, P1 and so on, and need 11 hours of rest.
pub fn plan_of(slots: [Slot], staff: [Person]) -> Plan {
  Plan {
    month: time.YearMonth { year: 2027, month: 2 },
    rest: 11 * hour,
    slots: copy slots,
    staff: List.filled_by(staff.size, who => Person { ..staff[who], name: "P{who}" }),
  }
}
