// Writes plans for the tests of the whole command, so that each test says only what it varies.
//
// These types spell out the file's format again on purpose, and share nothing with plan_file.stet.
// A field that's none is left out of the file.
import json { Json }

pub data Ward is Json {
  month: Text = "2027-02",
  time_zone: Text = "Europe/London",
  rest_hours: Int = 11,
  limits: Limits? = none,
  essential_skills: List<Text>? = none,
  shifts: List<Shift>,
  staff: List<Person>,
  pins: List<Pin>? = none,
}

pub data Shift { name: Text, start: Text, end: Text, night: Bool? = none, needs: List<Need> }
pub data Need { skill: Text, count: Int, days: List<Text>? }

pub data Person {
  name: Text,
  skills: List<Text>,
  contracted_hours: Int,
  leave: List<Leave>? = none,
  last_shift_ended: Text? = none,
  last_month: List<PastShift>? = none,
  limits: Limits? = none,
}

pub data Limits {
  days_in_a_row: Int? = none,
  nights_in_a_row: Int? = none,
  hours_in_7_days: F64? = none,
}

pub data Leave { first: Text, last: Text }
pub data PastShift { date: Text, shift: Text }
pub data Pin { date: Text, shift: Text, skill: Text, staff: Text }

pub fn Ward.json(self) -> Text { json.encode(self) }

fn words_in(text: Str) -> List<Text> { text.words().map(word => "{word}") }

// The days are words, as in "mon tue". With none, it's a need for every day.
pub fn need(skill: Str, days: Str? = none, count: Int = 1) -> Need {
  Need { skill, count, days: days.map(listed => words_in(listed)) }
}

// The times are written as in "09:00-17:00".
pub fn shift(name: Str, times: Str, needs: [Need], is_night: Bool? = none) -> Shift {
  Shift { name, start: times[..5], end: times[6..], night: is_night, needs: copy needs }
}

pub fn day(needs: [Need]) -> Shift { shift("day", "09:00-17:00", needs) }
pub fn late(needs: [Need]) -> Shift { shift("late", "14:00-22:00", needs) }

// It isn't marked as a night, which only matters to limits.
pub fn night(needs: [Need]) -> Shift { shift("night", "22:00-06:00", needs) }

// The skills are words, as in "nurse charge".
pub fn person(name: Str, skills: Str = "nurse", hours: Int = 160) -> Person {
  Person { name, skills: words_in(skills), contracted_hours: hours }
}

pub fn Person.on_leave(self, first: Str, last: Str) -> Person {
  Person { ..self, leave: (@leave else []) + [Leave { first, last }] }
}

// Gives the person this shift on each of these dates of last month.
pub fn Person.having_worked(self, shift_name: Str, dates: [Str]) -> Person {
  Person { ..self, last_month: dates.map(date => PastShift { date, shift: shift_name }) }
}

// On the 6th, the draft gives the day to Ana and the late to Ben, who alone can work the night.
pub const saturdays = Ward {
  time_zone: "UTC",
  shifts: [
    shift("day", "07:00-15:00", [need("aide", "sat")]),
    late([need("nurse", "sat")]),
    shift("night", "22:00-07:00", [need("charge", "sat")]),
  ],
  staff: [
    person("Ana", "aide nurse", hours: 40),
    person("Ben", "nurse charge", hours: 40).on_leave("2027-02-21", "2027-02-21"),
    person("Zoë", "aide", hours: 24),
  ],
  pins: [Pin { date: "2027-02-27", shift: "late", skill: "nurse", staff: "Ben" }],
}

// London's clocks go forward in the night between Saturday the 27th and Sunday the 28th.
pub const weekends = Ward {
  month: "2027-03",
  shifts: [late([need("nurse", "sat")]), day([need("nurse", "sun")])],
  staff: [person("Ana")],
}

// On Mondays, Ana can work the day or take charge of the night, but not both.
pub const day_or_night = Ward {
  essential_skills: ["charge"],
  shifts: [day([need("nurse", "mon")]), night([need("charge", "mon")])],
  staff: [person("Ana", "nurse charge")],
}
