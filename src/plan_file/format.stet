// What a plan's file may hold. Whatever is wrong with one field by itself is refused by its type.
part of plan_file

type Name = Text where is_name(it), "can't be blank, or hold a control character"
type Hundredths = Decimal(2)
type Hours = Hundredths where 0 <= it <= 10_000
type RunLength = Int where 0 <= it <= 1000
type Month = time.YearMonth where it.year >= 1, "can't be in the year 0, which Python lacks"
type Weekday = mon | tue | wed | thu | fri | sat | sun

data PlanFile is Json {
  month: Month,
  time_zone: Text,
  rest_hours: Hours,
  limits: WrittenLimits = WrittenLimits {},
  essential_skills: List<Text> = [],
  shifts: List<Shift>,
  staff: List<Employee>,
  pins: List<Pin> = [],
}

data Shift {
  name: Name,
  start: time.TimeOfDay,
  end: time.TimeOfDay,
  night: Bool = false,
  needs: List<Need>,
}
  where start.second == 0 and start.ms == 0 and end.second == 0 and end.ms == 0,
    "must start and end on a whole minute"

fn Shift.ends_next_day(self) -> Bool { @end <= @start }

data Need { skill: Name, count: u16, days: List<Weekday>? }

data Employee {
  name: Name,
  skills: List<Name>,
  contracted_hours: Hours,
  leave: List<Leave> = [],
  last_shift_ended: ShiftEnd?,
  last_month: List<PastShift> = [],
  limits: WrittenLimits = WrittenLimits {},
}

data WrittenLimits {
  days_in_a_row: RunLength? = none,
  nights_in_a_row: RunLength? = none,
  hours_in_7_days: Hours? = none,
}

data PastShift { date: time.Date, shift: Text }

// A LocalTime alone would take a missing time for midnight, which would cut someone's rest short.
data ShiftEnd { wall: zone.LocalTime }

ShiftEnd is Shown {
  fn text(self) -> Text { "{@wall}" }
}

ShiftEnd is FromText {
  misfit = "must be a date and a time, with no zone or fraction, such as 2027-03-01T07:30"

  fn read(text: Str) -> ShiftEnd? {
    wall = try zone.LocalTime.read(text)
    has_minutes = text.has(':')
    if has_minutes and wall.time.ms == 0 { ShiftEnd { wall } } else { none }
  }
}

data Leave { first: time.Date, last: time.Date } where first <= last, "ends before it starts"
data Pin { date: time.Date, shift: Name, skill: Name, staff: Name }

fn is_name(text: Str) -> Bool {
  not name_key(text).is_empty() and not text.char_list().any(c => c.is_unsafe_to_print())
}

// Names have the same key if they differ only in case, in spacing or in what can't be seen.
fn name_key(name: Str) -> Text {
  var visible = ""
  for c in name.chars {
    if not unicode.is_default_ignorable(c) { visible.push_char(c) }
  }

  unicode.name_key(unicode.words(visible).join(" "))
}

fn seconds_in(hours: Hours) -> Int { hours.units * 36 }
