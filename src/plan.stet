// What the supervisor asks for: the month's slots, and the staff who can fill them.
import time
import ./diary { Diary }

// A length of time, or an instant counted from 1970. The range covers every year that a date can
// have. These are real seconds, so a night on which the clocks change has its true length.
pub type Seconds = Int where -1_000_000_000_000 <= it <= 1_000_000_000_000
pub type Length = Int where 0 <= it <= 1_000_000_000_000

// A sum of shifts' lengths. The range leaves room to add two of them.
pub type Total = Int where -4_000_000_000_000_000_000 <= it <= 4_000_000_000_000_000_000

pub fn as_total(seconds: Int) -> Total {
  Total.of(seconds) else panic("one person's shifts come to over 100 billion years")
}

// A span includes its start and not its end.
pub data Span { start: Seconds, end: Seconds } where start < end

pub fn Span.length(self) -> Int { @end - @start }

fn Span.is_within(self, margin: Length, other: Span) -> Bool {
  // This is the search's busiest line, and one comparison is easier to predict than two.
  max(@start - other.end, other.start - @end) < margin
}

// A roster is a list with a Holder for each slot: a position in the staff list, or none for a hole.
pub type Holder = Size?

// A day of this month. Those of last month count back from its last, which is 0.
pub type Day = Int where -30 <= it <= 31

// A shift as the limits see it. It counts wholly on the day that it starts.
pub data Duty { day: Day, span: Span, is_night: Bool }

// A diary has a page for each Day, and six more on either side, so that any week of theirs fits.
pub const diary_pages = 6 + 62 + 6
pub const day_zero = 6 + 30  // the page for last month's last day
pub type Page = Int where 6 <= it < diary_pages - 6

pub fn Duty.page(self) -> Page { day_zero + @day }

// What can be limited: days in a row, nights in a row, and the time worked in seven days.
pub type Measure = days | nights | hours

// As everywhere in a plan, the hours are in seconds.
pub data Limits { days: Length? = none, nights: Length? = none, hours: Length? = none }

pub fn Limits.on(self, measure: Measure) -> Length? {
  match measure {
    :days => @days
    :nights => @nights
    :hours => @hours
  }
}

// Whether these limits allow a shift doesn't depend on any that's more days away than this.
pub fn Limits.reach(self) -> Int {
  max(max(@days else 0, @nights else 0), if @hours is none { 0 } else { 6 })
}

// One person's place on one shift. A shift that needs three nurses has three slots.
pub data Slot {
  date: time.Date,
  shift: Text,
  starts_at: time.TimeOfDay,
  ends_at: time.TimeOfDay,
  span: Span,
  skill: Text,
  is_weekend: Bool,
  is_night: Bool,
  pinned_to: Holder,
}

pub fn Slot.duty(self) -> Duty { Duty { day: @date.day, span: @span, is_night: @is_night } }

// Two places on one date's shift, in one skill, are the same work to whoever is on it, even if one
// of them is pinned.
pub fn Slot.is_same_work(self, other: Slot) -> Bool {
  @date == other.date and @shift == other.shift and @skill == other.skill
}

// Twins are the same work with the same pin, or with none, so no rule can tell them apart.
pub fn Slot.is_twin_of(self, other: Slot) -> Bool { self == other }

pub data Person {
  name: Text,
  skills: List<Text>,
  contracted: Length,
  leave: List<Span>,
  last_shift_ended: Seconds?,  // in the month before, whether or not last_month lists it
  last_month: List<Duty>,
  limits: Limits,
}

pub fn Person.is_on_leave(self, shift: Span) -> Bool {
  @leave.any(leave => shift.is_within(0, leave))
}

pub fn Person.is_resting_from_last_month(self, shift: Span, rest: Length) -> Bool {
  @last_shift_ended is some(ended) and shift.start < ended + rest
}

// Whether the person could work this slot if they had no other shifts this month.
pub fn Person.could_work(self, slot: Slot, rest: Length) -> Bool {
  @skills.has(slot.skill)
    and slot.span.length() <= @contracted
    and not @is_on_leave(slot.span)
    and not @is_resting_from_last_month(slot.span, rest)
    and Diary(@last_month).allows(slot.duty(), @limits)
}

pub data Plan {
  month: time.YearMonth,
  rest: Length,
  // These are in order of their starts, and then of the file's shifts and needs. So twins aren't
  // always neighbors, since a shift may list a skill twice with another between.
  slots: List<Slot>,
  staff: List<Person>,
  // Whether the ward has a limit, even with no staff, or anyone has their own. If so, the report
  // speaks of limits, and the search takes a shortcut that can miss a chain (chains.stet).
  sets_limits: Bool,
  essential_skills: List<Text>,
}

// A slot that isn't essential is ordinary.
pub fn Plan.is_essential(self, at: Size) -> Bool { @essential_skills.has(@slots[at].skill) }

// Whether someone who held both slots would get less than the required rest.
pub fn Plan.are_too_close(self, first: Size, second: Size) -> Bool {
  @slots[first].span.is_within(@rest, @slots[second].span)
}
