// What the supervisor asks for: the month's slots, and the staff who can fill them.
import time

// A length of time, or an instant counted from 1970. The range covers every year that a date can
// have. These are real seconds, so a night on which the clocks change has its true length.
pub type Seconds = Int where -1_000_000_000_000 <= it <= 1_000_000_000_000
pub type Length = Int where 0 <= it <= 1_000_000_000_000

// A sum of shifts' lengths. The range leaves room to add two of them.
pub type Total = Int where -4_000_000_000_000_000_000 <= it <= 4_000_000_000_000_000_000

pub fn as_total(seconds: Int) -> Total {
  Total.of(seconds) else panic("one person's shifts come to over 100 billion years")
}

// A span includes its start and not its end.
pub data Span { start: Seconds, end: Seconds } where start < end

pub fn Span.length(self) -> Int { @end - @start }

fn Span.is_within(self, margin: Length, other: Span) -> Bool {
  @start < other.end + margin and other.start < @end + margin
}

// A roster is a list with a Holder for each slot: a position in the staff list, or none for a hole.
pub type Holder = Size?

// One person's place on one shift. A shift that needs three nurses has three slots.
pub data Slot {
  date: time.Date,
  shift: Text,
  starts_at: time.TimeOfDay,
  ends_at: time.TimeOfDay,
  span: Span,
  skill: Text,
  is_weekend: Bool,
  pinned_to: Holder,
}

pub data Person {
  name: Text,
  skills: List<Text>,
  contracted: Length,
  leave: List<Span>,
  last_shift_ended: Seconds?,  // in the month before
}

pub fn Person.is_on_leave(self, shift: Span) -> Bool {
  @leave.any(leave => shift.is_within(0, leave))
}

pub fn Person.is_resting_from_last_month(self, shift: Span, rest: Length) -> Bool {
  @last_shift_ended is some(ended) and shift.start < ended + rest
}

// Whether the person could work this slot if they had no other shifts this month.
pub fn Person.could_work(self, slot: Slot, rest: Length) -> Bool {
  @skills.has(slot.skill)
    and slot.span.length() <= @contracted
    and not @is_on_leave(slot.span)
    and not @is_resting_from_last_month(slot.span, rest)
}

// The slots are in order of their starts.
pub data Plan { month: time.YearMonth, rest: Length, slots: List<Slot>, staff: List<Person> }

// Whether someone who held both slots would get less than the required rest.
pub fn Plan.are_too_close(self, first: Size, second: Size) -> Bool {
  @slots[first].span.is_within(@rest, @slots[second].span)
}
