// What the supervisor asks for: the month's slots, and the staff who can fill them.
import time

// A length of time, or an instant counted from 1970. The range covers every year that a date can
// have. These are real seconds, so a night on which the clocks change has its true length.
pub type Seconds = Int where -1_000_000_000_000 <= it <= 1_000_000_000_000
pub type Length = Int where 0 <= it <= 1_000_000_000_000

// A span includes its start and not its end.
pub data Span { start: Seconds, end: Seconds } where start < end

pub fn Span.length(self) -> Int { @end - @start }

// One person's place on one shift. A shift that needs three nurses has three slots.
pub data Slot {
  date: time.Date,
  shift: Text,
  starts_at: time.TimeOfDay,
  ends_at: time.TimeOfDay,
  span: Span,
  skill: Text,
  is_weekend: Bool,
  pinned_to: Size?,  // a position in the staff list
}

pub data Person {
  name: Text,
  skills: List<Text>,
  contracted: Length,
  leave: List<Span>,
  last_shift_ended: Seconds?,  // in the month before
}

// The slots are in order of their starts.
pub data Plan { month: time.YearMonth, rest: Length, slots: List<Slot>, staff: List<Person> }
