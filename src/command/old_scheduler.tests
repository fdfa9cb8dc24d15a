// Nothing is published unless the old scheduler gives two rosters that keep the rules.
import glue
import sim
import ../legacy { OldRosters, OldScheduler }
import ../main { failure }
import ../plan { Holder, Plan }
import ./plans { Limits, saturdays, weekends }

with main

// The old scheduler's next draft and repaired roster will both be this one.
fn answer_next_with(roster: [Holder]) {
  OldScheduler.schedule.answer_next(:ok(OldRosters { draft: copy roster, repaired: copy roster }))
}

test "nothing is published if the old scheduler gives no answer" {
  OldScheduler.schedule.answer_next(each(:timed_out, :canceled, :malformed))
  expect failure(saturdays) == ["mend-roster: the old scheduler failed: it gave no answer"]
}

test "nothing is published if the old scheduler fails" {
  OldScheduler.schedule.answer_next(:failed(glue.LibraryError { message: "oops" }))
  expect failure(saturdays) == ["mend-roster: the old scheduler failed: oops"]
}

// A call into Python panics if its process dies, as when it's killed for using too much memory.
type Killed {}

Killed is OldScheduler {
  fn schedule(self, _plan: Plan) -> OldScheduler.schedule { panic("its process ended") }
}

test "nothing is published if the old scheduler's process dies" with OldScheduler = Killed {} {
  sim.allow_panics(1)
  expect failure(saturdays) == ["mend-roster: the old scheduler failed: it crashed"]
}

test "nothing is published if the old scheduler's rosters don't fit the plan" {
  answer_next_with([])
  expect failure(saturdays)[1..] == ["  the roster doesn't match the plan's slots and staff"]
}

test "nothing is published if the old scheduler breaks a rule" {
  var roster: List<Holder> = List.filled(12, none)
  roster[8] = 1
  answer_next_with(roster)
  expect failure(saturdays) == [
    "mend-roster: the old scheduler broke the rules",
    "  Ben can't work Sat 20 Feb night (charge): on leave",
    "  Sat 27 Feb late (nurse, pinned) isn't held by the person who's pinned to it",
  ]
}

test "nothing is published if the old scheduler breaks a limit" {
  var plan = copy weekends
  plan.staff[0].limits = Limits { days_in_a_row: 1 }
  answer_next_with([0, 0, none, none, none, none, none, none])
  expect failure(plan)[1]
    == "  Ana can't work Sat 6 Mar late (nurse): would work 2 days in a row (limit 1)"
}
