import ./audit
import ./plan { Limits, Person, Slot }
import ./samples { hour, january, person, plan_of, slot, slots_on, span }

// Describes each move as "slot>who [given up]". Only the skill e is essential.
fn described(
  slots: [Slot],
  staff: [Person],
  start: [Holder],
  max_holes: Size? = none,
) -> List<Text> {
  plan = plan_of(slots, staff, essential: "e")
  expect audit.breaches(plan, start) == []
  moved = make_moves(plan, start, max_holes)
  expect audit.breaches(plan, moved.roster) == []
  moved.moves.map(move => "{move.slot}>{move.who} {move.given_up}")
}

test "someone moves to an essential place on the shift that they're already working" {
  expect described([slot(9), slot(9, "e")], [person("ae")], [0, none]) == ["1>0 [0]"]
}

test "nobody moves to an ordinary hole, or gives up an essential or a pinned slot" {
  (held, hole) =
    each((slot(9), slot(14)), (slot(9, "e"), slot(14, "e")), (slot(9, pinned_to: 0), slot(14, "e")))
  expect described([held, hole], [person("ae")], [0, none]) == []
}

test "giving up shifts doesn't get round skills, leave or the rest after last month" {
  barred = each(person("a"), person("ae", leave: span(0, 12)), person("ae", last_shift_ended: 0))
  expect described([slot(9, "e"), slot(14)], [barred], [none, 0]) == []
}

test "a person gives up their earliest shift that's enough alone" {
  slots = [slot(0, hours: 4), slot(24, hours: 4), slot(48), slot(72, hours: 10), slot(96, "e")]
  expect described(slots, [person("ae", hours: 26)], [0, 0, 0, 0, none]) == ["4>0 [2]"]
}

test "a person gives up nothing if an earlier move has left them room" {
  slots = [slot(0), slot(24, hours: 4), slot(48, "e", hours: 4), slot(72, "e", hours: 4)]
  expect described(slots, [person("ae", hours: 12)], [0, 0, none, none]) == ["2>0 [0]", "3>0 []"]
}

test "if it takes several, a person keeps each that still fits, from their latest back" {
  // Of the 15 hours they have, 7 fit beside the hole. The third shift doesn't, but the second does.
  slots = [slot(0, hours: 4), slot(24, hours: 2), slot(48, hours: 5), slot(72, hours: 4)]
  expect described(slots + [slot(96, "e")], [person("ae", hours: 15)], [0, 0, 0, 0, none])
    == ["4>0 [0, 2]"]
}

test "shifts are given up for each kind of limit, counting last month's" {
  limits = each(Limits { days: 3 }, Limits { nights: 3 }, Limits { hours: 24 * hour })
  slots = slots_on([1], 22, "e") + slots_on([2, 20], 22)
  staff = [person("ae", limits: limits, last_month: january([30, 31], start: 22))]
  expect described(slots, staff, [none, 0, 0]) == ["0>0 [1]"]
}

test "whoever gives up fewest moves, and a tie goes to the first in the staff list" {
  slots = [slot(9), slot(9), slot(9), slot(22, "e"), slot(33)]
  staff = [person("ae"), person("ae", hours: 8), person("ae")]
  expect described(slots, staff, [0, 2, 1, none, 0]) == ["3>1 [2]"]
}

test "a move that would leave too many holes is passed over, and later ones are still made" {
  slots = [slot(9), slot(22, "e"), slot(33), slot(81), slot(94, "e")]
  roster: List<Holder> = [0, none, 0, 0, none]
  expect described(slots, [person("ae")], roster, max_holes: 3) == ["1>0 [0, 2]", "4>0 [3]"]
  expect described(slots, [person("ae")], roster, max_holes: 2) == ["4>0 [3]"]
}
