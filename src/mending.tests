import ./legacy { OldScheduler }
import ./samples { mended_from, person, plan_of, random_plan, slot, slots_on }

fn scheduled(plan: Plan) -> OldRosters {
  :ok(rosters) = OldScheduler.schedule(plan) else panic("Python gave no answer")
  rosters
}

test "a chain of two swaps fills a hole that the old repair leaves" {
  slots = [slot(0, "a"), slot(1, "b"), slot(2, "c")]
  plan = plan_of(slots, [person("ab"), person("bc"), person("a")])
  mended = mend(plan, scheduled(plan))
  expect mended.old_rosters.repaired == [0, 1, none]
  expect mended.start == :draft and mended.published == [2, 0, 1] and mended.holes == []
}

test "if the old repair was luckier, the chains start from it" {
  // The search gives the long slot to the only person, who could have worked both short ones.
  slots = [slot(0), slot(24, hours: 4), slot(48, hours: 4), slot(72, "b")]
  plan = plan_of(slots, [person("a", hours: 8), person("b")])
  mended = mend(plan, OldRosters { draft: [none, none, none, 1], repaired: [none, 0, 0, none] })
  expect mended.start == :draft and mended.holes == [1, 2]

  luckier = mend(plan, OldRosters { draft: [none, none, none, 1], repaired: [none, 0, 0, 1] })
  expect luckier.start == :repaired and luckier.holes == [0]
}

test "an old roster that breaks a rule is refused" {
  plan = plan_of([slot(0, "b")], [person("a")])
  expect mend(plan, OldRosters { draft: [0], repaired: [none] }) fails UnsafeOldRoster { .. }
  expect mend(plan, OldRosters { draft: [none], repaired: [] }) fails UnsafeOldRoster { .. }
}

test "the published roster is its start with the listed trades, and no hole has a free taker" (
  seed: u32,
) {
  plan = random_plan(seed, slot_count: 20, staff_count: 8)
  rosters = scheduled(plan)
  mended = mend(plan, rosters)
  var replayed = if mended.start is :draft { copy rosters.draft } else { copy rosters.repaired }
  for trade in mended.first_chains.flat_map(chain => copy chain) {
    expect replayed[trade.slot] == trade.from
    replayed[trade.slot] = trade.to
  }

  expect replayed == mended.published
  for hole in mended.holes {
    for who in 0..plan.staff.size { expect audit.obstacles(plan, replayed, hole, who) != [] }
  }
}

test "a move isn't made if it would leave more holes than the old roster has, but others are" {
  slots = [slot(9), slot(22, "e"), slot(33), slot(81), slot(94, "e")]
  plan = plan_of(slots, [person("ae")], essential: "e")
  mended = mended_from(plan, [0, none, 0, 0, none])
  expect mended.rounds == [Round { moves: [Move { slot: 4, who: 0, given_up: [3] }], chains: [] }]
  expect mended.holes == [1, 3]
}

test "a move may add a hole if the first chains have filled one more than the old repair" {
  slots = [slot(9), slot(22, "e"), slot(33), slot(81)]
  plan = plan_of(slots, [person("ae")], essential: "e")
  expect mended_from(plan, [0, none, 0, none]).holes == [0, 2]
}

test "a move may add a hole if the later chains make up for it" {
  // The two days that are given up for the night leave the hours for the last slot.
  slots = [slot(9), slot(22, "e"), slot(33), slot(81)]
  plan = plan_of(slots, [person("ae", hours: 16)], essential: "e")
  mended = mended_from(plan, [0, none, 0, none])
  expect mended.first_chains == [] and mended.rounds.map(round => round.chains.size) == [1]
  expect mended.holes == [0, 2]
}

test "rounds go on until nobody moves" {
  // Friday night would add a hole, so moves are held back. Each of the nights before it then has
  // to wait until the day after it has been given up.
  slots = (slots_on([1, 2, 3, 5, 6]) + slots_on([1, 2, 3, 5], start: 22, skill: "e")).sorted_by(
    each_slot => each_slot.span.start
  )
  plan = plan_of(slots, [person("ae")], essential: "e")
  mended = mended_from(plan, [0, none, 0, none, 0, none, 0, none, 0])
  expect mended.rounds.map(round => round.moves.map(move => move.slot)) == [[5], [3], [1]]
  expect mended.holes == [0, 2, 4, 7]
}
