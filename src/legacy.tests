// These tests call the real Python.
import ./audit
import ./samples { limited_plan, person, plan_of, random_plan, slot }

test "both of the old scheduler's rosters come back" {
  plan = plan_of([slot(0, "a"), slot(8, "b")], [person("ab"), person("a")])
  expect OldScheduler.schedule(plan) == :ok(OldRosters { draft: [0, none], repaired: [1, 0] })
}

test "the old scheduler's rosters pass the audit" {
  for seed in 0..500 {
    plan = random_plan(u32(seed))
    :ok(rosters) = OldScheduler.schedule(plan) else panic("Python gave no answer")
    expect audit.breaches(plan, rosters.draft) == []
    expect audit.breaches(plan, rosters.repaired) == []
  }
}

test "the old scheduler keeps the limits, and its draft passes over nobody whom they allow" {
  for seed in 0..500 {
    plan = limited_plan(u32(seed))
    :ok(rosters) = OldScheduler.schedule(plan) else panic("Python gave no answer")
    expect audit.breaches(plan, rosters.draft) == []
    expect audit.breaches(plan, rosters.repaired) == []
    for at, holder in rosters.draft {
      if holder is not none { continue }
      for who in 0..plan.staff.size { expect audit.obstacles(plan, rosters.draft, at, who) != [] }
    }
  }
}
