import ./legacy { OldRosters }
import ./mending
import ./plan { Limits }
import ./samples { hour, january, mended_from, person, plan_of, slot, slots_on, span }

// The hole on Saturday takes a chain of two swaps, and P3 is away all weekend.
fn weekend() -> Mended {
  slots = [slot(7, "a", hours: 4), slot(127, "a"), slot(134, "b"), slot(142, "c", hours: 9)]
  staff = [person("ab"), person("bc"), person("a"), person("a", leave: span(120, 168))]
  roster: List<Holder> = [3, 0, 1, none]
  mending.mend(plan_of(slots, staff), OldRosters { draft: [none, 0, 1, none], repaired: roster })
}

test "the summary compares the holes" {
  expect summary(weekend())
    .starts_with("Roster for 2027-02: 0 holes, where the old scheduler leaves 1.\n")
}

test "coverage is counted for each shift, in all three rosters" {
  expect coverage(weekend()).lines() == [
    "COVERAGE (slots filled)",
    "Shift  Needed  Draft  Old  Published",
    "s7          2      1    2          2",
    "s14         1      1    1          1",
    "s22         1      0    0          1",
    "Total       4      2    3          4",
  ]
}

test "the spread of weekends leaves out those who can't work any" {
  expect fairness(weekend()).lines() == [
    "WEEKEND FAIRNESS",
    "Weekend shifts each, among those who can work one: old 0 to 1, published 1.",
    "Staff  Old weekend shifts  Published  Old hours  Published  Contracted",
    "P0                      1          1          8          8         100",
    "P1                      1          1          8          9         100",
    "P2                      0          1          0         12         100",
    "P3                      0          0          4          0         100",
  ]
}

test "each chain is told from its hole onward" {
  expect trades(weekend()).lines() == [
    "TRADES (made on the draft, in this order)",
    "1. P2 takes Mon 1 Feb s7 (a)",
    "2. P1 takes Sat 6 Feb s22 (c)",
    "   P0 takes Sat 6 Feb s14 (b) from P1",
    "   P2 takes Sat 6 Feb s7 (a) from P0",
  ]
}

test "the report says when the trades start from the old roster" {
  // On the draft, P0 is given the long slot, and has no hours left for the two short ones.
  slots = [slot(0), slot(24, hours: 4), slot(48, hours: 4)]
  rosters = OldRosters { draft: [none, none, none], repaired: [none, 0, 0] }
  expect trades(mending.mend(plan_of(slots, [person(hours: 8)]), rosters)).lines()
    == ["TRADES (made on the old roster, since those on the draft left more holes)", "None."]
}

test "an empty plan has a report" {
  report = text(mended_from(plan_of([], []), []))
  expect report.contains("Nobody has a weekend shift") and report.contains("None.")
}

test "each hole is listed, with what stops each person" {
  slots = [slot(7, pinned_to: 0), slot(14), slot(14), slot(48, "z")]
  staff = [
    person(hours: 10),
    person(hours: 0, leave: span(0, 24)),
    person(last_shift_ended: 7),
    person("b"),
  ]
  expect holes(mended_from(plan_of(slots, staff), [0, none, none, none])).lines() == [
    "HOLES (with what stops each person who has the skill)",
    "1. Mon 1 Feb s14 (a)",
    "   P0: too close to Mon 1 Feb s7 (a, pinned); would be 6 h over contract",
    "   P1: on leave",
    "   P2: too little rest after last month",
    "2. Mon 1 Feb s14 (a)",
    "   The same as above.",
    "3. Wed 3 Feb s0 (z)",
    "   Nobody on the staff has this skill.",
  ]
}

test "everyone's runs are given, among those that include a shift of this month" {
  nights = january([28, 29, 30, 31], start: 22)
  staff = [
    person(last_month: nights),
    person(last_month: nights),
    person(last_month: nights),
    person(limits: Limits { days: 1 }, last_month: nights),
  ]
  slots = [slot(20), slot(22, hours: 4)] + slots_on([20, 21], start: 22)
  expect runs(mended_from(plan_of(slots, staff), [0, 1, 2, 2])).lines() == [
    "RUNS OF WORK (the most for each person, in the published roster)",
    "Staff  Days in a row  Nights in a row  Hours in 7 days",
    "P0                 5                0               40",
    "P1                 5                5               36",
    "P2                 2                2               16",
    "P3                 0                0                0",
  ]
}

test "the report only speaks of limits if the plan sets one" {
  days: Int? = each(none, 1000)
  staff = [person(limits: Limits { days }, last_month: january([31]))]
  report = text(mended_from(plan_of([slot(9)], staff), [0]))
  expect report.contains("skills, contracted hours and limits.\n") == (days is not none)
  expect report.contains("skills and contracted hours.\n") == (days is none)
  expect report.contains("RUNS OF WORK") == (days is not none)
}

test "the spread of weekends leaves out anyone whom a limit bars from them all" {
  barred = each(
    person(limits: Limits { nights: 0 }),
    person(limits: Limits { hours: 15 * hour }, last_month: january([31])),
  )
  expect weekend_spread(mended_from(plan_of(slots_on([6], start: 22), [person(), barred]), [0]))
    .ends_with("old 1, published 1.")
  expect weekend_spread(mended_from(plan_of(slots_on([7]), [person(), barred]), [0]))
    .ends_with("old 0 to 1, published 0 to 1.")
}

test "a hole's limits come after its other reasons, and leave is still given alone" {
  limits = Limits { days: 1, nights: 0, hours: 12 * hour }
  staff = [person(hours: 8, limits: limits), person(leave: span(24, 48), limits: limits)]
  lines = holes(mended_from(plan_of([slot(9, pinned_to: 0), slot(46)], staff), [0, none])).lines()
  expect lines[2].split_text("; ").list() == [
    "   P0: would be 8 h over contract",
    "would work 2 days in a row (limit 1)",
    "would work 1 night in a row (limit 0)",
    "would work 16 h in 7 days (limit 12)",
  ]
  expect lines[3..] == ["   P1: on leave"]
}

test "the first chains, the moves and the later chains are numbered together" {
  slots = [slot(9), slot(22, "e"), slot(33), slot(81)]
    + slots_on([5, 6, 7, 8, 9, 10, 11, 12, 13], skill: "b")
  plan = plan_of(slots, [person("ae", hours: 16), person("b")], essential: "e")
  var roster: List<Holder> = [0, none, 0]
  roster.grow_to(slots.size, none)
  expect trades(mended_from(plan, roster)).lines()[9..] == [
    "9. P1 takes Sat 13 Feb s9 (b)",
    "10. P0 takes Mon 1 Feb s22 (e)",
    "    P0 gives up Mon 1 Feb s9 (a)",
    "    P0 gives up Tue 2 Feb s9 (a)",
    "11. P0 takes Thu 4 Feb s9 (a)",
  ]
}
