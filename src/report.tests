import ./legacy { OldRosters }
import ./mending
import ./samples { person, plan_of, slot, span }

// The hole on Saturday takes a chain of two swaps, and P3 is away all weekend.
fn weekend() -> Mended {
  slots = [slot(7, "a", hours: 4), slot(127, "a"), slot(134, "b"), slot(142, "c", hours: 9)]
  staff = [person("ab"), person("bc"), person("a"), person("a", leave: span(120, 168))]
  roster: List<Holder> = [3, 0, 1, none]
  mending.mend(plan_of(slots, staff), OldRosters { draft: [none, 0, 1, none], repaired: roster })
}

test "the summary compares the holes" {
  expect summary(weekend())
    .starts_with("Roster for 2027-02: 0 holes, where the old scheduler leaves 1.\n")
}

test "coverage is counted for each shift, in all three rosters" {
  expect coverage(weekend()).lines() == [
    "COVERAGE (slots filled)",
    "Shift  Needed  Draft  Old  Published",
    "s7          2      1    2          2",
    "s14         1      1    1          1",
    "s22         1      0    0          1",
    "Total       4      2    3          4",
  ]
}

test "the spread of weekends leaves out those who can't work any" {
  expect fairness(weekend()).lines() == [
    "WEEKEND FAIRNESS",
    "Weekend shifts each, among those who can work one: old 0 to 1, published 1.",
    "Staff  Old weekend shifts  Published  Old hours  Published  Contracted",
    "P0                      1          1          8          8         100",
    "P1                      1          1          8          9         100",
    "P2                      0          1          0         12         100",
    "P3                      0          0          4          0         100",
  ]
}

test "each chain is told from its hole onward" {
  expect trades(weekend()).lines() == [
    "TRADES (made on the draft, in this order)",
    "1. P2 takes Mon 1 Feb s7 (a)",
    "2. P1 takes Sat 6 Feb s22 (c)",
    "   P0 takes Sat 6 Feb s14 (b) from P1",
    "   P2 takes Sat 6 Feb s7 (a) from P0",
  ]
}

test "the report says when the trades start from the old roster" {
  // On the draft, P0 is given the long slot, and has no hours left for the two short ones.
  slots = [slot(0), slot(24, hours: 4), slot(48, hours: 4)]
  rosters = OldRosters { draft: [none, none, none], repaired: [none, 0, 0] }
  expect trades(mending.mend(plan_of(slots, [person(hours: 8)]), rosters)).lines()
    == ["TRADES (made on the old roster, since those on the draft left more holes)", "None."]
}

test "an empty plan has a report" {
  report = text(mending.mend(plan_of([], []), OldRosters { draft: [], repaired: [] }))
  expect report.contains("Nobody has a weekend shift") and report.contains("None.")
}

test "each hole is listed, with what stops each person" {
  slots = [slot(7, pinned_to: 0), slot(14), slot(14), slot(48, "z")]
  staff = [
    person(hours: 10),
    person(hours: 0, leave: span(0, 24)),
    person(last_shift_ended: 7),
    person("b"),
  ]
  roster: List<Holder> = [0, none, none, none]
  mended = mending.mend(plan_of(slots, staff), OldRosters { draft: roster, repaired: roster })
  expect holes(mended).lines() == [
    "HOLES (with what stops each person who has the skill)",
    "1. Mon 1 Feb s14 (a)",
    "   P0: too close to Mon 1 Feb s7 (a, pinned); would be 6 h over contract",
    "   P1: on leave",
    "   P2: too little rest after last month",
    "2. Mon 1 Feb s14 (a)",
    "   The same as above.",
    "3. Wed 3 Feb s0 (z)",
    "   Nobody on the staff has this skill.",
  ]
}
