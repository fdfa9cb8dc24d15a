// The supervisor's report, which sets the published roster beside the old scheduler's.
import unicode
import ./audit { Obstacle }
import ./mending { Mended }
import ./plan { Holder, Plan }
import ./wording

pub fn text(mended: Mended) -> Text {
  // Each hole has a numbered line.
  claim every index, hole in mended.holes {
    result.contains("{index + 1}. {wording.slot(mended.plan.slots[hole])}\n")
  }

  [summary(mended), coverage(mended), fairness(mended), trades(mended), holes(mended)].join("\n")
}

fn summary(mended: Mended) -> Text {
  old_holes = mended.old_rosters.repaired.count(holder => holder is none).with_commas()
  new_holes = mended.holes.size.with_noun("hole", "holes")
  """
    Roster for {mended.plan.month}: {new_holes}, where the old scheduler leaves {old_holes}.
    Both rosters passed the audit of leave, rest, pins, skills and contracted hours.

    """
}

fn coverage(mended: Mended) -> Text {
  var shifts = List<Text>()
  for slot in mended.plan.slots { shifts.push_unique(slot.shift) }

  var rows: List<List<Text>> = [["Shift", "Needed", "Draft", "Old", "Published"]]
  for shift in shifts { rows.push(coverage_row(mended, shift)) }
  rows.push(coverage_row(mended, none))
  "COVERAGE (slots filled)\n{numbers_table(rows)}"
}

// Counts one shift's slots, or with no shift, the whole month's.
fn coverage_row(mended: Mended, shift: Str?) -> List<Text> {
  is_counted = mended.plan.slots.map(slot => shift is none or shift == slot.shift[..])
  [
    shift else "Total",
    "{is_counted.count(counted => counted)}",
    "{filled(mended.old_rosters.draft, is_counted)}",
    "{filled(mended.old_rosters.repaired, is_counted)}",
    "{filled(mended.published, is_counted)}",
  ]
}

fn filled(roster: [Holder], is_counted: [Bool]) -> Int {
  var count = 0
  for at, holder in roster {
    if is_counted[at] and holder is not none { count += 1 }
  }

  count
}

fn fairness(mended: Mended) -> Text {
  plan = mended.plan
  var rows: List<List<Text>> = [
    ["Staff", "Old weekend shifts", "Published", "Old hours", "Published", "Contracted"],
  ]
  for who, person in plan.staff {
    rows.push([
      person.name,
      "{weekend_shifts(plan, mended.old_rosters.repaired, who)}",
      "{weekend_shifts(plan, mended.published, who)}",
      wording.hours(audit.worked(plan, mended.old_rosters.repaired, who)),
      wording.hours(audit.worked(plan, mended.published, who)),
      wording.hours(person.contracted),
    ])
  }

  "WEEKEND FAIRNESS\n{weekend_spread(mended)}\n{numbers_table(rows)}"
}

// This leaves out anyone who couldn't work a weekend, since their 0 says nothing about fairness.
fn weekend_spread(mended: Mended) -> Text {
  plan = mended.plan
  var before = List<Int>(), after = List<Int>()
  for who, person in plan.staff {
    if plan.slots.any(slot => slot.is_weekend and person.could_work(slot, plan.rest)) {
      before.push(weekend_shifts(plan, mended.old_rosters.repaired, who))
      after.push(weekend_shifts(plan, mended.published, who))
    }
  }

  old_range = range_of(before) else return "Nobody has a weekend shift that they could work."
  new_range = range_of(after) else panic("both lists have the same people")
  "Weekend shifts each, among those who can work one: old {old_range}, published {new_range}."
}

fn range_of(counts: [Int]) -> Text? {
  (fewest, most) = (try counts.min(), try counts.max())
  if fewest == most { "{most}" } else { "{fewest} to {most}" }
}

fn weekend_shifts(plan: Plan, roster: [Holder], who: Size) -> Int {
  var count = 0
  for at, slot in plan.slots {
    if slot.is_weekend and roster[at] == who { count += 1 }
  }

  count
}

fn trades(mended: Mended) -> Text {
  plan = mended.plan
  var section = match mended.start {
    :draft => "TRADES (made on the draft, in this order)\n"
    :repaired => "TRADES (made on the old roster, since those on the draft left more holes)\n"
  }

  if mended.chains.is_empty() { section.add("None.\n") }
  for index, chain in mended.chains {
    number = "{index + 1}. "
    for trade in chain {
      taken = "{plan.staff[trade.to].name} takes {wording.slot(plan.slots[trade.slot])}"
      section.add(match trade.from {
        none => "{number}{taken}\n"
        some(giver) => "{" ".repeat(number.size)}{taken} from {plan.staff[giver].name}\n"
      })
    }
  }

  section
}

fn holes(mended: Mended) -> Text {
  claim every index, hole in mended.holes {
    result.contains("{index + 1}. {wording.slot(mended.plan.slots[hole])}\n")
  }

  var section = "HOLES (with what stops each person who has the skill)\n"
  if mended.holes.is_empty() { section.add("None.\n") }
  for index, hole in mended.holes {
    invariant every done in 0..index {
      section.contains("{done + 1}. {wording.slot(mended.plan.slots[mended.holes[done]])}\n")
    }

    slot = mended.plan.slots[hole]
    number = "{index + 1}. "
    section.add("{number}{wording.slot(slot)}\n")

    is_repeat = index > 0 and mended.plan.slots[mended.holes[index - 1]] == slot
    lines: List<Text> = if is_repeat { ["The same as above."] } else { blockers(mended, hole) }
    section.add(lines.map(line => "{" ".repeat(number.size)}{line}\n").join(""))
  }

  section
}

fn blockers(mended: Mended, hole: Size) -> List<Text> {
  proved require mended.holes.has(hole)
  claim every who, person in mended.plan.staff {
    if person.skills.has(mended.plan.slots[hole].skill) { result.has(blocker(mended, hole, who)) }
  }

  var lines = List<Text>()
  for who, person in mended.plan.staff {
    if person.skills.has(mended.plan.slots[hole].skill) { lines.push(blocker(mended, hole, who)) }
  }

  if lines.is_empty() { lines.push("Nobody on the staff has this skill.") }
  lines
}

fn blocker(mended: Mended, hole: Size, who: Size) -> Text {
  proved require mended.holes.has(hole) and who < mended.plan.staff.size

  worded = reasons(mended, hole, who).map(obstacle => wording.obstacle(mended.plan, obstacle))
  "{mended.plan.staff[who].name}: {worded.join("; ")}"
}

fn reasons(mended: Mended, hole: Size, who: Size) -> List<Obstacle> {
  proved require mended.holes.has(hole) and who < mended.plan.staff.size
  claim not result.is_empty()
  claim if audit.stops(:on_leave, mended.plan, mended.published, hole, who) {
    result == [:on_leave]
  } else {
    every obstacle: Obstacle {
      result.has(obstacle) == audit.stops(obstacle, mended.plan, mended.published, hole, who)
    }
  }

  // No trade gets round leave, so the person's other shifts don't matter.
  obstacles = audit.obstacles(mended.plan, mended.published, hole, who)
  if obstacles.has(:on_leave) { [:on_leave] } else { obstacles }
}

// The first column has names, and the others have numbers.
fn numbers_table(rows: [List<Text>]) -> Text {
  unicode.format_table(rows, List.filled_by(rows[0].size, column => if column == 0 {
    unicode.Align.left
  } else {
    :right
  }))
}
