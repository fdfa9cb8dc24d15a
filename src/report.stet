// The supervisor's report, which sets the published roster beside the old scheduler's.
part report_spec

import unicode
import ./audit { Obstacle }
import ./chains { Chain }
import ./essentials { Move }
import ./mending { Mended }
import ./plan { Holder, Measure, Person, Plan, Slot }
import ./relays
import ./rules
import ./wording

pub fn text(mended: Mended) -> Text {
  // Each hole has a numbered line.
  claim every index, hole in mended.holes {
    result.contains("{index + 1}. {wording.slot(mended.plan.slots[hole])}\n")
  }

  // The sections, which have their own claims, are all there.
  claim result.starts_with(summary(mended)) and result.ends_with(holes(mended))
  claim result.contains(coverage(mended)) and result.contains(fairness(mended))
  claim if mended.plan.sets_limits { result.contains(runs(mended)) }

  var sections: List<Text> = [summary(mended), coverage(mended), fairness(mended)]
  if mended.plan.sets_limits { sections.push(runs(mended)) }
  (sections + [trades(mended), holes(mended)]).join("\n")
}

fn summary(mended: Mended) -> Text {
  spec left = rules.hole_count(mended.published)
  spec old_left = rules.hole_count(mended.old_rosters.repaired)
  claim result.starts_with(
    "Roster for {mended.plan.month}: "
      + decimal_with_commas(left)
      + (if left == 1 { " hole" } else { " holes" })
      + ", where the old scheduler leaves "
      + decimal_with_commas(old_left)
      + ".\n"
  )

  old_holes = mended.old_rosters.repaired.count(holder => holder is none).with_commas()
  new_holes = mended.holes.size.with_noun("hole", "holes")
  ending = if mended.plan.sets_limits {
    ", contracted hours and limits"
  } else {
    " and contracted hours"
  }

  """
    Roster for {mended.plan.month}: {new_holes}, where the old scheduler leaves {old_holes}.
    Both rosters passed the audit of leave, rest, pins, skills{ending}.

    """
}

fn coverage(mended: Mended) -> Text {
  claim any numbers_table(rows) returned laid_out {
    is_coverage_table(rows, mended) and result.ends_with(laid_out)
  }

  var shifts = List<Text>()
  for slot in mended.plan.slots { shifts.push_unique(slot.shift) }

  var rows: List<List<Text>> = [["Shift", "Needed", "Draft", "Old", "Published"]]
  for done, shift in shifts {
    invariant rows.size == 1 + done

    rows.push(coverage_row(mended, shift))
  }

  rows.push(coverage_row(mended, none))
  prove every at in 1..rows.size - 1 {
    rows[at].first() == shifts[at - 1] and is_coverage_row(rows[at], mended, shifts[at - 1])
  }

  prove every slot in mended.plan.slots { shifts.has(slot.shift) }
  prove every at, shift in shifts { rows[1 + at].first() == shift }
  prove is_coverage_table(rows, mended)
  "COVERAGE (slots filled)\n{numbers_table(rows)}"
}

// Counts one shift's slots, or with no shift, the whole month's.
fn coverage_row(mended: Mended, shift: Str?) -> List<Text> {
  claim is_coverage_row(result, mended, shift)

  plan = mended.plan
  [
    shift else "Total",
    "{plan.slots.count(slot => is_counted(slot, shift))}",
    "{filled(plan, mended.old_rosters.draft, shift)}",
    "{filled(plan, mended.old_rosters.repaired, shift)}",
    "{filled(plan, mended.published, shift)}",
  ]
}

fn is_counted(slot: Slot, shift: Str?) -> Bool { shift is none or shift == slot.shift[..] }

fn filled(plan: Plan, roster: [Holder], shift: Str?) -> Int {
  proved require roster.size == plan.slots.size
  claim result == held_on(plan, roster, shift)

  var count = 0
  for at, holder in roster {
    if is_counted(plan.slots[at], shift) and holder is not none { count += 1 }
  }

  count
}

fn fairness(mended: Mended) -> Text {
  claim any numbers_table(rows) returned laid_out {
    rows.size == 1 + mended.plan.staff.size
      and (every who in 0..mended.plan.staff.size { is_fairness_row(rows[1 + who], mended, who) })
      and result.ends_with(laid_out)
  }

  claim result.contains(weekend_spread(mended))

  plan = mended.plan
  var rows: List<List<Text>> = [
    ["Staff", "Old weekend shifts", "Published", "Old hours", "Published", "Contracted"],
  ]
  for who, person in plan.staff {
    rows.push([
      person.name,
      "{weekend_shifts(plan, mended.old_rosters.repaired, who)}",
      "{weekend_shifts(plan, mended.published, who)}",
      wording.hours(audit.worked(plan, mended.old_rosters.repaired, who)),
      wording.hours(audit.worked(plan, mended.published, who)),
      wording.hours(person.contracted),
    ])
  }

  "WEEKEND FAIRNESS\n{weekend_spread(mended)}\n{numbers_table(rows)}"
}

fn weekend_spread(mended: Mended) -> Text {
  claim if weekend_range(mended.plan, mended.old_rosters.repaired) is some(was) {
    weekend_range(mended.plan, mended.published) is some(now)
      and result.ends_with(": old {range_text(was)}, published {range_text(now)}.")
  }

  before = weekend_range(mended.plan, mended.old_rosters.repaired)
    else return "Nobody has a weekend shift that they could work."
  after =
    weekend_range(mended.plan, mended.published) else panic("both rosters have the same staff")
  ranges = "old {range_text(before)}, published {range_text(after)}"
  "Weekend shifts each, among those who can work one: {ranges}."
}

data Extremes { fewest: Int, most: Int }

// This leaves out anyone who couldn't work a weekend, since their 0 says nothing about fairness.
fn weekend_range(plan: Plan, roster: [Holder]) -> Extremes? {
  proved require roster.size == plan.slots.size
  claim (result is not none) == any person in plan.staff { could_work_a_weekend(plan, person) }
  claim if result is some(range) {
    someone_has(plan, roster, range.fewest)
      and someone_has(plan, roster, range.most)
      and every count: Int {
        if someone_has(plan, roster, count) { range.fewest <= count <= range.most }
      }
  }

  var counts = List<Int>()
  for who, person in plan.staff {
    invariant every count in counts { someone_has(plan, roster, count) }
    invariant every done in 0..who {
      if could_work_a_weekend(plan, plan.staff[done]) {
        any count in counts { count == rules.weekend_shifts(plan, roster, done) }
      }
    }

    if plan.slots.any(slot => slot.is_weekend and person.could_work(slot, plan.rest)) {
      counts.push(weekend_shifts(plan, roster, who))
    }
  }

  Extremes { fewest: try counts.min(), most: try counts.max() }
}

fn range_text(range: Extremes) -> Text {
  if range.fewest == range.most { "{range.most}" } else { "{range.fewest} to {range.most}" }
}

fn weekend_shifts(plan: Plan, roster: [Holder], who: Size) -> Int {
  proved require roster.size == plan.slots.size
  claim result == rules.weekend_shifts(plan, roster, who)

  var count = 0
  for at, slot in plan.slots {
    if slot.is_weekend and roster[at] == who { count += 1 }
  }

  count
}

fn runs(mended: Mended) -> Text {
  claim any numbers_table(rows) returned laid_out {
    rows.size == 1 + mended.plan.staff.size
      and (every who in 0..mended.plan.staff.size { is_runs_row(rows[1 + who], mended, who) })
      and result.ends_with(laid_out)
  }

  var rows: List<List<Text>> = [["Staff", "Days in a row", "Nights in a row", "Hours in 7 days"]]
  for who, person in mended.plan.staff {
    rows.push([
      person.name,
      "{peak(mended.plan, mended.published, who, :days)}",
      "{peak(mended.plan, mended.published, who, :nights)}",
      wording.hours(peak(mended.plan, mended.published, who, :hours)),
    ])
  }

  "RUNS OF WORK (the most for each person, in the published roster)\n{numbers_table(rows)}"
}

// Returns the greatest figure that any of a person's shifts this month is part of.
fn peak(plan: Plan, roster: [Holder], who: Size, measure: Measure) -> Int {
  proved require roster.size == plan.slots.size and who < plan.staff.size
  claim result == greatest_figure(plan, roster, who, measure, roster.size)

  var most = 0
  for at, holder in roster {
    if holder == who {
      most = max(most, audit.figure(plan, roster, at, who, measure))
    }
  }

  most
}

fn trades(mended: Mended) -> Text {
  plan = mended.plan
  var section = match mended.start {
    :draft => "TRADES (made on the draft, in this order)\n"
    :repaired => "TRADES (made on the old roster, since those on the draft left more holes)\n"
  }

  var entries = mended.first_chains.map(chain => chain_lines(plan, chain))
  for round in mended.rounds {
    entries.append(round.moves.map(move => move_lines(plan, move)))
    entries.append(round.chains.map(chain => chain_lines(plan, chain)))
  }

  if entries.is_empty() { section.add("None.\n") }
  for index, lines in entries {
    number = "{index + 1}. "
    section.add("{number}{lines.join("\n" + " ".repeat(number.size))}\n")
  }

  section
}

fn chain_lines(plan: Plan, chain: Chain) -> List<Text> {
  relays.joined(plan, chain).map(trade => match trade.from {
    none => takes(plan, trade.to, trade.slot)
    some(giver) => "{takes(plan, trade.to, trade.slot)} from {plan.staff[giver].name}"
  })
}

fn move_lines(plan: Plan, move: Move) -> List<Text> {
  var lines: List<Text> = [takes(plan, move.who, move.slot)]
  for at in move.given_up {
    lines.push("{plan.staff[move.who].name} gives up {wording.slot(plan.slots[at])}")
  }

  lines
}

fn takes(plan: Plan, who: Size, at: Size) -> Text {
  "{plan.staff[who].name} takes {wording.slot(plan.slots[at])}"
}

fn holes(mended: Mended) -> Text {
  claim every index, hole in mended.holes {
    result.contains("{index + 1}. {wording.slot(mended.plan.slots[hole])}\n")
  }

  claim every index in 0..mended.holes.size { result.contains(hole_entry(mended, index)) }

  var section = "HOLES (with what stops each person who has the skill)\n"
  if mended.holes.is_empty() { section.add("None.\n") }
  for index in 0..mended.holes.size {
    invariant every done in 0..index { section.contains(hole_entry(mended, done)) }

    section.add(hole_entry(mended, index))
  }

  section
}

fn hole_entry(mended: Mended, index: Size) -> Text {
  proved require index < mended.holes.size

  spec listed = mended.plan.slots[mended.holes[index]]
  claim result.starts_with("{index + 1}. {wording.slot(listed)}\n")

  // The reasons are only left out if the hole just above is this one's twin.
  claim (index > 0 and mended.plan.slots[mended.holes[index - 1]] == listed)
    or every line in blockers(mended, mended.holes[index]) { result.contains(line) }

  hole = mended.holes[index]
  slot = mended.plan.slots[hole]
  number = "{index + 1}. "
  is_repeat = index > 0 and slot.is_twin_of(mended.plan.slots[mended.holes[index - 1]])
  lines: List<Text> = if is_repeat { ["The same as above."] } else { blockers(mended, hole) }

  var entry = "{number}{wording.slot(slot)}\n"
  for done, line in lines {
    invariant every earlier in lines[..done] { entry.contains(earlier) }

    entry.add("{" ".repeat(number.size)}{line}\n")
  }

  entry
}

fn blockers(mended: Mended, hole: Size) -> List<Text> {
  proved require mended.holes.has(hole)
  claim every who, person in mended.plan.staff {
    if person.skills.has(mended.plan.slots[hole].skill) { result.has(blocker(mended, hole, who)) }
  }

  var lines = List<Text>()
  for who, person in mended.plan.staff {
    if person.skills.has(mended.plan.slots[hole].skill) { lines.push(blocker(mended, hole, who)) }
  }

  if lines.is_empty() { lines.push("Nobody on the staff has this skill.") }
  lines
}

fn blocker(mended: Mended, hole: Size, who: Size) -> Text {
  proved require mended.holes.has(hole) and who < mended.plan.staff.size
  claim result.starts_with("{mended.plan.staff[who].name}: ")
  claim every reason in reasons(mended, hole, who) {
    result.contains(wording.obstacle(mended.plan, reason))
  }

  worded = reasons(mended, hole, who).map(obstacle => wording.obstacle(mended.plan, obstacle))
  "{mended.plan.staff[who].name}: {in_one_line(worded)}"
}

fn in_one_line(phrases: [Text]) -> Text {
  claim every phrase in phrases { result.contains(phrase) }

  var line = ""
  for done, phrase in phrases {
    if done > 0 { line.add("; ") }
    line.add(phrase)
  }

  line
}

fn reasons(mended: Mended, hole: Size, who: Size) -> List<Obstacle> {
  proved require mended.holes.has(hole) and who < mended.plan.staff.size
  claim not result.is_empty()
  claim if audit.stops(:on_leave, mended.plan, mended.published, hole, who) {
    result == [:on_leave]
  } else {
    every obstacle: Obstacle {
      result.has(obstacle) == audit.stops(obstacle, mended.plan, mended.published, hole, who)
    }
  }

  // No trade gets round leave, so the person's other shifts don't matter.
  obstacles = audit.obstacles(mended.plan, mended.published, hole, who)
  if obstacles.has(:on_leave) { [:on_leave] } else { obstacles }
}

// The first column has names, and the others have numbers.
fn numbers_table(rows: [List<Text>]) -> Text {
  unicode.format_table(rows, List.filled_by(rows[0].size, column => if column == 0 {
    unicode.Align.left
  } else {
    :right
  }))
}
