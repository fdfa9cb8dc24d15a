// What the report's figures mean, in the words of the rules. None of this runs.
part of report

// Between the heading and the total, there's a row for each shift that the month has.
spec fn is_coverage_table(rows: [List<Text>], mended: Mended) -> Bool {
  rows.size >= 2
    and is_coverage_row(rows[rows.size - 1], mended, none)
    and (every at in 1..rows.size - 1 {
      rows[at].first() is some(shift) and is_coverage_row(rows[at], mended, shift)
    })
    and every slot in mended.plan.slots {
      any at in 1..rows.size - 1 { rows[at].first() == slot.shift }
    }
}

spec fn is_coverage_row(row: [Text], mended: Mended, shift: Str?) -> Bool {
  [label, needed, draft, repaired, published] = row else return false
  label == (shift else "Total")
    and needed == signed_decimal(mended.plan.slots.count(slot => is_on(slot, shift)))
    and draft == signed_decimal(held_on(mended.plan, mended.old_rosters.draft, shift))
    and repaired == signed_decimal(held_on(mended.plan, mended.old_rosters.repaired, shift))
    and published == signed_decimal(held_on(mended.plan, mended.published, shift))
}

spec fn is_on(slot: Slot, shift: Str?) -> Bool {
  if shift is some(name) { slot.shift == name }
}

spec fn held_on(plan: Plan, roster: [Holder], shift: Str?) -> Int {
  range_list(0, min(roster.size, plan.slots.size))
    .count(at => is_on(plan.slots[at], shift) and roster[at] is not none)
}

spec fn is_fairness_row(row: [Text], mended: Mended, who: Int) -> Bool {
  person = mended.plan.staff.get(who) else return false
  [name, old_weekends, weekends, _, _, _] = row else return false
  name == person.name
    and old_weekends
      == signed_decimal(rules.weekend_shifts(mended.plan, mended.old_rosters.repaired, who))
    and weekends == signed_decimal(rules.weekend_shifts(mended.plan, mended.published, who))
}

spec fn is_runs_row(row: [Text], mended: Mended, who: Int) -> Bool {
  person = mended.plan.staff.get(who) else return false
  [name, days, nights, _] = row else return false
  count = mended.published.size
  name == person.name
    and days == signed_decimal(greatest_figure(mended.plan, mended.published, who, :days, count))
    and nights
      == signed_decimal(greatest_figure(mended.plan, mended.published, who, :nights, count))
}

// Among the first `count` slots, the most that any of this person's is part of, or else 0.
spec fn greatest_figure(
  plan: Plan,
  roster: [Holder],
  who: Int,
  measure: Measure,
  count: Int,
) -> Int {
  if count <= 0 or count > roster.size or count > plan.slots.size { return 0 }
  before = greatest_figure(plan, roster, who, measure, count - 1)
  if not rules.holds(roster[count - 1], who) { return before }
  others = rules.other_duties(plan, roster, count - 1, who)
  max(before, rules.figure(others, measure, plan.slots[count - 1].duty()))
}

spec fn could_work_a_weekend(plan: Plan, person: Person) -> Bool {
  any slot in plan.slots {
    slot.is_weekend and rules.could_work(person, slot, plan.rest)
  }
}

// Someone who could work a weekend shift has this many of them.
spec fn someone_has(plan: Plan, roster: [Holder], weekends: Int) -> Bool {
  any who, person in plan.staff {
    could_work_a_weekend(plan, person) and rules.weekend_shifts(plan, roster, who) == weekends
  }
}
