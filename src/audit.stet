// Tests a roster against the rules, whoever made it.
import ./diary { Diary }
import ./plan { Holder, Length, Measure, Plan, Total, as_total }
import ./rules

// A reason why a person can't hold a slot.
pub type Obstacle =
  | lacks_skill
  | on_leave
  | resting_from_last_month
  | too_close_to(slot: Size)
  | over_hours(by: Int)
  | over_limit(measure: Measure, figure: Int, limit: Length)

pub type Breach =
  | misshapen  // The roster has the wrong number of slots, or names someone who isn't on the staff.
  | pin_moved(slot: Size)
  | barred(slot: Size, who: Size, obstacle: Obstacle)

pub fn breaches(plan: Plan, roster: [Holder]) -> List<Breach> {
  claim result.is_empty() == rules.keeps_rules(plan, roster)

  if roster.size != plan.slots.size
      or roster.any(holder => holder is some(who) and who >= plan.staff.size) {
    return [:misshapen]
  }

  var found = List<Breach>()
  for at in 0..roster.size { found.append(breaches_at(plan, roster, at)) }

  found
}

fn breaches_at(plan: Plan, roster: [Holder], at: Size) -> List<Breach> {
  proved require rules.fits(plan, roster) and at < roster.size
  claim result.is_empty() == rules.slot_keeps_rules(plan, roster, at)

  pin = plan.slots[at].pinned_to
  if pin is not none and roster[at] != pin { return [:pin_moved(at)] }
  who = roster[at] else return []
  obstacles(plan, roster, at, who).map(obstacle => Breach.barred(at, who, obstacle))
}

// Returns all that stops a person from holding a slot, along with their other shifts.
pub fn obstacles(plan: Plan, roster: [Holder], at: Size, who: Size) -> List<Obstacle> {
  proved require rules.fits(plan, roster) and at < roster.size and who < plan.staff.size
  claim result.is_empty() == rules.may_hold(plan, roster, at, who)
  claim every obstacle: Obstacle {
    result.has(obstacle) == stops(obstacle, plan, roster, at, who)
  }

  slot = plan.slots[at]
  person = plan.staff[who]
  var found = clashes(plan, roster, at, who).map(other => Obstacle.too_close_to(other))
  if not person.skills.has(slot.skill) { found.push(:lacks_skill) }
  if person.is_on_leave(slot.span) { found.push(:on_leave) }
  if person.is_resting_from_last_month(slot.span, plan.rest) {
    found.push(:resting_from_last_month)
  }

  added = if roster[at] == who { 0 } else { slot.span.length() }
  excess = worked(plan, roster, who) + added - person.contracted
  if excess > 0 { found.push(:over_hours(excess)) }
  for measure in Measure.all {
    limit = person.limits.on(measure) else continue
    reached = figure(plan, roster, at, who, measure)
    if reached > limit { found.push(:over_limit(measure, reached, limit)) }
  }

  found
}

// What each obstacle means, by the rules.
pub spec fn stops(obstacle: Obstacle, plan: Plan, roster: [Holder], at: Int, who: Int) -> Bool {
  slot = plan.slots.get(at) else return false
  person = plan.staff.get(who) else return false
  added = if rules.holds(roster.get(at) else none, who) {
    0
  } else {
    slot.span.end - slot.span.start
  }

  match obstacle {
    :lacks_skill => not person.skills.has(slot.skill)
    :on_leave => not rules.is_clear_of_leave(person, slot.span)
    :resting_from_last_month => not rules.is_rested_from_last_month(person, slot.span, plan.rest)
    :too_close_to(other) => is_clash(plan, roster, at, who, other)
    :over_hours(excess) => excess > 0
      and rules.worked(plan, roster, who, roster.size) + added == person.contracted + excess
    :over_limit(measure, reached, limit) => person.limits.on(measure) == limit
      and reached > limit
      and reached == rules.figure(rules.other_duties(plan, roster, at, who), measure, slot.duty())
  }
}

spec fn is_clash(plan: Plan, roster: [Holder], at: Int, who: Int, other: Int) -> Bool {
  roster.size == plan.slots.size
    and 0 <= at < roster.size
    and 0 <= other < roster.size
    and other != at
    and rules.holds(roster[other], who)
    and rules.gap(plan.slots[at].span, plan.slots[other].span) < plan.rest
}

// Returns the person's other slots that leave too little rest before or after this one.
fn clashes(plan: Plan, roster: [Holder], at: Size, who: Size) -> List<Size> {
  proved require roster.size == plan.slots.size and at < roster.size
  claim result.is_empty() == every other in 0..roster.size {
    if other != at and rules.holds(roster[other], who) {
      rules.gap(plan.slots[at].span, plan.slots[other].span) >= plan.rest
    }
  }

  claim every other: Size { result.has(other) == is_clash(plan, roster, at, who, other) }

  var found = List<Size>()
  for other, holder in roster {
    if holder == who and other != at and plan.are_too_close(at, other) { found.push(other) }
  }

  found
}

// Returns the total length of a person's shifts.
pub fn worked(plan: Plan, roster: [Holder], who: Size) -> Total {
  proved require roster.size == plan.slots.size
  claim result == rules.worked(plan, roster, who, roster.size)

  var total: Total = 0
  for at, holder in roster {
    if holder == who { total = as_total(total + plan.slots[at].span.length()) }
  }

  total
}

// Measures the whole run, or the worst seven days, that a slot is part of if this person holds it.
pub fn figure(plan: Plan, roster: [Holder], at: Size, who: Size, measure: Measure) -> Int {
  proved require roster.size == plan.slots.size and at < roster.size and who < plan.staff.size
  claim result
    == rules.figure(rules.other_duties(plan, roster, at, who), measure, plan.slots[at].duty())

  var diary = Diary(plan.staff[who].last_month)
  for other, holder in roster {
    invariant diary.shows(rules.duties(plan, roster.with_item_at(at, none), who, other))

    if holder == who and other != at { diary.add(plan.slots[other].duty()) }
  }

  diary.figure(measure, plan.slots[at].duty())
}
