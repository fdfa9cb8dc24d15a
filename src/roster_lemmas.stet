// What follows for a roster when one slot changes hands. limit_lemmas.stet has what follows for
// the limits. None of this runs.
import ./limit_lemmas
import ./plan { Holder, Plan }
import ./rules

// No rule is broken by emptying a slot that isn't pinned, or filling one with someone who may hold
// it.
pub proof fn change_keeps_rules(plan: Plan, roster: [Holder], at: Size, holder: Holder) {
  require rules.fits(plan, roster), at < roster.size
  require match holder {
    some(who) => roster[at] is none and rules.may_hold(plan, roster, at, who)
    none => plan.slots[at].pinned_to is none
  }

  spec after = roster.with_item_at(at, holder)
  claim if rules.keeps_rules(plan, roster) { rules.keeps_rules(plan, after) }

  if rules.keeps_rules(plan, roster) {
    limit_lemmas.change_keeps_limits(plan, roster, at, holder)
    prove every other in 0..roster.size { rules.slot_keeps_rules(plan, after, other) } by {
      if after[other] is some(who) {
        hours_move_with_slot(plan, roster, at, holder, who, roster.size)
      }
    }
  }
}

pub proof fn hours_move_with_slot(
  plan: Plan,
  roster: [Holder],
  at: Size,
  holder: Holder,
  who: Int,
  count: Int,
) {
  require roster.size == plan.slots.size, at < roster.size, 0 <= count <= roster.size

  spec length = if at < count { plan.slots[at].span.length() } else { 0 }
  claim rules.worked(plan, roster.with_item_at(at, holder), who, count)
    == rules.worked(plan, roster, who, count)
      + (if rules.holds(holder, who) { length } else { 0 })
      - (if rules.holds(roster[at], who) { length } else { 0 })
}

pub proof fn weekends_move_with_slot(
  plan: Plan,
  roster: [Holder],
  at: Size,
  holder: Holder,
  who: Int,
) {
  require roster.size == plan.slots.size, at < roster.size
  claim rules.weekend_shifts(plan, roster.with_item_at(at, holder), who)
    == rules.weekend_shifts(plan, roster, who)
      + Int(plan.slots[at].is_weekend and rules.holds(holder, who))
      - Int(plan.slots[at].is_weekend and rules.holds(roster[at], who))
}
