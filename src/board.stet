// A roster that's being changed, by the search for chains or by the moves to essential places. It
// has a tally for each person, and a way to undo changes.
import ./diary { Diary, keeps_showing }
import ./limit_lemmas
import ./plan { Holder, Plan, Total, as_total }
import ./rules
import ./roster_lemmas

pub data Workload { slots: List<Size> = [], spare: Total, weekends: Int = 0, diary: Diary }

// One change, which either empties a slot or fills an empty one.
pub data Step { slot: Size, previous: Holder }

pub type Board {
  pub readonly plan: read Plan,
  pub readonly roster: List<Holder>,
  pub readonly workloads: List<Workload>,
  // The changes that can still be undone.
  pub readonly trail: List<Step> = [],
  // The roster as it was before each of those changes, and then as it is now.
  pub readonly history: ProofOnly<List<List<Holder>>>,
}
  claim are_tallied(@plan, @roster, @workloads)
  claim @history.size == @trail.size + 1 and @history[@trail.size] == @roster
  claim every past in @history { rules.fits(@plan, past) }
  claim every index, step in @trail { is_step(step, @history[index], @history[index + 1]) }

spec fn are_tallied(plan: Plan, roster: [Holder], workloads: [Workload]) -> Bool {
  rules.fits(plan, roster)
    and workloads.size == plan.staff.size
    and every who, workload in workloads {
      workload.spare == plan.staff[who].contracted - rules.worked(plan, roster, who, roster.size)
        and workload.weekends == rules.weekend_shifts(plan, roster, who)
        and workload.diary.shows(rules.duties(plan, roster, who, roster.size))
        and rules.has_no_repeats(workload.slots)
        and (every held in workload.slots { held < roster.size and rules.holds(roster[held], who) })
        and every at in 0..roster.size {
          if rules.holds(roster[at], who) { workload.slots.has(at) }
        }
    }
}

spec fn is_step(step: Step, before: [Holder], after: [Holder]) -> Bool {
  step.slot < after.size
    and before == after.with_item_at(step.slot, step.previous)
    and (step.previous is none) != (after[step.slot] is none)
}

// This board is `earlier` with some more changes, which can be undone.
pub spec fn Board.follows(self, earlier: Board) -> Bool {
  @plan == earlier.plan
    and earlier.trail.is_prefix_of(@trail)
    and earlier.history.is_prefix_of(@history)
}

pub fn Board.new(plan: Plan, start: [Holder]) -> Board {
  proved require rules.fits(plan, start)
  claim result.plan == plan and result.roster == start and result.trail.is_empty()

  var roster: List<Holder> = List.filled(plan.slots.size, none)
  var workloads =
    plan.staff.map(person => Workload { spare: person.contracted, diary: Diary(person.last_month) })
  prove every who, person in plan.staff {
    rules.duties(plan, roster, who, roster.size) == person.last_month
  } by {
    limit_lemmas.no_slots_leave_last_month(plan, roster, who, roster.size)
  }

  for at, holder in start { set_holder(plan, edit roster, edit workloads, at, holder) }

  Board { plan, roster, workloads, history: proof_only([start]) }
}

// Whether a person's hours, rest and limits leave room for an empty slot.
pub fn Board.has_room(self, who: Size, at: Size) -> Bool {
  proved require who < @workloads.size and at < @roster.size
  claim if @roster[at] is none {
    rules.may_hold(@plan, @roster, at, who)
      == (result and rules.could_work(@plan.staff[who], @plan.slots[at], @plan.rest))
  } by {
    if rules.is_within_limits(@plan, @roster, at, who) {
      limit_lemmas.is_within_limits_alone(@plan, @roster, at, who)
    }
  }

  @workloads[who].spare >= @plan.slots[at].span.length()
    and not @workloads[who].slots.any(held => @plan.are_too_close(at, held))
    and @is_within_limits(who, at)
}

pub fn Board.is_within_limits(self, who: Size, at: Size) -> Bool {
  proved require who < @workloads.size and at < @roster.size
  claim if @roster[at] is none { result == rules.is_within_limits(@plan, @roster, at, who) }

  @workloads[who].diary.allows(@plan.slots[at].duty(), @plan.staff[who].limits)
}

pub fn Board.change(edit self, at: Size, holder: Holder) {
  proved require at < @roster.size and (@roster[at] is none) != (holder is none)
  proved require if holder is some(who) { who < @plan.staff.size }
  claim @follows(old self) and @roster == (old @roster).with_item_at(at, holder)
  claim @trail.size == old @trail.size + 1 and @trail[old @trail.size].slot == at
  claim every who, workload in @workloads {
    holder == who or workload.spare >= (old @workloads)[who].spare
  }

  claim if limit_lemmas.all_keep_limits(@plan, old @roster)
      and (if holder is some(who) { rules.is_within_limits(@plan, old @roster, at, who) }) {
    limit_lemmas.all_keep_limits(@plan, @roster)
  } by {
    limit_lemmas.change_keeps_limits(@plan, old @roster, at, holder)
  }

  @trail.push(Step { slot: at, previous: @roster[at] })
  set_holder(@plan, edit @roster, edit @workloads, at, holder)
  @history = proof_only(@history + [@roster])
}

// Goes back to when the trail had this size.
pub fn Board.undo_to(edit self, size: Size) {
  proved require size <= @trail.size
  claim (old self).follows(self) and @trail.size == size

  while @trail.size > size and @trail.pop() is some(step) {
    // Undoing a step brings back the roster from before it.
    invariant @roster == @history[@trail.size]

    set_holder(@plan, edit @roster, edit @workloads, step.slot, step.previous)
  }

  @history = proof_only(@history[..size + 1])
}

// Keeps the changes so far, for good.
pub fn Board.keep_changes(edit self) {
  claim @plan == old @plan and @roster == old @roster and @trail.is_empty()

  @trail.clear()
  @history = proof_only([@roster])
}

fn set_holder(
  plan: Plan,
  edit roster: List<Holder>,
  edit workloads: List<Workload>,
  at: Size,
  holder: Holder,
) {
  proved require are_tallied(plan, roster, workloads) and at < roster.size
  proved require if holder is some(who) { who < plan.staff.size }
  claim roster == (old roster).with_item_at(at, holder) and are_tallied(plan, roster, workloads)
  claim every who, workload in workloads {
    holder == who or workload.spare >= (old workloads)[who].spare
  }

  length = plan.slots[at].span.length()
  weekends = if plan.slots[at].is_weekend { 1 } else { 0 }
  if roster[at] is some(who) {
    edit workload = workloads[who]
    workload.slots.retain(held => held != at)
    workload.spare = as_total(workload.spare + length)
    workload.weekends -= weekends
    workload.diary.remove(plan.slots[at].duty())
  }

  if holder is some(who) {
    edit workload = workloads[who]
    workload.slots.push(at)
    workload.spare = as_total(workload.spare - length)
    workload.weekends += weekends
    workload.diary.add(plan.slots[at].duty())
  }

  roster[at] = holder
  prove every who, workload in workloads {
    workload.spare == plan.staff[who].contracted - rules.worked(plan, roster, who, roster.size)
      and workload.weekends == rules.weekend_shifts(plan, roster, who)
  } by {
    roster_lemmas.hours_move_with_slot(plan, old roster, at, holder, who, roster.size)
    roster_lemmas.weekends_move_with_slot(plan, old roster, at, holder, who)
  }

  prove every who, workload in workloads {
    workload.diary.shows(rules.duties(plan, roster, who, roster.size))
  } by {
    limit_lemmas.duty_moves_with_slot(plan, old roster, at, holder, who)
    keeps_showing(
      workload.diary,
      (old workloads)[who].diary,
      rules.duties(plan, roster, who, roster.size),
      rules.duties(plan, old roster, who, roster.size),
      plan.slots[at].duty(),
      Int(rules.holds(holder, who)) - Int(rules.holds((old roster)[at], who)),
    )
  }
}
