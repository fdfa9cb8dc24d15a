// Takes over the old scheduler's repair stage, and decides which roster is published.
import ./audit { Breach }
import ./chains { Chain }
import ./essentials { Move }
import ./legacy { OldRosters }
import ./plan { Holder, Plan, as_total }
import ./rules

// Which of the old scheduler's rosters the chains of trades start from.
pub type Start = draft | repaired

// The moves from going once through the essential holes, and the chains that were found after them.
pub data Round { moves: List<Move>, chains: List<Chain> }

// Only this module can make one, so whatever is published has these claims.
pub type Mended {
  pub readonly plan: Plan,
  pub readonly old_rosters: OldRosters,
  pub readonly start: Start,
  pub readonly first_chains: List<Chain>,  // Each round has its own chains.
  pub readonly rounds: List<Round>,
  pub readonly published: List<Holder>,
  pub readonly holes: List<Size>,
}
  claim rules.keeps_rules(@plan, @old_rosters.draft)
  claim rules.keeps_rules(@plan, @old_rosters.repaired)
  claim rules.keeps_rules(@plan, @published)
  claim rules.hole_count(@published) <= rules.hole_count(@old_rosters.repaired)
  claim lists_holes(@published, @holes)
  claim rules.every_hole_is_blocked(@plan, @published)
  claim rules.no_swap_fills_an_essential(@plan, @published)
  claim rounds_lead_to(
    @plan,
    after_first_chains(@old_rosters, @start, @first_chains),
    @rounds,
    @published,
  )

spec fn after_first_chains(old_rosters: OldRosters, start: Start, found: [Chain]) -> [Holder] {
  chains.after_chains(if start is :draft { old_rosters.draft } else { old_rosters.repaired }, found)
}

spec fn after_rounds(roster: [Holder], rounds: [Round]) -> [Holder] {
  last = rounds.last() else return roster
  before = after_rounds(roster, rounds[..rounds.size - 1])
  chains.after_chains(essentials.after_moves(before, last.moves), last.chains)
}

// The rounds lead from one roster to the other, and open no essential slot. A plan with no
// essential skills has none.
spec fn rounds_lead_to(plan: Plan, before: [Holder], rounds: [Round], after: [Holder]) -> Bool {
  after == after_rounds(before, rounds)
    and rules.keeps_essentials(plan, before, after)
    and (every round in rounds {
      every move in round.moves { essentials.is_to_essential(plan, move) }
    })
    and if plan.essential_skills.is_empty() { rounds.is_empty() and after == before }
}

spec fn lists_holes(roster: [Holder], holes: [Size]) -> Bool {
  holes.size == rules.hole_count(roster)
    and (every hole in holes { hole < roster.size and roster[hole] is none })
    and every at in 0..roster.size {
      if roster[at] is none { holes.has(at) }
    }
}

pub data UnsafeOldRoster { breaches: List<Breach> }

pub fn mend(plan: Plan, old_rosters: OldRosters) -> Mended {
  claim succeeds
    == (rules.keeps_rules(plan, old_rosters.draft)
      and rules.keeps_rules(plan, old_rosters.repaired))
  claim if succeeds { result.plan == plan and result.old_rosters == old_rosters }

  // The supervisor isn't left without a roster: the search ends, and the last audit never fails.
  claim terminates
  claim never panics except [as_total, "deep recursion"]

  refuse_unsafe(plan, old_rosters.draft)
  refuse_unsafe(plan, old_rosters.repaired)

  old_holes = holes_in(old_rosters.repaired).size
  var start = Start.draft, found = chains.find(plan, old_rosters.draft)
  var chained = traded(old_rosters.draft, found)

  // Filling one hole can use up what two others needed, so the old repair may have been luckier.
  if holes_in(chained).size > old_holes {
    start = :repaired
    found = chains.find(plan, old_rosters.repaired)
    chained = traded(old_rosters.repaired, found)
  }

  Progress { rounds, roster: published } = make_rounds(plan, chained, old_holes)

  // SPEC.md asks for an audit of both rosters, so this one is run, though it's proved to pass.
  if not audit.breaches(plan, published).is_empty() { panic("a chain of trades broke a rule") }
  holes = holes_in(published)
  Mended { plan, old_rosters, start, first_chains: found, rounds, published, holes }
}

// The rounds so far, and the roster that they leave.
data Progress { rounds: List<Round>, roster: List<Holder> }

fn make_rounds(plan: Plan, roster: [Holder], old_holes: Size) -> Progress {
  proved require rules.keeps_rules(plan, roster) and rules.every_hole_is_blocked(plan, roster)
  proved require rules.hole_count(roster) <= old_holes
  claim rules.keeps_rules(plan, result.roster) and rules.every_hole_is_blocked(plan, result.roster)
  claim rules.hole_count(result.roster) <= old_holes
  claim rules.no_swap_fills_an_essential(plan, result.roster)
  claim rounds_lead_to(plan, roster, result.rounds, result.roster)

  // A move can open more holes than it fills, and only the chains after it show whether they stay
  // open. So the first round holds no move back, unless it then ends with too many holes.
  var progress = Progress { rounds: [], roster: copy roster }
  if after_round(plan, progress, max_holes: none) is some(in_full)
      and holes_in(in_full.roster).size <= old_holes {
    progress = in_full
  }

  // One round's moves and chains can make room for another's.
  loop {
    decreases rules.essential_holes(plan, progress.roster)
    invariant rounds_lead_to(plan, roster, progress.rounds, progress.roster)

    progress = after_round(plan, progress, max_holes: old_holes) else return progress
  }
}

// Returns none if nobody moves.
fn after_round(plan: Plan, before: Progress, max_holes: Size?) -> Progress? {
  proved require rules.keeps_rules(plan, before.roster)
  claim if result is some(after) {
    rules.keeps_rules(plan, after.roster)
      and rules.every_hole_is_blocked(plan, after.roster)
      and (if max_holes is some(most) {
        rules.hole_count(after.roster) <= max(most, rules.hole_count(before.roster))
      })
      and rules.essential_holes(plan, after.roster) < rules.essential_holes(plan, before.roster)
  }

  claim if result is none and essentials.has_at_most(before.roster, max_holes) {
    rules.no_swap_fills_an_essential(plan, before.roster)
  }

  moved = essentials.make_moves(plan, before.roster, max_holes)
  if moved.moves.is_empty() { return none }
  round = Round { moves: moved.moves, chains: chains.find(plan, moved.roster) }
  roster = traded(moved.roster, round.chains)
  proof fewer_essential_holes(plan, before.roster, roster, round.moves[0].slot)
  Progress { rounds: before.rounds + [round], roster }
}

proof fn fewer_essential_holes(plan: Plan, before: [Holder], after: [Holder], filled: Size) {
  require rules.keeps_essentials(plan, before, after), rules.is_essential(plan, filled)

  spec is_filled = filled < before.size and before[filled] is none and after[filled] is not none
  claim rules.essential_holes(plan, after) + Int(is_filled) <= rules.essential_holes(plan, before)

  decreases before.size

  if not before.is_empty() {
    fewer_essential_holes(plan, before[..before.size - 1], after[..after.size - 1], filled)
  }
}

fn refuse_unsafe(plan: Plan, roster: [Holder]) {
  claim succeeds == rules.keeps_rules(plan, roster)

  breaches = audit.breaches(plan, roster)
  if not breaches.is_empty() { fail UnsafeOldRoster { breaches } }
}

fn traded(roster: [Holder], found: [Chain]) -> List<Holder> {
  proved require every chain in found {
    every trade in chain { trade.slot < roster.size }
  }

  claim result == chains.after_chains(roster, found)
  claim rules.hole_count(result) <= rules.hole_count(roster)
  claim every at, holder in roster { holder is none or result[at] is not none }

  var after = copy roster
  for chain in found {
    for trade in chain { after[trade.slot] = trade.to }
  }

  after
}

fn holes_in(roster: [Holder]) -> List<Size> {
  claim lists_holes(roster, result)

  var holes = List<Size>()
  for at, holder in roster {
    if holder is none { holes.push(at) }
  }

  holes
}
