// Takes over the old scheduler's repair stage, and decides which roster is published.
import ./audit { Breach }
import ./chains { Chain }
import ./essentials { Move, Moved }
import ./legacy { OldRosters }
import ./plan { Holder, Plan, as_total }
import ./rules

// Which of the old scheduler's rosters the chains of trades start from.
pub type Start = draft | repaired

// Only this module can make one, so whatever is published has these claims.
pub type Mended {
  pub readonly plan: Plan,
  pub readonly old_rosters: OldRosters,
  pub readonly start: Start,
  pub readonly chains: List<Chain>,
  pub readonly moves: List<Move>,
  pub readonly later_chains: List<Chain>,
  pub readonly published: List<Holder>,
  pub readonly holes: List<Size>,
}
  claim rules.keeps_rules(@plan, @old_rosters.draft)
  claim rules.keeps_rules(@plan, @old_rosters.repaired)
  claim rules.keeps_rules(@plan, @published)
  claim rules.hole_count(@published) <= rules.hole_count(@old_rosters.repaired)
  claim lists_holes(@published, @holes)
  claim rules.every_hole_is_blocked(@plan, @published)
  claim rules.no_swap_fills_an_essential(@plan, @published)
  claim is_covered(
    @plan,
    after_first_chains(@old_rosters, @start, @chains),
    @moves,
    @later_chains,
    @published,
  )

spec fn after_first_chains(old_rosters: OldRosters, start: Start, found: [Chain]) -> [Holder] {
  chains.after_chains(if start is :draft { old_rosters.draft } else { old_rosters.repaired }, found)
}

// The moves and then the later chains lead from one roster to the other, and open no essential
// slot. A plan with no essential skills has neither.
spec fn is_covered(
  plan: Plan,
  before: [Holder],
  moves: [Move],
  later: [Chain],
  after: [Holder],
) -> Bool {
  after == chains.after_chains(essentials.after_moves(before, moves), later)
    and rules.keeps_essentials(plan, before, after)
    and (every move in moves { essentials.is_to_essential(plan, move) })
    and if plan.essential_skills.is_empty() {
      moves.is_empty() and later.is_empty() and after == before
    }
}

spec fn lists_holes(roster: [Holder], holes: [Size]) -> Bool {
  holes.size == rules.hole_count(roster)
    and (every hole in holes { hole < roster.size and roster[hole] is none })
    and every at in 0..roster.size {
      if roster[at] is none { holes.has(at) }
    }
}

pub data UnsafeOldRoster { breaches: List<Breach> }

pub fn mend(plan: Plan, old_rosters: OldRosters) -> Mended {
  claim succeeds
    == (rules.keeps_rules(plan, old_rosters.draft)
      and rules.keeps_rules(plan, old_rosters.repaired))
  claim if succeeds { result.plan == plan and result.old_rosters == old_rosters }

  // The supervisor isn't left without a roster: the search ends, and the last audit never fails.
  claim terminates
  claim never panics except [as_total, "deep recursion"]

  refuse_unsafe(plan, old_rosters.draft)
  refuse_unsafe(plan, old_rosters.repaired)

  old_holes = holes_in(old_rosters.repaired).size
  var start = Start.draft, found = chains.find(plan, old_rosters.draft)
  var chained = traded(old_rosters.draft, found)

  // Filling one hole can use up what two others needed, so the old repair may have been luckier.
  if holes_in(chained).size > old_holes {
    start = :repaired
    found = chains.find(plan, old_rosters.repaired)
    chained = traded(old_rosters.repaired, found)
  }

  Covered { moves, later_chains, roster: published } = cover_essentials(plan, chained, old_holes)

  // SPEC.md asks for an audit of both rosters, so this one is run, though it's proved to pass.
  if not audit.breaches(plan, published).is_empty() { panic("a chain of trades broke a rule") }
  holes = holes_in(published)
  Mended { plan, old_rosters, start, chains: found, moves, later_chains, published, holes }
}

data Covered { moves: List<Move>, later_chains: List<Chain>, roster: List<Holder> }

// A move can open more holes than it fills, and only the chains after it show whether they stay
// open. So moves are only held back if making them all ends with more holes than the old roster.
fn cover_essentials(plan: Plan, roster: [Holder], old_holes: Size) -> Covered {
  proved require rules.keeps_rules(plan, roster) and rules.every_hole_is_blocked(plan, roster)
  proved require rules.hole_count(roster) <= old_holes
  claim rules.keeps_rules(plan, result.roster) and rules.every_hole_is_blocked(plan, result.roster)
  claim rules.hole_count(result.roster) <= old_holes
  claim is_covered(plan, roster, result.moves, result.later_chains, result.roster)

  in_full = with_later_chains(plan, essentials.cover(plan, roster, max_holes: roster.size))
  if holes_in(in_full.roster).size <= old_holes { return in_full }
  with_later_chains(plan, essentials.cover(plan, roster, max_holes: old_holes))
}

fn with_later_chains(plan: Plan, moved: Moved) -> Covered {
  proved require rules.keeps_rules(plan, moved.roster)
  proved require if moved.moves.is_empty() { rules.every_hole_is_blocked(plan, moved.roster) }
  claim rules.keeps_rules(plan, result.roster) and rules.every_hole_is_blocked(plan, result.roster)

  found = if moved.moves.is_empty() { List<Chain>() } else { chains.find(plan, moved.roster) }
  Covered { moves: moved.moves, roster: traded(moved.roster, found), later_chains: found }
}

fn refuse_unsafe(plan: Plan, roster: [Holder]) {
  claim succeeds == rules.keeps_rules(plan, roster)

  breaches = audit.breaches(plan, roster)
  if not breaches.is_empty() { fail UnsafeOldRoster { breaches } }
}

fn traded(roster: [Holder], found: [Chain]) -> List<Holder> {
  proved require every chain in found {
    every trade in chain { trade.slot < roster.size }
  }

  claim result == chains.after_chains(roster, found)
  claim rules.hole_count(result) <= rules.hole_count(roster)
  claim every at, holder in roster { holder is none or result[at] is not none }

  var after = copy roster
  for chain in found {
    for trade in chain { after[trade.slot] = trade.to }
  }

  after
}

fn holes_in(roster: [Holder]) -> List<Size> {
  claim lists_holes(roster, result)

  var holes = List<Size>()
  for at, holder in roster {
    if holder is none { holes.push(at) }
  }

  holes
}
