// Searches for chains of trades that fill a roster's holes.
//
// Someone takes the hole, and hands on whichever of their shifts then break their rest, their
// limits or their hours. Each of those is covered in the same way, until people are found who have
// room. So a chain can fork, as when a night clashes with both the day before and the day after.
//
// The search may miss a chain, but those that it finds are proved to keep the rules.
part chains_spec

import ./board { Board }
import ./limit_lemmas
import ./plan { Duty, Holder, Plan, Slot, Total, as_total }
import ./rules

// Every hole is tried to this depth, since the same slots can make a longer chain. Past it, a hole
// is only tried while each try reaches more slots than the last. Raising it trades time for holes.
const assured_depth = 8

pub data Trade { slot: Size, from: Holder, to: Size }

// The first trade fills a hole, and each of the others covers a slot that someone handed on.
pub type Chain = List<Trade>

// A hole that's worth a deeper try, and how many slots its last try reached.
data OpenHole { slot: Size, reached: Int }

type Search {
  board: Board,
  // For each slot, the people who could work it if they had no other shifts.
  candidates: List<List<Size>>,
  // For each slot, the greatest depth at which covering it has failed, or is being tried, for
  // this hole. Never trying it again that shallowly keeps the search from taking exponential time.
  tried: List<Int>,
  // Whether a slot that trades couldn't cover counts as a failure for its neighboring twins too.
  gives_up_on_twins: Bool,
}
  // Partway through a chain, someone may be over their hours. No other rule is ever broken.
  claim keeps_all_but_hours(@board.plan, @board.roster)
  claim limit_lemmas.all_keep_limits(@board.plan, @board.roster)
  claim @tried.size == @board.roster.size and @candidates.size == @board.roster.size
  claim every at, listed in @candidates {
    lists_candidates(@board.plan, @board.plan.slots[at], listed)
  }

// Returns chains in the order that they have to be made.
pub fn find(plan: Plan, roster: [Holder]) -> List<Chain> {
  proved require rules.keeps_rules(plan, roster)
  claim every chain in result { is_in_plan(plan, chain) }
  claim rules.keeps_rules(plan, after_chains(roster, result))
  claim rules.every_hole_is_blocked(plan, after_chains(roster, result))

  var search = Search(plan, roster), chains = List<Chain>()

  // One chain can open the way for another, so sweep until nothing more is found.
  loop {
    decreases rules.hole_count(search.board.roster)
    invariant search.board.roster == after_chains(roster, chains)

    found = search.sweep()
    if found.is_empty() { return chains }
    proof chains_add_up(roster, chains, found)
    chains.append(found)
  }
}

fn Search.new(plan: Plan, roster: [Holder]) -> Search {
  proved require rules.keeps_rules(plan, roster)
  claim result.board.plan == plan and result.board.roster == roster and is_settled(result.board)

  prove every at, slot in plan.slots {
    if roster[at] is some(who) { is_eligible(plan, slot, who) }
  } by {
    if roster[at] is some(holder) {
      limit_lemmas.is_within_limits_alone(plan, roster, at, holder)
    }
  }

  Search {
    board: Board(plan, roster),
    candidates: plan.slots.map(slot => candidates_for(plan, slot)),
    tried: List.filled(roster.size, 0),
    gives_up_on_twins: needs_shortcut(plan),
  }
}

// Giving up on twins is quicker, but can miss a chain, since a twin is handed on by someone else
// and so has other takers. Limits give the search so many more ways to fail that it needs the
// speed, and a plan without them can afford to be thorough. This goes by whether a limit is set,
// so even one that nobody reaches can change the roster.
fn needs_shortcut(plan: Plan) -> Bool { plan.sets_limits }

fn candidates_for(plan: Plan, slot: Slot) -> List<Size> {
  claim lists_candidates(plan, slot, result)

  var candidates = List<Size>()
  for who, person in plan.staff {
    if person.could_work(slot, plan.rest) { candidates.push(who) }
  }

  candidates
}

// Tries to fill each of the holes, and returns the chains that it made.
//
// Short chains disturb fewer people, so every hole is tried at one depth before any at the next.
// The depth is the most people that a chain may have on one branch.
fn Search.sweep(edit self) -> List<Chain> {
  proved require is_settled(@board)
  claim @board.plan == old @board.plan and is_settled(@board)
  claim @board.roster == after_chains(old @board.roster, result)
  claim rules.hole_count(@board.roster) == rules.hole_count(old @board.roster) - result.size
  claim if result.is_empty() { rules.every_hole_is_blocked(@board.plan, @board.roster) }
  claim every chain in result { is_in_plan(@board.plan, chain) }

  var open = List<OpenHole>(), chains = List<Chain>(), depth = 1
  for at, holder in @board.roster {
    if holder is none { open.push(OpenHole { slot: at, reached: 0 }) }
  }

  while not open.is_empty() {
    // Between chains, every rule holds, including the hours.
    invariant @board.plan == old @board.plan and is_settled(@board)
    invariant are_holes(@board.roster, open)

    // Until a chain changes the roster, a hole that's been given up on has nobody free to take it.
    invariant if chains.is_empty() { others_are_blocked(@board, open) }

    // In the end, each try has to reach more slots than the last, which limits the depth.
    invariant depth >= 1 and every entry in open {
      max(depth - assured_depth, 0) <= entry.reached <= @board.roster.size
    }

    decreases @board.roster.size + assured_depth + 1 - depth

    var deeper = List<OpenHole>(), just_failed: Size? = none, reached = 0
    for done, OpenHole { slot: hole, reached: reached_before } in open {
      invariant @board.roster == after_chains(old @board.roster, chains)
      invariant rules.hole_count(@board.roster) == rules.hole_count(old @board.roster) - chains.size
      invariant 0 <= reached <= @board.roster.size
      invariant if just_failed is some(failed) {
        failed < @board.roster.size
          and @board.roster[failed] is none
          and rules.is_blocked(@board.plan, @board.roster, failed)
      }

      invariant if chains.is_empty() { others_are_blocked(@board, open[done..]) }
      invariant every left in done..open.size {
        @board.roster[open[left].slot] is none
          and every entry in deeper { entry.slot < open[left].slot }
      }

      // If the hole before this one is its twin and couldn't be filled, neither can this one.
      is_repeat =
        just_failed is some(other) and @board.plan.slots[other].is_twin_of(@board.plan.slots[hole])
      if not is_repeat and @fill(hole, depth) is some(chain) {
        chains.push(chain)
        just_failed = none
        continue
      }

      just_failed = hole
      if not is_repeat { reached = @tried.count(tried => tried > 0) }
      if depth < assured_depth or reached > reached_before {
        deeper.push(OpenHole { slot: hole, reached })
      }
    }

    open = deeper
    depth += 1
  }

  chains
}

// Makes a chain that fills the hole. Changes nothing if it can't.
fn Search.fill(edit self, hole: Size, depth: Int) -> Chain? {
  proved require depth >= 1
  proved require is_settled(@board) and hole < @board.roster.size and @board.roster[hole] is none
  claim @board.plan == old @board.plan and is_settled(@board)
  claim match result {
    some(chain) => is_in_plan(@board.plan, chain)
      and @board.roster == after_trades(old @board.roster, chain)
      and fills_just(old @board.roster, @board.roster, [hole])
      and rules.hole_count(@board.roster) == rules.hole_count(old @board.roster) - 1
    none =>
      @board.roster == old @board.roster and rules.is_blocked(@board.plan, @board.roster, hole)
  }

  @tried = List.filled(@board.roster.size, 0)
  if not @cover(hole, none, depth) { return none }
  proof one_hole_fewer(old @board.roster, @board.roster, hole)
  chain = chain_on(@board)
  @board.keep_changes()
  chain
}

// Finds a holder for an empty slot, other than the one who gave it up. Changes nothing if it can't.
fn Search.cover(edit self, at: Size, giver: Holder, depth: Int) -> Bool {
  proved require depth >= 1
  proved require at < @board.roster.size and @board.roster[at] is none
  claim if result { has_covered(@board, old @board, [at]) } else { is_undone(@board, old @board) }
  claim if not result and giver is none and (old @tried)[at] < depth {
    rules.is_blocked(old @board.plan, old @board.roster, at)
  }

  decreases (depth, 0)

  tried_before = @tried[at]
  if tried_before >= depth { return false }
  @tried[at] = depth

  takers = @candidates[at].filter(who => giver != who).sorted_by(who => @burden(who, at))
  prove every who in 0..@board.plan.staff.size {
    if rules.may_hold(@board.plan, @board.roster, at, who) { @candidates[at].has(who) }
  } by {
    limit_lemmas.is_within_limits_alone(@board.plan, @board.roster, at, who)
  }

  if @first_with_room(takers, at) is some(who) {
    @board.change(at, who)
  } else if depth == 1 {
    return false
  } else if not @offer_to(takers, at, depth - 1) {
    if @gives_up_on_twins {
      mark_neighboring_twins(@board.plan.slots, edit @tried, at, depth)
    }

    return false
  }

  @tried[at] = tried_before
  true
}

// Marks a slot's twins as tried, as far on either side as the first slot that isn't one.
fn mark_neighboring_twins(slots: [Slot], edit tried: [Int], at: Size, depth: Int) {
  proved require at < slots.size and tried.size == slots.size

  var first = at
  while first > 0 and slots[first - 1].is_twin_of(slots[at]) { first -= 1 }
  for other in first..slots.size {
    if not slots[other].is_twin_of(slots[at]) { break }
    tried[other] = max(tried[other], depth)
  }
}

// Gives an empty slot to the first of the takers who can trade for it.
fn Search.offer_to(edit self, takers: [Size], at: Size, depth: Int) -> Bool {
  proved require depth >= 1
  proved require at < @board.roster.size and @board.roster[at] is none
  proved require every who in takers { is_eligible(@board.plan, @board.plan.slots[at], who) }
  claim if result { has_covered(@board, old @board, [at]) } else { is_undone(@board, old @board) }
  decreases (depth, 3)

  for who in takers {
    invariant is_undone(@board, old @board)

    if @take_by_trading(who, at, depth) { return true }
  }

  false
}

// Gives a person an empty slot, and covers what they have to hand on. Changes nothing if it can't.
fn Search.take_by_trading(edit self, who: Size, at: Size, depth: Int) -> Bool {
  proved require depth >= 1
  proved require at < @board.roster.size and @board.roster[at] is none
  proved require is_eligible(@board.plan, @board.plan.slots[at], who)
  claim if result { has_covered(@board, old @board, [at]) } else { is_undone(@board, old @board) }
  decreases (depth, 2)

  // There may be several ways to get within a limit. Each that fails rules out one of their slots.
  start = @board.trail.size
  for _ in 0..@board.workloads[who].slots.size + 1 {
    invariant is_undone(@board, old @board)

    // Without these tests, a branch could be searched over and over for a sibling that's hopeless.
    if @board.workloads[who].slots.any(
      held => @board.plan.are_too_close(at, held) and not @can_move(held, depth)
    ) {
      return false
    }

    shortfall = @length(at) - @board.workloads[who].spare
    if shortfall > 0 and @movable_time(who, depth) < shortfall { return false }

    handed_on = @displace(who, at, depth) else {
      @board.undo_to(start)
      return false
    }

    if @cover_all(handed_on, who, depth) and @shed_hours(who, depth) { return true }

    @board.undo_to(start)
    if handed_on.all(held => @board.plan.are_too_close(at, held) or @can_move(held, depth)) {
      return false
    }
  }

  false
}

// Gives a person an empty slot, whatever their hours. Empties and returns those of their slots that
// are too close to it, and enough others for their limits. If it can't, the caller has to undo it.
fn Search.displace(edit self, who: Size, at: Size, depth: Int) -> List<Size>? {
  proved require at < @board.roster.size and @board.roster[at] is none
  proved require is_eligible(@board.plan, @board.plan.slots[at], who)
  proved require every held in @board.workloads[who].slots {
    if @board.plan.are_too_close(at, held) { @board.plan.slots[held].pinned_to is none }
  }

  claim @board.follows(old @board)
  claim if result is some(emptied) { has_displaced(@board, old @board, who, at, emptied) }

  clashes = @board.workloads[who].slots.filter(held => @board.plan.are_too_close(at, held))
  for done, clash in clashes {
    invariant @board.follows(old @board)
    invariant every slot, holder in @board.roster {
      holder == if clashes[..done].has(slot) { none } else { (old @board.roster)[slot] }
    }

    invariant every index in old @board.trail.size..@board.trail.size {
      clashes.has(@board.trail[index].slot)
    }

    invariant every other, workload in @board.workloads {
      workload.spare >= (old @board.workloads)[other].spare
    }

    @board.change(clash, none)
  }

  spec too_close = clashes
  var handed_on = clashes
  while not @board.is_within_limits(who, at) {
    invariant has_emptied(@board, old @board, who, handed_on)
    invariant every clash in too_close { handed_on.has(clash) }
    decreases @board.roster.count(holder => holder is not none)

    held = try @most_in_the_way(who, at, depth)
    @board.change(held, none)
    handed_on.push(held)
  }

  @board.change(at, who)
  handed_on
}

// Chooses a slot for a person to hand on, so that their limits allow them to take another. Returns
// none if handing on all that can move wouldn't be enough.
fn Search.most_in_the_way(self, who: Size, at: Size, depth: Int) -> Size? {
  proved require who < @board.workloads.size and at < @board.roster.size
  claim if result is some(held) {
    held < @board.roster.size
      and @board.roster[held] == who
      and @board.plan.slots[held].pinned_to is none
  }

  workload = @board.workloads[who]
  limits = @board.plan.staff[who].limits
  wanted = @duty(at)
  reach = limits.reach()
  var movable =
    workload.slots.filter(held => @days_apart(at, held) <= reach and @can_move(held, depth))
  var kept = copy workload.diary
  for held in movable { kept.remove(@duty(held)) }

  if not kept.allows(wanted, limits) { return none }
  movable.sort_by(held => (@days_apart(at, held), held))
  prove every held in movable {
    held < @board.roster.size
      and @board.roster[held] == who
      and @board.plan.slots[held].pinned_to is none
  }

  // One trade disturbs fewer people than several, and a long shift makes room in their hours too.
  enough = movable.filter(held => workload.diary.without(@duty(held)).allows(wanted, limits))
  if enough.min_by(held => -@length(held)) is some(held) { return held }

  // They keep all that they can, from the farthest inward, so none is handed on for nothing.
  var nearest: Size? = none
  for _, held in reverse movable {
    invariant if nearest is some(found) { movable.has(found) }

    kept.add(@duty(held))
    if not kept.allows(wanted, limits) {
      kept.remove(@duty(held))
      nearest = held
    }
  }

  nearest
}

// Covers each of the empty slots. If it can't, the caller has to undo those that it did cover.
fn Search.cover_all(edit self, slots: [Size], giver: Size, depth: Int) -> Bool {
  proved require depth >= 1
  proved require rules.has_no_repeats(slots)
  proved require every at in slots { at < @board.roster.size and @board.roster[at] is none }
  claim @board.follows(old @board)
  claim if result { has_covered(@board, old @board, slots) }
  decreases (depth, 1)

  for done, at in slots {
    invariant has_covered(@board, old @board, slots[..done])

    if not @cover(at, giver, depth) { return false }
  }

  true
}

// Hands on a person's shifts, longest first, until they're within their hours.
fn Search.shed_hours(edit self, who: Size, depth: Int) -> Bool {
  proved require depth >= 1
  proved require who < @board.workloads.size
  claim has_covered(@board, old @board, [])
  claim if result { @board.workloads[who].spare >= 0 }
  decreases (depth, 1)

  for held in @board.workloads[who].slots.sorted_by(held => (-@length(held), held)) {
    invariant has_covered(@board, old @board, [])

    if @board.workloads[who].spare >= 0 { break }
    if not @can_move(held, depth) { continue }
    start = @board.trail.size
    @board.change(held, none)
    if not @cover(held, who, depth) { @board.undo_to(start) }
  }

  @board.workloads[who].spare >= 0
}

// Orders the takers of a slot: by fewest weekends if it's on one, and then by most hours to spare.
fn Search.burden(self, who: Size, at: Size) -> (Int, Int) {
  proved require who < @board.workloads.size and at < @board.roster.size

  (
    if @board.plan.slots[at].is_weekend { @board.workloads[who].weekends } else { 0 },
    -@board.workloads[who].spare,
  )
}

fn Search.first_with_room(self, takers: [Size], at: Size) -> Size? {
  proved require at < @board.roster.size and @board.roster[at] is none
  proved require every who in takers { @candidates[at].has(who) }
  claim match result {
    some(who) => rules.may_hold(@board.plan, @board.roster, at, who)
      and @board.workloads[who].spare >= @length(at)
    none => every who in takers { not rules.may_hold(@board.plan, @board.roster, at, who) }
  }

  for who in takers {
    if @board.has_room(who, at) { return who }
  }

  none
}

// A pinned slot never moves, and no slot moves twice in one chain.
fn Search.can_move(self, at: Size, depth: Int) -> Bool {
  proved require at < @board.roster.size

  @tried[at] < depth
    and @board.plan.slots[at].pinned_to is none
    and not @board.trail.any(step => step.slot == at)
}

fn Search.movable_time(self, who: Size, depth: Int) -> Total {
  proved require who < @board.workloads.size

  var total: Total = 0
  for held in @board.workloads[who].slots {
    if @can_move(held, depth) { total = as_total(total + @length(held)) }
  }

  total
}

fn Search.length(self, at: Size) -> Int {
  proved require at < @board.roster.size

  @board.plan.slots[at].span.length()
}

fn Search.days_apart(self, first: Size, second: Size) -> Int {
  proved require first < @board.roster.size and second < @board.roster.size

  (@duty(first).day - @duty(second).day).abs()
}

fn Search.duty(self, at: Size) -> Duty {
  proved require at < @board.roster.size

  @board.plan.slots[at].duty()
}

// Turns the board's changes into trades.
fn chain_on(board: Board) -> Chain {
  proved require every step in board.trail { board.roster[step.slot] is not none }
  claim is_in_plan(board.plan, result) and after_trades(board.history[0], result) == board.roster

  // A slot that's handed on has one step that empties it, and a later one that fills it.
  var chain = Chain(), givers = Map<Size, Size>()
  for done, step in board.trail {
    spec traded = after_trades(board.history[0], chain)

    invariant every at, holder in board.history[done] {
      traded[at] == board.roster[at]
        or traded[at] == holder
        or (holder is none and board.roster[at] is not none)
    }

    if step.previous is some(giver) {
      givers[step.slot] = giver
    } else {
      to = board.roster[step.slot] else panic("a chain leaves no slot empty")
      chain.push(Trade { slot: step.slot, from: givers.get(step.slot), to })
    }
  }

  chain
}
