// Searches for chains of trades that fill a roster's holes.
//
// Someone takes the hole, and hands on whichever of their shifts then break their rest or their
// hours. Each of those is covered in the same way, until people are found who have room. So a
// chain can fork, as when a night clashes with both the day before and the day after.
//
// The search only proposes. It may miss a chain, and what it finds is audited.
import ./board { Board }
import ./plan { Holder, Plan, Slot }
import ./rules

pub data Trade { slot: Size, from: Holder, to: Size }

// The first trade fills a hole, and each of the others covers a slot that someone handed on.
pub type Chain = List<Trade>

type Search {
  board: Board,
  // For each slot, the people who could work it if they had no other shifts.
  candidates: List<List<Size>>,
  // For each slot, the greatest depth at which covering it has failed, or is being tried, for
  // this hole. Never trying it again that shallowly keeps the search from taking exponential time.
  tried: List<Int> = [],
}

// Returns chains in the order that they have to be made.
pub fn find(plan: Plan, roster: [Holder]) -> List<Chain> {
  proved require rules.keeps_rules(plan, roster)

  var search = Search(plan, roster), chains = List<Chain>()

  // One chain can open the way for another, so go round until nothing more is found.
  loop {
    found = search.round()
    if found.is_empty() { return chains }
    chains.append(found)
  }
}

fn Search.new(plan: Plan, roster: [Holder]) -> Search {
  proved require rules.keeps_rules(plan, roster)

  Search {
    board: Board(plan, roster),
    candidates: plan.slots.map(slot => candidates_for(plan, slot)),
  }
}

fn candidates_for(plan: Plan, slot: Slot) -> List<Size> {
  var candidates = List<Size>()
  for who, person in plan.staff {
    if person.could_work(slot, plan.rest) { candidates.push(who) }
  }

  candidates
}

// Short chains disturb fewer people, so every hole is tried at one depth before any at the next.
// The depth is the most people that a chain may have on one branch.
fn Search.round(edit self) -> List<Chain> {
  // These are the holes that are worth a deeper try, with how many slots their last try reached.
  var open = List<(Size, Int)>(), chains = List<Chain>(), depth = 1
  for at, holder in @board.roster {
    if holder is none { open.push((at, 0)) }
  }

  while not open.is_empty() {
    var deeper = List<(Size, Int)>(), just_failed: Size? = none
    for (hole, reached_before) in open {
      // A shift's holes are side by side, and if one can't be filled, the same goes for the next.
      is_repeat = just_failed is some(other) and @board.plan.slots[other] == @board.plan.slots[hole]
      if not is_repeat {
        @tried = List.filled(@board.roster.size, 0)
        if @cover(hole, none, depth) {
          chains.push(@finish_chain())
          just_failed = none
          continue
        }
      }

      just_failed = hole
      reached = @tried.count(tried => tried > 0)
      if reached > reached_before { deeper.push((hole, reached)) }
    }

    open = deeper
    depth += 1
  }

  chains
}

// Finds a holder for an empty slot, other than the one who gave it up. Changes nothing if it can't.
fn Search.cover(edit self, at: Size, giver: Holder, depth: Int) -> Bool {
  tried_before = @tried[at]
  if tried_before >= depth { return false }
  @tried[at] = depth

  takers = @candidates[at].filter(who => giver != who).sorted_by(who => @burden(who, at))
  if takers.first_where(who => @has_room(who, at)) is some(who) {
    @board.change(at, who)
  } else if depth == 1 or not takers.any(who => @take_by_trading(who, at, depth - 1)) {
    return false
  }

  @tried[at] = tried_before
  true
}

// Gives a person an empty slot, and covers what they have to hand on. Changes nothing if it can't.
fn Search.take_by_trading(edit self, who: Size, at: Size, depth: Int) -> Bool {
  // Without these tests, a branch could be searched over and over for a sibling that's hopeless.
  if @board.workloads[who].slots.any(
    held => @board.plan.are_too_close(at, held) and not @can_move(held, depth)
  ) or @board.workloads[who].spare + @movable_time(who, depth) < @length(at) {
    return false
  }

  start = @board.trail.size
  clashes = @board.workloads[who].slots.filter(held => @board.plan.are_too_close(at, held))
  for clash in clashes { @board.change(clash, none) }
  @board.change(at, who)
  if clashes.all(clash => @cover(clash, who, depth)) and @shed_hours(who, depth) { return true }

  @board.undo_to(start)
  false
}

// Hands on a person's shifts, longest first, until they're within their hours.
fn Search.shed_hours(edit self, who: Size, depth: Int) -> Bool {
  for held in @board.workloads[who].slots.sorted_by(held => (-@length(held), held)) {
    if @board.workloads[who].spare >= 0 { break }
    if not @can_move(held, depth) { continue }
    start = @board.trail.size
    @board.change(held, none)
    if not @cover(held, who, depth) { @board.undo_to(start) }
  }

  @board.workloads[who].spare >= 0
}

// Orders the takers of a slot: by fewest weekends if it's on one, and then by most hours to spare.
fn Search.burden(self, who: Size, at: Size) -> (Int, Int) {
  (
    if @board.plan.slots[at].is_weekend { @board.workloads[who].weekends } else { 0 },
    -@board.workloads[who].spare,
  )
}

fn Search.has_room(self, who: Size, at: Size) -> Bool {
  @board.workloads[who].spare >= @length(at)
    and not @board.workloads[who].slots.any(held => @board.plan.are_too_close(at, held))
}

// A pinned slot never moves, and no slot moves twice in one chain.
fn Search.can_move(self, at: Size, depth: Int) -> Bool {
  @tried[at] < depth
    and @board.plan.slots[at].pinned_to is none
    and not @board.trail.any(step => step.slot == at)
}

fn Search.movable_time(self, who: Size, depth: Int) -> Int {
  @board.workloads[who].slots.sum(held => if @can_move(held, depth) { @length(held) } else { 0 })
}

fn Search.length(self, at: Size) -> Int { @board.plan.slots[at].span.length() }

fn Search.finish_chain(edit self) -> Chain {
  // A slot that's handed on has one step that empties it, and a later one that fills it.
  var chain = Chain(), givers = Map<Size, Size>()
  for step in @board.trail {
    at = step.slot
    if step.previous is some(giver) {
      givers[at] = giver
    } else {
      to = @board.roster[at] else panic("a chain leaves no slot empty")
      chain.push(Trade { slot: at, from: givers.get(at), to })
    }
  }

  @board.keep_changes()
  chain
}
