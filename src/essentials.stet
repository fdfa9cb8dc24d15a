// Moves people to essential holes, leaving open the ordinary slots that they give up.
import ./board { Board }
import ./plan { Holder, Plan }
import ./rules

// The slots that are given up are in order of their starts.
pub data Move { slot: Size, who: Size, given_up: List<Size> }

// The moves in the order that they're made, and the roster that they leave.
pub data Moved { moves: List<Move>, roster: List<Holder> }

// Goes once through the essential holes, passing over any move that would leave over `max_holes`.
pub fn cover(plan: Plan, roster: [Holder], max_holes: Size) -> Moved {
  proved require rules.keeps_rules(plan, roster)

  var board = Board(plan, roster), moves = List<Move>()
  var holes = roster.count(holder => holder is none)
  for at in 0..plan.slots.size {
    if board.roster[at] is not none or not plan.is_essential(at) { continue }
    move = best_move(edit board, at) else continue
    holes_after = holes - 1 + move.given_up.size
    if holes_after > max_holes { continue }

    make(edit board, move)
    holes = holes_after
    moves.push(move)
  }

  Moved { moves, roster: board.roster }
}

// Whoever gives up fewest moves, and a tie goes to the first in the staff list.
fn best_move(edit board: Board, hole: Size) -> Move? {
  var best: Move? = none
  start = board.trail.size
  for who in 0..board.plan.staff.size {
    if not board.plan.staff[who].could_work(board.plan.slots[hole], board.plan.rest) { continue }
    found = make_room(edit board, who, hole)
    board.undo_to(start)
    given_up = found else continue
    if not (best is some(move) and move.given_up.size <= given_up.size) {
      best = Move { slot: hole, who, given_up }
    }
  }

  best
}

// Empties and returns the slots that a person would give up for a hole. If all that they may give
// up isn't enough, the caller has to undo it.
fn make_room(edit board: Board, who: Size, hole: Size) -> List<Size>? {
  if board.has_room(who, hole) { return [] }

  ordinary = board.workloads[who].slots.filter(held => may_give_up(board.plan, held)).sorted()
  for held in ordinary {
    board.change(held, none)
    if board.has_room(who, hole) { return [held] }
    board.change(held, who)
  }

  empty(edit board, ordinary)
  if not board.has_room(who, hole) { return none }

  // It takes several, so they go back from their latest, keeping each one that still fits.
  var given_up = List<Size>()
  for _, held in reverse ordinary {
    board.change(held, who)
    if not board.has_room(who, hole) {
      board.change(held, none)
      given_up.insert(0, held)
    }
  }

  given_up
}

fn may_give_up(plan: Plan, at: Size) -> Bool {
  not plan.is_essential(at) and plan.slots[at].pinned_to is none
}

fn make(edit board: Board, move: Move) {
  empty(edit board, move.given_up)
  board.change(move.slot, move.who)
  board.keep_changes()
}

fn empty(edit board: Board, slots: [Size]) {
  for at in slots { board.change(at, none) }
}
