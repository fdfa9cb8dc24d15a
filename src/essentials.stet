// Moves people to essential holes, leaving open the ordinary slots that they give up.
part essentials_spec

import ./board { Board }
import ./limit_lemmas
import ./plan { Holder, Plan }
import ./rules
import ./roster_lemmas

// The slots that are given up are in order of their starts.
pub data Move { slot: Size, who: Size, given_up: List<Size> }

// The moves in the order that they're made, and the roster that they leave.
pub data Moved { moves: List<Move>, roster: List<Holder> }

// Goes once through the essential holes, passing over any move that would leave over `max_holes`.
// If that's none, there's no limit.
pub fn make_moves(plan: Plan, roster: [Holder], max_holes: Size?) -> Moved {
  proved require rules.keeps_rules(plan, roster)
  claim rules.keeps_rules(plan, result.roster)
  claim result.roster == after_moves(roster, result.moves)
  claim if max_holes is some(most) {
    rules.hole_count(result.roster) <= max(most, rules.hole_count(roster))
  }

  claim rules.keeps_essentials(plan, roster, result.roster)
  claim every move in result.moves { is_to_essential(plan, move) }
  claim every move in result.moves {
    roster[move.slot] is none and result.roster[move.slot] is not none
  }

  claim if result.moves.is_empty() and has_at_most(roster, max_holes) {
    rules.no_swap_fills_an_essential(plan, roster)
  }

  var board = Board(plan, roster), moves = List<Move>()
  var holes = roster.count(holder => holder is none)
  for at in 0..plan.slots.size {
    invariant board.plan == plan and rules.keeps_rules(plan, board.roster)
    invariant holes == rules.hole_count(board.roster)
    invariant rules.keeps_essentials(plan, roster, board.roster)
    invariant every move in moves {
      rules.is_essential(plan, move.slot)
        and roster[move.slot] is none
        and board.roster[move.slot] is not none
    }

    invariant if moves.is_empty() and has_at_most(roster, max_holes) {
      board.roster == roster and every done in 0..at {
        if roster[done] is none and rules.is_essential(plan, done) {
          rules.nobody_could_swap(plan, roster, done)
        }
      }
    }

    if board.roster[at] is not none or not plan.is_essential(at) { continue }
    move = best_move(edit board, at) else continue
    holes_after = holes - 1 + move.given_up.size
    if max_holes is some(most) and holes_after > most { continue }

    make(edit board, move)
    holes = holes_after
    moves.push(move)
  }

  Moved { moves, roster: board.roster }
}

// Whoever gives up fewest moves, and a tie goes to the first in the staff list.
fn best_move(edit board: Board, hole: Size) -> Move? {
  proved require hole < board.roster.size and board.roster[hole] is none
  claim board.plan == old board.plan and board.roster == old board.roster
  claim if result is some(move) {
    move.slot == hole and is_allowed(board.plan, board.roster, move)
  }

  claim (result is some(move) and move.given_up.size <= 1)
    or rules.nobody_could_swap(board.plan, board.roster, hole)

  var best: Move? = none
  start = board.trail.size
  for who in 0..board.plan.staff.size {
    invariant board.plan == old board.plan and board.roster == old board.roster
    invariant board.trail.size == start

    invariant (best is some(move) and move.given_up.size <= 1) or every done in 0..who {
      not rules.could_swap(old board.plan, old board.roster, hole, done)
    }

    proof swapper_could_work(board.plan, board.roster, hole, who)
    if not board.plan.staff[who].could_work(board.plan.slots[hole], board.plan.rest) { continue }
    found = make_room(edit board, who, hole)
    board.undo_to(start)
    given_up = found else continue
    if not (best is some(move) and move.given_up.size <= given_up.size) {
      best = Move { slot: hole, who, given_up }
    }
  }

  best
}

// Empties and returns the slots that a person would give up for a hole. If all that they may give
// up isn't enough, the caller has to undo it.
fn make_room(edit board: Board, who: Size, hole: Size) -> List<Size>? {
  proved require hole < board.roster.size and board.roster[hole] is none
  proved require who < board.plan.staff.size
  proved require rules.could_work(board.plan.staff[who], board.plan.slots[hole], board.plan.rest)
  claim board.follows(old board)
  claim if result is some(slots) {
    are_theirs_to_give_up(board.plan, old board.roster, who, slots)
      and board.roster == without(old board.roster, slots)
      and rules.may_hold(board.plan, board.roster, hole, who)
  }

  claim if rules.could_swap(board.plan, old board.roster, hole, who) {
    result is some(slots) and slots.size <= 1
  }

  if board.has_room(who, hole) { return [] }

  ordinary = board.workloads[who].slots.filter(held => may_give_up(board.plan, held)).sorted()
  prove are_theirs_to_give_up(board.plan, board.roster, who, ordinary)
  for done, held in ordinary {
    invariant board.follows(old board) and board.roster == old board.roster
    invariant every tried in ordinary[..done] {
      not rules.may_hold(old board.plan, (old board.roster).with_item_at(tried, none), hole, who)
    }

    board.change(held, none)
    if board.has_room(who, hole) { return [held] }
    board.change(held, who)
  }

  prove not rules.could_swap(board.plan, board.roster, hole, who)
  empty(edit board, ordinary)
  if not board.has_room(who, hole) { return none }

  // It takes several, so they go back from their latest, keeping each one that still fits.
  var given_up = List<Size>()
  for left, held in reverse ordinary {
    invariant board.follows(old board)
    invariant every at, holder in board.roster {
      holder
        == if ordinary[..left].has(at) or given_up.has(at) { none } else { (old board.roster)[at] }
    }

    invariant rules.has_no_repeats(given_up) and every at in given_up { ordinary[left..].has(at) }
    invariant rules.may_hold(board.plan, board.roster, hole, who)

    board.change(held, who)
    if not board.has_room(who, hole) {
      board.change(held, none)
      given_up.insert(0, held)
    }
  }

  given_up
}

fn may_give_up(plan: Plan, at: Size) -> Bool {
  not plan.is_essential(at) and plan.slots[at].pinned_to is none
}

fn make(edit board: Board, move: Move) {
  proved require rules.keeps_rules(board.plan, board.roster)
  proved require is_allowed(board.plan, board.roster, move)
  claim board.plan == old board.plan and board.roster == after_move(old board.roster, move)
  claim rules.keeps_rules(board.plan, board.roster)
  claim rules.hole_count(board.roster)
    == rules.hole_count(old board.roster) - 1 + move.given_up.size

  empty(edit board, move.given_up)
  proof roster_lemmas.change_keeps_rules(board.plan, board.roster, move.slot, move.who)
  board.change(move.slot, move.who)
  board.keep_changes()
}

fn empty(edit board: Board, slots: [Size]) {
  proved require rules.has_no_repeats(slots)
  proved require every at in slots {
    at < board.roster.size
      and board.roster[at] is not none
      and board.plan.slots[at].pinned_to is none
  }

  claim board.follows(old board) and board.roster == without(old board.roster, slots)
  claim rules.hole_count(board.roster) == rules.hole_count(old board.roster) + slots.size
  claim if rules.keeps_rules(board.plan, old board.roster) {
    rules.keeps_rules(board.plan, board.roster)
  }

  for at in slots {
    proof roster_lemmas.change_keeps_rules(board.plan, board.roster, at, none)
    board.change(at, none)
  }
}
