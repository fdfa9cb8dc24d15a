// Takes the relays out of a chain, for the report.
//
// The search moves slots, and a shift may have several for one skill. So someone can take one and
// hand on another, which changes nothing for them, but reads as if they were off that shift.
import ./chains { Chain, Trade }
import ./plan { Holder, Plan }

// In the result, a trade's slot stands for any slot that's the same work.
pub fn joined(plan: Plan, chain: Chain) -> Chain {
  claim has_no_relay(plan, result)

  // Everyone gains and loses the same shifts as before, and the same holes are filled.
  claim every at in 0..plan.slots.size {
    every holder: Holder {
      gain(plan, result, at, holder) == gain(plan, chain, at, holder)
    }
  }

  var trades = copy chain
  while first_relay(plan, trades) is some((taking, handing_on)) {
    // If someone takes from themselves, both are the same trade, and it's just removed.
    trades[min(taking, handing_on)] = Trade { ..trades[handing_on], from: trades[taking].from }
    _ = trades.remove(max(taking, handing_on))
  }

  trades
}

// Finds a trade in which someone takes a shift, and one in which they hand it on.
fn first_relay(plan: Plan, trades: [Trade]) -> (Size, Size)? {
  for taking, taken in trades {
    for handing_on, handed_on in trades {
      if handed_on.from == taken.to
          and plan.slots[taken.slot].is_same_work(plan.slots[handed_on.slot]) {
        return (taking, handing_on)
      }
    }
  }

  none
}

// Nobody both takes and hands on the same date's shift in the same skill.
spec fn has_no_relay(plan: Plan, trades: [Trade]) -> Bool {
  every taken in trades {
    every handed_on in trades {
      not (handed_on.from == taken.to and are_alike(plan, handed_on.slot, taken.slot))
    }
  }
}

// How many more places like this slot someone has after the trades. For none, it counts holes.
spec fn gain(plan: Plan, trades: [Trade], at: Int, holder: Holder) -> Int {
  trades.sum(trade => if are_alike(plan, trade.slot, at) {
    Int(holder == trade.to) - Int(holder == trade.from)
  } else {
    0
  })
}

// This restates Slot.is_same_work on purpose, so that a slip there can't change the claims too.
spec fn are_alike(plan: Plan, first: Int, second: Int) -> Bool {
  plan.slots.get(first) is some(a)
    and plan.slots.get(second) is some(b)
    and a.date == b.date
    and a.shift == b.shift
    and a.skill == b.skill
}
