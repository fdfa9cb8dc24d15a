import ./samples { plan_of, slot }

// Slots 0 to 2 are alike. The others differ from them in their skill, their shift and their date.
fn joined_trades(trades: [(Size, Holder, Size)]) -> List<(Size, Holder, Size)> {
  plan = plan_of([slot(9), slot(9), slot(9), slot(9, "b"), slot(14), slot(33)], [])
  joined(plan, trades.map(((at, from, to)) => Trade { slot: at, from, to }))
    .map(trade => (if trade.slot <= 2 { 0 } else { trade.slot }, trade.from, trade.to))
}

test "a shift that passes through several people is one trade, where the first stood" {
  (a, b, c) = each((0, 1, 2), (0, 2, 1), (1, 0, 2), (1, 2, 0), (2, 0, 1), (2, 1, 0))
  expect joined_trades([(4, none, 9), (0, a, a + 1), (5, 7, 8), (1, b, b + 1), (2, c, c + 1)])
    == [(4, none, 9), (0, 0, 3), (5, 7, 8)]
}

test "a ring of trades on one shift is dropped" {
  expect joined_trades([(4, none, 9), (0, 0, 1), (1, 2, 0), (2, 1, 2)]) == [(4, none, 9)]
}

test "a change of skill, shift or date is a real trade" {
  other: Size = each(3, 4, 5)
  expect joined_trades([(0, none, 0), (other, 0, 1)]) == [(0, none, 0), (other, 0, 1)]
}
