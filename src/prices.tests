test "no amount of lost gas outweighs a broken promise" (move_cost: MoveCost?) {
  expect Price { lost: 1_000_000 }.rank(move_cost) < Price { shortfall: 1, lost: 1 }.rank(move_cost)
}

test "no number of moves outweighs a broken promise, whatever a move costs" (move_cost: MoveCost?) {
  disturbed = Price { lost: Int.max_value(), moves: Int.max_value() }
  expect disturbed.rank(move_cost) < Price { shortfall: 1 }.rank(move_cost)
}

test "a move has to save more gas than it costs, and by default no gas is enough" {
  expect Price { lost: 40 }.rank(40) < Price { moves: 1 }.rank(40) < Price { lost: 41 }.rank(40)
  expect Price { lost: Int.max_value() }.rank(none) < Price { moves: 1 }.rank(none)
}
