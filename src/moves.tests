import ./one_card { joining, table_of }

// The circuit keeps its end at `kept`.
fn moving(kept: u8, from: u8, to: u8) -> Move {
  Move { before: joining(kept, from), after: joining(kept, to) }
}

fn changes(current: [(u8, u8)], wanted: [(u8, u8)]) -> Changes {
  Changes.between(table_of(current), table_of(wanted))
}

test "a move keeps either end, and the moves are in the new table's order" {
  expect changes([(2, 3), (4, 5), (6, 7)], [(5, 9), (7, 6), (1, 2)])
    == Changes { deletions: [], moves: [moving(5, 4, 9), moving(2, 3, 1)], additions: [] }
}

test "a circuit that keeps neither end is deleted and added" {
  expect changes([(3, 4), (1, 2)], [(7, 8), (5, 6)]) == Changes {
    deletions: [joining(3, 4), joining(1, 2)],
    moves: [],
    additions: [joining(7, 8), joining(5, 6)],
  }
}

test "a connection that joins two old ones is the move of the one that had its lower slot" {
  expect changes([(3, 4), (1, 2)], [(3, 2)])
    == Changes { deletions: [joining(3, 4)], moves: [moving(2, 1, 3)], additions: [] }
}

test "an old connection that has its move already is passed over" {
  expect changes([(1, 2)], [(2, 4), (1, 3)])
    == Changes { deletions: [], moves: [moving(2, 1, 4)], additions: [joining(1, 3)] }
  expect changes([(1, 2), (3, 4)], [(1, 5), (2, 3)])
    == Changes { deletions: [], moves: [moving(1, 2, 5), moving(3, 4, 2)], additions: [] }
}

test "moves stay in order if each needs a slot that's free by then" {
  moves = [moving(3, 13, 20), moving(1, 11, 21), moving(2, 12, 13)]
  expect in_working_order(moves) == moves
  expect in_working_order([]).is_empty()
}

test "a chain of moves is brought forward, and starts from the end that's free" {
  (a, b, c) = (moving(1, 11, 12), moving(2, 12, 13), moving(3, 13, 14))
  (early, late) = (moving(8, 18, 28), moving(9, 19, 29))
  expect in_working_order([early, a, late, b, c]) == [early, c, b, a, late]
  expect in_working_order([b, late, a, c]) == [c, b, late, a]
}

test "a ring of moves ends with its first" {
  (a, b, c) = (moving(1, 11, 12), moving(2, 12, 13), moving(3, 13, 11))
  expect in_working_order([a, b, c]) == [c, b, a]
  expect in_working_order([b, a, c]) == [a, c, b]
}
