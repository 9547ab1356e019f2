import ./one_card { joining, table_of }

// The circuit keeps its end at `kept`.
fn moving(kept: u8, from: u8, to: u8) -> Move {
  Move { before: joining(kept, from), after: joining(kept, to) }
}

fn changes(current: [(u8, u8)], wanted: [(u8, u8)]) -> Changes {
  Changes.between(table_of(current), table_of(wanted))
}

test "a move keeps either end, and the moves are in the new table's order" {
  expect changes([(2, 3), (4, 5), (6, 7)], [(5, 9), (7, 6), (1, 2)])
    == Changes { deletions: [], moves: [moving(5, 4, 9), moving(2, 3, 1)], additions: [] }
}

test "a circuit that keeps neither end is deleted and added" {
  expect changes([(3, 4), (1, 2)], [(7, 8), (5, 6)]) == Changes {
    deletions: [joining(3, 4), joining(1, 2)],
    moves: [],
    additions: [joining(7, 8), joining(5, 6)],
  }
}

test "a connection that joins two old ones is the move of the one that had its lower slot" {
  expect changes([(3, 4), (1, 2)], [(3, 2)])
    == Changes { deletions: [joining(3, 4)], moves: [moving(2, 1, 3)], additions: [] }
}

test "an old connection that has its move already is passed over" {
  expect changes([(1, 2)], [(2, 4), (1, 3)])
    == Changes { deletions: [], moves: [moving(2, 1, 4)], additions: [joining(1, 3)] }
  expect changes([(1, 2), (3, 4)], [(1, 5), (2, 3)])
    == Changes { deletions: [], moves: [moving(1, 2, 5), moving(3, 4, 2)], additions: [] }
}
