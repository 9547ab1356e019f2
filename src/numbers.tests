fn set_of(ends: [(Number, Number)]) -> NumberSet {
  NumberSet.of(ends.map(((a, b)) => Range { first: min(a, b), last: max(a, b) }))
}

test "ranges that overlap or touch are merged, in whatever order they come" {
  expect set_of([(17, 31), (3, 3), (1, 2), (2, 2), (20, 22), (5, 5)]).ranges.map(range => "{range}")
    == ["1-3", "5", "17-31"]
}

test "a set can reach both the smallest and the largest number" {
  largest = Int.max_value()
  whole = set_of([(largest, largest), (1, largest), (0, 0)])
  expect whole.ranges == [Range { first: 0, last: largest }]
  expect whole.has(each(0, largest))
}

// There are only a few, so that generated ranges often meet.
type Small = Int where 0 <= it <= 15

test "a set has just the numbers in its ranges, and has one spelling" (ends: List<(Small, Small)>) {
  set = set_of(ends.map(((a, b)) => (a, b)))
  var singles = List<(Number, Number)>()
  for number in 0..=16 {
    expect set.has(number) == ends.any(((a, b)) => min(a, b) <= number <= max(a, b))
    if set.has(number) { singles.push((number, number)) }
  }

  expect set == set_of(singles)
}

test "numbers can be taken out at either end of the widest range" {
  largest = Int.max_value()
  expect set_of([(0, largest)]).without([largest, 0, 2, 2]) == set_of([(1, 1), (3, largest - 1)])
}

test "taking numbers out leaves all the others" (ends: List<(Small, Small)>, taken: List<Small>) {
  set = set_of(ends.map(((a, b)) => (a, b)))
  left = set.without(taken.map(number => number))
  for number in 0..=16 {
    expect left.has(number) == (set.has(number) and not taken.any(other => other == number))
  }
}
