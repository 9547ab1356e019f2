// Sets of card or timeslot numbers. They're kept as ranges, so a wide one costs no more.
import ./connections { Number }

// It includes both ends.
pub data Range { first: Number, last: Number } where first <= last

pub Range is Shown {
  fn text(self) -> Text {
    if @first == @last { "{@first}" } else { "{@first}-{@last}" }
  }
}

// A part of a range, which is either one of the numbers that it was cut around, or has none of
// them.
pub data Piece { range: Range, is_chosen: Bool }

// Cuts the range into pieces, in order. The chosen numbers have to be sorted.
pub fn Range.cut_around(self, chosen: [Number]) -> List<Piece> {
  var pieces = List<Piece>(), done = @first - 1
  while done < @last {
    first = done + 1
    next = chosen.get(chosen.partition_point(number => number < first))
    last = if next is some(number) { min(max(number - 1, first), @last) } else { @last }
    pieces.push(Piece { range: Range { first, last }, is_chosen: next == first })
    done = last
  }

  pieces
}

// The ranges ascend and never touch. So a set has just one spelling, and `==` says whether two sets
// have the same numbers.
pub type NumberSet { pub readonly ranges: List<Range> }

// The ranges may overlap, and come in any order.
pub fn NumberSet.of(ranges: [Range]) -> NumberSet {
  var merged = List<Range>()
  for range in ranges.sorted_by(range => range.first) {
    if merged.last() is some(previous) and range.first - 1 <= previous.last {
      merged[merged.size - 1] = Range { ..previous, last: max(previous.last, range.last) }
    } else {
      merged.push(range)
    }
  }

  NumberSet { ranges: merged }
}

pub fn NumberSet.has(self, number: Number) -> Bool {
  at = @ranges.partition_point(range => range.last < number)
  @ranges.get(at) is some(range) and range.first <= number
}

pub fn NumberSet.without(self, numbers: [Number]) -> NumberSet {
  sorted = numbers.sorted()
  var left = List<Range>()
  for range in @ranges {
    for piece in range.cut_around(sorted) {
      if not piece.is_chosen { left.push(piece.range) }
    }
  }

  NumberSet.of(left)
}

// As a card list has it, such as `2,4-15`.
pub fn NumberSet.text(self) -> Text {
  var text = ""
  for at, range in @ranges {
    if at > 0 { text.push(',') }
    text.add(range.text())
  }

  text
}

pub spec fn covers(range: Range, number: Int) -> Bool { range.first <= number <= range.last }

pub spec fn is_in(ranges: [Range], number: Int) -> Bool {
  any range in ranges { covers(range, number) }
}
