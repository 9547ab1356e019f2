// Sets of card or timeslot numbers. They're kept as ranges, so a wide one costs no more.
import ./card_format { item_names, list_names }
import ./connections { Number }

// It includes both ends.
pub data Range { first: Number, last: Number } where first <= last

pub Range is Shown {
  fn text(self) -> Text {
    claim is_list_text(result), not result.has(',')
    claim every number: Int { item_names(result, number) == covers(self, number) }

    proof range_reads_back(self)
    if @first == @last { "{@first}" } else { "{@first}-{@last}" }
  }
}

// A part of a range, which is either one of the numbers that it was cut around, or has none of
// them.
pub data Piece { range: Range, is_chosen: Bool }

// Cuts the range into pieces, in order.
pub fn Range.cut_around(self, chosen: [Number]) -> List<Piece> {
  proved require chosen.is_sorted()
  claim are_pieces_of(result, @first, @last)
  claim every piece in result { is_cut_around(piece, chosen) }
  claim every number: Int {
    covers(self, number) == any piece in result { covers(piece.range, number) }
  }

  var pieces = List<Piece>(), done = @first - 1
  while done < @last {
    // The pieces so far reach as far as `done`. It isn't the next number, which could overflow.
    decreases @last - done
    invariant @first - 1 <= done <= @last, are_pieces_of(pieces, @first, done)

    first = done + 1
    next = chosen.get(chosen.partition_point(number => number < first))
    last = if next is some(number) { min(max(number - 1, first), @last) } else { @last }
    pieces.push(Piece { range: Range { first, last }, is_chosen: next == first })
    done = last
  }

  pieces
}

// The ranges ascend and never touch. So a set has just one spelling, and `==` says whether two sets
// have the same numbers.
pub type NumberSet { pub readonly ranges: List<Range> }
  claim are_apart(@ranges)

// The ranges may overlap, and come in any order.
pub fn NumberSet.of(ranges: [Range]) -> NumberSet {
  claim every number: Int { is_in(result.ranges, number) == is_in(ranges, number) }

  sorted = ranges.sorted_by(range => range.first)
  var merged = List<Range>()
  for at, range in sorted {
    invariant if merged.last() is some(previous) {
      at > 0 and previous.first <= sorted[at - 1].first
    }

    invariant every number: Int { is_in(merged, number) == is_in(sorted[..at], number) }

    if merged.last() is some(previous) and range.first - 1 <= previous.last {
      merged[merged.size - 1] = Range { ..previous, last: max(previous.last, range.last) }
    } else {
      merged.push(range)
    }
  }

  NumberSet { ranges: merged }
}

pub fn NumberSet.has(self, number: Number) -> Bool {
  claim result == is_in(@ranges, number)

  at = @ranges.partition_point(range => range.last < number)
  @ranges.get(at) is some(range) and range.first <= number
}

pub fn NumberSet.without(self, numbers: [Number]) -> NumberSet {
  claim every number: Number {
    is_in(result.ranges, number) == (is_in(@ranges, number) and not numbers.has(number))
  }

  sorted = numbers.sorted()
  var left = List<Range>()
  for at, range in @ranges {
    invariant every number: Number {
      is_in(left, number) == (is_in(@ranges[..at], number) and not sorted.has(number))
    }

    pieces = range.cut_around(sorted)
    for done, piece in pieces {
      invariant every number: Number {
        is_in(left, number)
          == (not sorted.has(number)
            and (is_in(@ranges[..at], number)
              or range.first <= number <= end_of(pieces[..done], range.first)))
      }

      if not piece.is_chosen { left.push(piece.range) }
    }
  }

  NumberSet.of(left)
}

// As a card list has it, such as `2,4-15`.
pub fn NumberSet.text(self) -> Text {
  claim is_list_text(result)
  claim every number: Int { list_names(result, number) == is_in(@ranges, number) }

  var text = ""
  for at, range in @ranges {
    invariant is_list_text(text), if at == 0 { text.is_empty() }
    invariant every number: Int { list_names(text, number) == is_in(@ranges[..at], number) }

    if at > 0 { text.push(',') }
    text.add(range.text())
  }

  text
}

pub spec fn covers(range: Range, number: Int) -> Bool { range.first <= number <= range.last }

pub spec fn is_in(ranges: [Range], number: Int) -> Bool {
  any range in ranges { covers(range, number) }
}

spec fn are_apart(ranges: [Range]) -> Bool {
  every later in 0..ranges.size {
    every earlier in 0..later { ranges[earlier].last + 1 < ranges[later].first }
  }
}

pub spec fn is_list_text(text: [u8]) -> Bool {
  every byte in text { byte is '0'..='9' | ',' | '-' }
}

// Whether the pieces follow each other with no gap, from `first` to `last`.
pub spec fn are_pieces_of(pieces: [Piece], first: Int, last: Int) -> Bool {
  (every at, piece in pieces { piece.range.first == end_of(pieces[..at], first) + 1 })
    and end_of(pieces, first) == last
    and every piece in pieces { first <= piece.range.first and piece.range.last <= last }
}

pub spec fn end_of(pieces: [Piece], first: Int) -> Int {
  if pieces.last() is some(piece) { piece.range.last } else { first - 1 }
}

pub spec fn is_cut_around(piece: Piece, chosen: [Number]) -> Bool {
  if piece.is_chosen {
    piece.range.first == piece.range.last and chosen.has(piece.range.first)
  } else {
    every number in chosen { not covers(piece.range, number) }
  }
}

proof fn range_reads_back(range: Range) {
  spec first = decimal(range.first)
  spec last = decimal(range.last)
  claim first.cut('-').0 == first, first.cut('-').1 is none
  claim (first + "-" + last).cut('-').0 == first, (first + "-" + last).cut('-').1 == last
  claim first.parse_digits(10) == range.first, last.parse_digits(10) == range.last
}
