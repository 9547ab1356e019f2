// Sets of card or timeslot numbers. They're kept as ranges, so a wide one costs no more.
import ./connections { Number }

// It includes both ends.
pub data Range { first: Number, last: Number } where first <= last

pub Range is Shown {
  fn text(self) -> Text {
    if @first == @last { "{@first}" } else { "{@first}-{@last}" }
  }
}

// The ranges ascend and never touch. So a set has just one spelling, and `==` says whether two sets
// have the same numbers.
pub type NumberSet { pub readonly ranges: List<Range> }

// The ranges may overlap, and come in any order.
pub fn NumberSet.of(ranges: [Range]) -> NumberSet {
  var merged = List<Range>()
  for range in ranges.sorted_by(range => range.first) {
    if merged.last() is some(previous) and range.first - 1 <= previous.last {
      merged[merged.size - 1] = Range { ..previous, last: max(previous.last, range.last) }
    } else {
      merged.push(range)
    }
  }

  NumberSet { ranges: merged }
}

pub fn NumberSet.has(self, number: Number) -> Bool {
  at = @ranges.partition_point(range => range.last < number)
  @ranges.get(at) is some(range) and range.first <= number
}

pub spec fn covers(range: Range, number: Int) -> Bool { range.first <= number <= range.last }

pub spec fn is_in(ranges: [Range], number: Int) -> Bool {
  any range in ranges { covers(range, number) }
}
