// What the claims say about a street, which they treat as expanded: a list with a plot for each
// position. `counts` has how many addresses each kind of plot has. None of this is compiled.

import ./plots { vacant }

pub spec fn units_on(plot: Int, counts: [Int]) -> Int {
  if vacant < plot < counts.size { max(counts[plot], 0) } else { 0 }
}

// How many of a street's addresses come before a position, counted one plot at a time.
pub spec fn count_before(row: [Int], counts: [Int], position: Int) -> Int {
  decreases position
  claim result >= 0

  if position <= 0 { return 0 }
  count_before(row, counts, position - 1) + units_on(row.get(position - 1) else vacant, counts)
}

pub spec fn count_all(row: [Int], counts: [Int]) -> Int { count_before(row, counts, row.size) }

// The position of the address that has `index` of the street's addresses before it.
pub spec fn position_with(row: [Int], counts: [Int], index: Int) -> Int {
  opaque

  require 0 <= index < count_all(row, counts)
  claim 0 <= result < row.size
  claim count_before(row, counts, result) <= index
  claim index < count_before(row, counts, result) + units_on(row[result], counts)

  last_up_to(row, counts, index, row.size)
}

spec fn last_up_to(row: [Int], counts: [Int], index: Int, end: Int) -> Int {
  require 0 <= index < count_before(row, counts, end)
  decreases end
  claim 0 <= result < end
  claim count_before(row, counts, result) <= index < count_before(row, counts, result + 1)

  if count_before(row, counts, end - 1) <= index {
    end - 1
  } else {
    last_up_to(row, counts, index, end - 1)
  }
}

pub proof fn count_grows(row: [Int], counts: [Int], first: Int, second: Int) {
  decreases max(second - first, 0)
  claim if first <= second {
    count_before(row, counts, first) <= count_before(row, counts, second)
  }

  claim if 0 <= first < min(second, row.size) {
    count_before(row, counts, first) + units_on(row[first], counts)
      <= count_before(row, counts, second)
  }

  if first < second { count_grows(row, counts, first, second - 1) }
}

// A search by running total stops where a search by position would.
pub proof fn totals_follow_positions(row: [Int], counts: [Int], index: Int, position: Int) {
  require 0 <= index < count_all(row, counts)
  claim (count_before(row, counts, position) <= index)
    == (position <= position_with(row, counts, index))
}

// The address before a position's is on the last occupied plot before it, and the address after
// that is on the first occupied plot from there on.
pub proof fn next_occupied(row: [Int], counts: [Int], start: Int, position: Int, end: Int) {
  spec index = count_before(row, counts, position)
  spec has_below = count_before(row, counts, start) < index
  spec has_above = index < count_before(row, counts, end)
  spec below = if has_below { position_with(row, counts, index - 1) } else { start - 1 }
  spec above = if has_above { position_with(row, counts, index) } else { end }

  require 0 <= start <= position <= end <= row.size

  claim count_before(row, counts, start)
    <= index
    <= count_before(row, counts, end)
    <= count_all(row, counts)
  claim if has_below { start <= below < position }
  claim if has_above { position <= above < end }
  claim every at in below + 1..above { units_on(row[at], counts) == 0 }
}

// Plots of one kind can be counted by multiplying.
pub proof fn count_stretch(row: [Int], counts: [Int], start: Int, end: Int, plot: Int) {
  require 0 <= start <= end <= row.size, every at in start..end { row[at] == plot }
  decreases end - start
  claim count_before(row, counts, end)
    == count_before(row, counts, start) + (end - start) * units_on(plot, counts)

  if start < end { count_stretch(row, counts, start, end - 1, plot) }
}

pub proof fn later_plots_dont_count(a: [Int], b: [Int], counts: [Int], end: Int) {
  require 0 <= end <= min(a.size, b.size), every at in 0..end { a[at] == b[at] }
  decreases end
  claim count_before(a, counts, end) == count_before(b, counts, end)

  if end > 0 { later_plots_dont_count(a, b, counts, end - 1) }
}
