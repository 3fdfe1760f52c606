// What the claims say about sorted lists and running totals. None of this is compiled.

pub spec fn is_sorted_within(values: [Int], start: Int, end: Int) -> Bool {
  0 <= start and end <= values.size and every j in start..end {
    every i in start..j { values[i] <= values[j] }
  }
}

pub spec fn is_sorted(values: [Int]) -> Bool { is_sorted_within(values, 0, values.size) }

// Sorted, with no repeats.
pub spec fn is_rising(values: [Int]) -> Bool {
  every j in 0..values.size {
    every i in 0..j { values[i] < values[j] }
  }
}

// In a sorted list, how many values are at most `limit`.
pub spec fn count_up_to(values: [Int], limit: Int) -> Int {
  opaque

  claim 0 <= result <= values.size
  claim every i in 0..result { values[i] <= limit }
  claim result == values.size or limit < values[result]

  values.find_where(value => value > limit) else values.size
}

// Whether these are running totals for `count` items: for each and then for the end, the sum of the
// sizes before it.
pub spec fn are_totals(totals: [Int], count: Int) -> Bool {
  count >= 0 and totals.size == count + 1 and totals[0] == 0 and is_sorted(totals)
}

// In running totals, the item whose range has `value`.
pub spec fn owner(totals: [Int], value: Int) -> Int { count_up_to(totals, value) - 1 }

// Whether these are the running totals of the sizes.
pub spec fn add_up(totals: [Int], sizes: [Int]) -> Bool {
  totals.size == sizes.size + 1
    and totals[0] == 0
    and every i in 0..sizes.size { totals[i + 1] == totals[i] + sizes[i] }
}

pub proof fn totals_are_sorted(totals: [Int], sizes: [Int]) {
  require add_up(totals, sizes), every size in sizes { size >= 0 }
  claim are_totals(totals, sizes.size)
  claim if every size in sizes { size > 0 } { is_rising(totals) }

  prove every j in 0..totals.size {
    every i in 0..j { totals[i] + sizes[i] <= totals[j] }
  }
}
