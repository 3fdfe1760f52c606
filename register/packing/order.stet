// What the claims say about sorted lists and running totals.

pub spec fn is_sorted_within(values: [Int], start: Int, end: Int) -> Bool {
  0 <= start and end <= values.size and every j in start..end {
    every i in start..j { values[i] <= values[j] }
  }
}

pub spec fn is_sorted(values: [Int]) -> Bool { is_sorted_within(values, 0, values.size) }

// Sorted, with no repeats.
pub spec fn is_rising(values: [Int]) -> Bool {
  every j in 0..values.size {
    every i in 0..j { values[i] < values[j] }
  }
}

// In a sorted list, how many values are at most `limit`.
pub spec fn count_up_to(values: [Int], limit: Int) -> Int {
  opaque

  claim 0 <= result <= values.size
  claim every i in 0..result { values[i] <= limit }
  claim result == values.size or limit < values[result]

  values.find_where(value => value > limit) else values.size
}

// Whether these are running totals for `count` items: for each and then for the end, the sum of the
// sizes before it.
pub spec fn are_totals(totals: [Int], count: Int) -> Bool {
  count >= 0 and totals.size == count + 1 and totals[0] == 0 and is_sorted(totals)
}

// In running totals, the item whose range has `value`.
pub spec fn owner(totals: [Int], value: Int) -> Int { count_up_to(totals, value) - 1 }

// Whether these are the running totals of the sizes.
pub spec fn add_up(totals: [Int], sizes: [Int]) -> Bool {
  totals.size == sizes.size + 1
    and totals[0] == 0
    and every i in 0..sizes.size { totals[i + 1] == totals[i] + sizes[i] }
}

// Whether `found` is where the value is in the list, or is none and the list doesn't have it.
pub spec fn is_index_of(found: Int?, values: [Int], value: Int) -> Bool {
  if found is some(index) {
    0 <= index < values.size and values[index] == value
  } else {
    every index in 0..values.size { values[index] != value }
  }
}

pub proof fn rises_step_by_step(values: [Int]) {
  require every i in 1..values.size { values[i - 1] < values[i] }
  claim is_rising(values)
}

pub proof fn sorted_step_by_step(values: [Int]) {
  require every i in 0..values.size - 1 { values[i] <= values[i + 1] }
  claim is_sorted(values)
}

// Whether a list has each of its own indexes.
pub spec fn is_shuffle(indexes: [Int]) -> Bool {
  every index in 0..indexes.size {
    0 <= indexes[index] < indexes.size and any found in indexes { found == index }
  }
}

// Returns where each index is in a shuffle of them.
internal fn ranks_of(indexes: [Int]) -> List<Size> {
  proved require is_shuffle(indexes)
  claim result.size == indexes.size and every index, rank in result { indexes.get(rank) == index }

  var ranks: List<Size> = List.filled(indexes.size, 0)
  for rank, index in indexes { ranks[index] = rank }

  ranks
}
