test "the ranges cover every number once, in order" {
  count = each(0, 1, 2 * min_range_size - 1, 2 * min_range_size, 1_000_003)
  var next = 0
  for (start, end) in map_ranges(count, (start, end) => (start, end)) {
    expect start == next and start <= end
    next = end
  }

  expect next == count
}
