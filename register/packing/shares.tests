test "the shares cover every number once, in order" {
  count = each(0, 1, 2 * min_share_size - 1, 2 * min_share_size, 1_000_003)
  var next = 0
  for (start, end) in map_shares(count, (start, end) => (start, end)) {
    expect start == next and start <= end
    next = end
  }

  expect next == count
}
