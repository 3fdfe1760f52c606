fn expect_finds_just(hashes: [u64], count: Size) {
  var index = Index.new(count, largest: count)
  for value in 0..count { index.insert(hashes[value], value) }
  for wanted, hash in hashes {
    expected = if wanted < count { some(wanted) } else { none }
    expect index.find(hash, value => value == wanted) == expected
  }
}

test "an index finds what was put in it, and nothing else" (hashes: List<u64>) {
  expect_finds_just(hashes, hashes.size / 2)
}

test "values with one hash are told apart, even past the end of the table" {
  hash = each(0, 1 << 63, u64.max_value())
  count = each(0, 1, 15, 16, 17, 32, 100)
  expect_finds_just(List.filled(count + 1, hash), count)
}
