import ./fixtures/nations { register_of }

test "a nation has exactly as many different addresses as were asked for" {
  count = each(0, 1, 20_000)
  expect register_of(count, seed: 1).size() == count
}

test "the seed decides the nation" {
  expect register_of(500, seed: 1).to_bytes() == register_of(500, seed: 1).to_bytes()
  expect register_of(500, seed: 1).to_bytes() != register_of(500, seed: 2).to_bytes()
}
