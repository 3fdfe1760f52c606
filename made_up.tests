import ./addresses { Builder, Register }

fn nation(address_count: Size, seed: Int) -> Register {
  var builder = Builder.new()
  each_street(address_count, seed, street => {
    for home in street.homes { builder.add(street.address(home)) }
  })

  builder.finish()
}

test "a nation has exactly as many different addresses as were asked for" {
  count = each(0, 1, 20_000)
  expect nation(count, seed: 1).size() == count
}

test "the seed decides the nation" {
  expect nation(500, seed: 1).to_bytes() == nation(500, seed: 1).to_bytes()
  expect nation(500, seed: 1).to_bytes() != nation(500, seed: 2).to_bytes()
}
