import addresses { Address, Register }
import ./helpers { on_street, register_of }

test "a street is found only in its own town, by its exact name" {
  names = [("Ash", "High Street"), ("Ash", "Mühlweg"), ("Bray", "High Street")]
  list = names.map(name => on_street(name.0, name.1, "1"))
  register = register_of(list)
  for serial, address in list {
    expect register.serial_of(address) == serial and register.address_at(serial) == address
  }

  for (town, street) in [("Bray", "Mühlweg"), ("Ash", "high street"), ("AshHigh", " Street")] {
    expect not register.has(on_street(town, street, "1"))
  }
}

test "a ü that's written as a u and an accent is another spelling" {
  register = register_of([on_street("Ash", "M\u{fc}hlweg", "1")])
  expect register.has(on_street("Ash", "M\u{fc}hlweg", "1"))

  typed = on_street("Ash", "Mu\u{308}hlweg", "1")
  expect not register.has(typed)
  expect register.closest(typed.town, typed.street, typed.house) is none
}

test "an empty register has no street, even with an empty name" {
  expect register_of([]).closest("", "", helpers.number("1")) is none
}

// With this many, some searches meet another street with their tag.
test "streets whose hashes collide are told apart" {
  count = each(1, 2, 3, 5, 8, 13, 1000)
  streets = List.filled_by(2 * count, n => "Street {n.zero_pad(4)}")
  list = streets.map(street => on_street("Ash", street, "1"))
  register = register_of(list[..count])
  for serial, address in list {
    expect register.serial_of(address) == list[..count].get(serial).map(_ => serial)
  }
}

test "every serial number leads to its street, among large and small ones" (drawn: List<u8>) {
  streets = List.filled_by(drawn.size, n => "Street {n.zero_pad(4)}")
  var list = List<Address>()
  for at, size in drawn {
    for house in 0..if size > 250 { Int(size) } else { Int(size) % 4 + 1 } {
      list.push(on_street("Ash", streets[at], "{2 * house}"))
    }
  }

  register = register_of(list)
  for serial, address in list { expect register.address_at(serial) == address }
}

test "a register with enough streets for several cores is saved and loaded whole" {
  streets = List.filled_by(9000, n => "Street {n.zero_pad(4)}")
  list = List.filled_by(streets.size, n => on_street("Ash", streets[n], "{n % 50}/{n % 7}"))
  register = Register.from_bytes(register_of(list).to_bytes())
  expect register.size() == list.size
  for serial, address in list {
    expect register.serial_of(address) == serial and register.address_at(serial) == address
  }
}
