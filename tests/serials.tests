import addresses { Address, Number, Register }
import ./helpers { Terrace, high_street, on_street, packed_or_loaded, register_of }
import ./models/list_model

test "a number in the middle of a run is accepted only if it was registered" {
  odd = List.filled_by(50, n => "{2 * n + 1}").filter(house => house != "13" and house != "41")
  register = register_of((odd + ["21A", "41/1", "41/2"]).map(text => high_street(text)))
  for text in ["1", "11", "15", "21", "21A", "41/2", "99"] {
    expect register.has(high_street(text))
  }

  for text in ["0", "12", "13", "13A", "19A", "21B", "21/1", "41", "41/3", "41A/1", "101"] {
    expect not register.has(high_street(text))
  }

  expect not register.has(Address { ..high_street("1"), town: "Bray" })
  expect not register.has(Address { ..high_street("1"), street: "High St" })
}

test "serial numbers go up the even side and then the odd" {
  register = register_of("3 2A 1/10 10 1/9 2 1 2".words().map(high_street))
  listed = List.filled_by(register.size(), serial => register.address_at(serial))
  expect listed == "2 2A 10 1 1/9 1/10 3".words().map(text => some(high_street(text)))
  expect register.address_at(each(-1, 7, Int.min_value(), Int.max_value())) is none
}

test "serial numbers go by the bytes of the towns' and the streets' names" {
  list = [
    on_street("", "", "1"),
    on_street("Zell", "10th Street", "1"),
    on_street("Zell", "2nd Street", "1"),
    on_street("ashby", "Mews", "1"),
    on_street("Åby", "Mews", "1"),
  ]

  register = packed_or_loaded(list.reversed())
  for serial, address in list {
    expect register.serial_of(address) == serial and register.address_at(serial) == address
  }
}

test "a serial number belongs to one edition of the register" {
  expect packed_or_loaded(["2", "4"].map(high_street)).address_at(1) == high_street("4")
  expect packed_or_loaded(["0", "2", "4"].map(high_street)).address_at(1) == high_street("2")
}

test "an empty register has nothing" {
  register = register_of([])
  expect register.size() == 0 and register.address_at(0) is none
  expect not register.has(high_street("1"))
}

test "an address prints as it would on an envelope" {
  expect "{high_street("12B")}" == "12B High Street, Ash"
  expect "{high_street("12/3A")}" == "Apartment 3A, 12 High Street, Ash"
}

// Nothing proves that a saved copy loads, so this asks one too.
fn expect_agrees(added: [Address], others: [Address]) {
  packed = register_of(added)
  list = list_model.in_serial_order(added)
  for register in [Register.from_bytes(packed.to_bytes()), packed] {
    expect register.size() == list.size
    for serial, address in list {
      expect register.serial_of(address) == serial
      expect register.address_at(serial) == address
    }

    for address in others { expect register.serial_of(address) == list.find(address) }
  }
}

test "terraces agree with the slow model" (terraces: List<Terrace>) {
  expect_agrees(helpers.addresses_of(terraces), helpers.every_address())
}

test "any names and numbers agree with the slow model" (
  drawn: List<(Text, Text, Number, Number?)>,
) {
  list = drawn.map(row => Address { town: row.0, street: row.1, house: row.2, apartment: row.3 })
  expect_agrees(list[..list.size / 2], list)
}

test "the lowest and highest numbers agree with the slow model" {
  houses = ["0", "1Z", "4294967294", "4294967295Z"]
  texts = houses.flat_map(house => ["", "/0", "/4294967295Z"].map(end => "{house}{end}"))
  list = texts.map(text => high_street(text))
  expect_agrees(list, ["2", "4294967293Z", "4294967295", "0/4294967295Y"].map(high_street))
}
