// A form that checks an address on one small street.
//
//   demo HOUSE [APARTMENT]

import addresses { Address, Builder, Number, Register }

const town = "Ashby"
const street = "Mill Lane"

// The odd side runs from 1 to 29, with no 13. Number 7 has a 7A, and 2, 4 and 6 are apartments.
fn publish() -> List<u8> {
  var builder = Builder.new()
  for digits in u32(1)..=29 by 2 {
    if digits != 13 {
      builder.add(Address { town, street, house: Number { digits } })
    }
  }

  builder.add(Address { town, street, house: Number { digits: 7, letter: 'A' } })
  for house in [u32(2), 4, 6] {
    for door in [u32(101), 102, 201, 202] {
      apartment = Number { digits: door }
      builder.add(Address { town, street, house: Number { digits: house }, apartment })
    }
  }

  builder.finish().to_bytes()
}

fn answer(register: Register, address: Address) -> Text {
  if register.serial_of(address) is some(serial) { return "{address} has serial number {serial}." }

  if register.apartments_in_short(address.town, address.street, address.house) is some(short) {
    if short.is_empty() { return "{address.house} {address.street} has no apartments." }
    return "{address.house} {address.street} has apartments {short}."
  }

  offered = register.closest(address.town, address.street, address.house)
    else return "There's no {address.street} in {address.town}."

  if offered.is_empty() { return "There's no {address}, nor any house on that side." }
  "There's no {address}. The closest are {listed(offered)}."
}

fn listed(numbers: [Number]) -> Text { numbers.map(number => "{number}").join(", ") }

fn main() -> u8 {
  typed = Env.args().filter_map(argument => Number.parse(argument))
  if typed.size != Env.args().size or not (1 <= typed.size <= 2) {
    Log.line("usage: demo HOUSE [APARTMENT], such as 7A, or 4 201")
    return 2
  }

  register = Register.from_bytes(publish())
  Console.print(answer(register, Address {
    town,
    street,
    house: typed[0],
    apartment: typed.get(1),
  }))

  0
}
