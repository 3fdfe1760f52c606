// Packs a nation of 30 million addresses, saves and loads it, and checks every one of them, and the
// numbers beside each that aren't real.

import addresses { Number, Register }
import bytes
import ../fixtures/nations
import ../made_up { Home, Street }

const address_count = 30_000_000
const seed = 7
const max_bits_per_address = 5
const max_loaded_bits_per_address = 8

fn main() {
  saved = nations.register_of(address_count, seed).to_bytes()
  if 8 * saved.size > max_bits_per_address * address_count { panic("it took {saved.size} bytes") }
  register = Register.from_bytes(saved)
  if register.size() != address_count { panic("it has {register.size()} addresses") }
  loaded_size = bytes.memory_size(register) else panic("a register's memory can be measured")
  if 8 * loaded_size >= max_loaded_bits_per_address * address_count {
    panic("it took {loaded_size} bytes once loaded")
  }

  // Each address comes back from its serial number, so no two share one, and that leaves no gaps.
  made_up.each_street(address_count, seed, street => check_street(street, register))
  Console.print("{address_count} addresses in {saved.size} bytes")
}

fn check_street(street: Street, register: Register) {
  real = Set.of(street.homes)
  for home in street.homes {
    address = street.address(home)
    serial = register.serial_of(address) else panic("{address} was refused")
    if register.address_at(serial) != address { panic("{address} didn't come back") }

    neighbor = match serial % 4 {
      0 => Home { ..home, house: Number { ..home.house, digits: home.house.digits + 2 } }
      1 => Home { ..home, house: Number { ..home.house, letter: 'B' } }
      2 => Home { ..home, apartment: none }
      else => Home { ..home, apartment: Number { digits: (home.apartment?.digits else 0) + 1 } }
    }

    if register.has(street.address(neighbor)) != real.has(neighbor) {
      panic("the answer for {street.address(neighbor)} is wrong")
    }
  }
}
