// Registers of every shape, from a seed: short and long names, low and high numbers, short and long
// streets, and regular and irregular buildings.

import addresses { Address, Number, Register }
import crc
import random { Rng }
import ../made_up { Home, Street }
import ./helpers { register_of }
import ./models/list_model
import ./models/short_list_model { expect_agreement }

fn any_streets(edit rng: Rng) -> List<Street> {
  towns = [any_name(edit rng), any_name(edit rng)]
  List.filled_by(rng.between(1, 4), _ => {
    Street { town: towns[rng.below(2)], name: any_name(edit rng), homes: any_homes(edit rng) }
  })
}

// Names of one length differ in just one place, which may be anywhere.
fn any_name(edit rng: Rng) -> Text {
  size = if rng.below(12) == 0 { rng.between(120, 270) } else { rng.below(30) }
  at = rng.between(0, size)
  "a".repeat(at) + ["", "b", "é"][rng.below(3)] + "a".repeat(size - at)
}

fn any_homes(edit rng: Rng) -> List<Home> {
  var homes = List<Home>(), usual = any_plot(edit rng)
  spacing = [1, 2, 2, 2, 7, 500][rng.below(6)]
  first = [0, 0, 1, 1, 2000, 16_340, 4_294_900_000][rng.below(7)]
  for step in 0..rng.between(1, [3, 20, 130][rng.below(3)]) {
    if rng.below(20) == 0 { usual = any_plot(edit rng) }
    if step > 0 and rng.below(5) == 0 { continue }
    for home in if rng.below(4) == 0 { any_plot(edit rng) } else { copy usual } {
      digits = u32(first + step * spacing)
      homes.push(Home { ..home, house: Number { ..home.house, digits } })
    }
  }

  homes
}

fn any_plot(edit rng: Rng) -> List<Home> {
  var homes = List<Home>()
  letters = ["", "", "", ",A", ",A,B", "A", "B,Z", ",Z"][rng.below(8)]
  for letter in letters.split(',') {
    house = helpers.number("0{letter}")
    kind = rng.below(8)
    if kind != 0 { homes.push(Home { house }) }
    if kind <= Int(rng.below(3) == 0) {
      for apartment in any_apartments(edit rng) { homes.push(Home { house, apartment }) }
    }
  }

  homes
}

fn any_apartments(edit rng: Rng) -> List<Number> {
  var apartments = List<Number>()
  first = [0, 1, 101, 4_294_960_000][rng.below(4)]
  (doors, step, stride) = (rng.between(1, 3), rng.between(0, 2), [10, 100][rng.below(2)])
  for floor in 0..rng.between(1, 3) {
    for door in 0..doors {
      if not apartments.is_empty() and rng.below(12) == 0 { continue }
      letter = if step == 0 { "ABD"[door..door + 1] } else { "" }
      apartments.push(helpers.number("{first + floor * stride + door * step}{letter}"))
    }
  }

  apartments
}

fn addresses_of(streets: [Street]) -> List<Address> {
  streets.flat_map(street => street.homes.map(home => street.address(home)))
}

fn nearby(number: Number, edit rng: Rng) -> Number {
  digits = u32.wrap(Int(number.digits) + [-100, -10, -2, -1, 0, 0, 1, 2, 10, 100][rng.below(10)])
  letter = helpers.number(["0", "0", "0", "0A", "0C", "0Z"][rng.below(6)]).letter
  Number { digits, letter }
}

fn expect_same_answers(register: Register, list: [Address], asked: Address, count: Size) {
  expect register.serial_of(asked) == list.find(asked)

  on_street = list.filter(address => address.town == asked.town and address.street == asked.street)
  inside = on_street.filter(address => address.house == asked.house)
  apartments = if inside.is_empty() { none } else { some(inside.filter_map(a => a.apartment)) }
  expect register.apartments(asked.town, asked.street, asked.house) == apartments
  expect_agreement(register.apartments_in_short(asked.town, asked.street, asked.house), apartments)

  offered = list_model.offers(on_street, asked.house).map(all => all.first_items(count).list())
  expect register.closest(asked.town, asked.street, asked.house, count) == offered
}

test "registers of every shape agree with the slow model" (seed: Int) {
  var rng = random.new(seed)
  streets = any_streets(edit rng)
  added = addresses_of(streets)
  saved = register_of(added).to_bytes()
  register = Register.from_bytes(saved)
  expect register.to_bytes() == saved

  list = list_model.in_serial_order(added)
  expect register.size() == list.size
  for serial, address in list {
    expect register.serial_of(address) == serial and register.address_at(serial) == address
  }

  for _ in 0..40 {
    real = list[rng.below(list.size)]
    other_name = any_name(edit rng)
    asked = match rng.below(8) {
      0 => real
      1 => Address { ..real, town: other_name }
      2 => Address { ..real, street: other_name }
      3 => Address { ..real, apartment: none }
      4 | 5 => Address { ..real, apartment: nearby(real.apartment else real.house, edit rng) }
      else => Address { ..real, house: nearby(real.house, edit rng) }
    }

    expect_same_answers(register, list, asked, count: [0, 1, 3, 3, 8, 500][rng.below(6)])
  }
}

// The checksums in these two tests came from the first version, before any tuning.
test "registers of every shape are saved as the first version saved them" {
  var checksum: u32 = 0, rng = random.new(1)
  for _ in 0..100 {
    streets = any_streets(edit rng)
    checksum = crc.crc32c(checksum, register_of(addresses_of(streets)).to_bytes())
  }

  expect checksum == 1_704_024_530
}

test "a made-up nation is saved as the first version saved it, in any order" {
  var streets = List<Street>(), rng = random.new(1)
  made_up.each_street(40_000, 3, street => streets.push(street))
  var list = addresses_of(streets)
  if each(false, true) { rng.shuffle(edit list) }
  expect crc.crc32c(0, register_of(list).to_bytes()) == 2_789_881_329
}
