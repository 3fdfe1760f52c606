#!/bin/sh
# Proves a program that imports the package and relies on the claims in addresses.stet. It leaves out
# the rule for pasted numbers, which an importer can't reach. Run it from the package's folder after
# changing a proof. It takes a few minutes.
#
# Such a program repeats the proofs that it needs, and has no copy of proofs/found/. So a proof that
# only just passes in the gate may fail there, and then the program can't be released.
set -eu

package=$PWD
folder=$(mktemp -d)
trap 'rm -rf "$folder"' EXIT
cd "$folder"
stet new . tool empty > /dev/null
stet add "$package" gov/addresses > /dev/null

cat > src/rules.stet <<'END'
import gov/addresses { Address, Builder, Number, Register }

pub fn register_of_one(address: Address) -> Register {
  claim every other: Address { result.has(other) == (other == address) }

  var builder = Builder.new()
  builder.add(address)
  builder.finish()
}

pub fn renumber(register: Register, serial: Size) -> Size? {
  require serial < register.size()
  claim result == serial

  proof addresses.serials_have_no_gaps(register, serial)
  register.serial_of(try register.address_at(serial))
}

pub fn come_back(register: Register, address: Address) -> Address? {
  claim result is none or result == address

  proof addresses.addresses_come_back(register, address)
  register.address_at(try register.serial_of(address))
}

pub fn is_listed(register: Register, building: Address, apartment: Number) -> Bool {
  claim result == register.has(Address { ..building, apartment })

  register.apartments(building.town, building.street, building.house) is some(found)
    and found.has(apartment)
}

pub fn prompt_for(register: Register, building: Address, apartment: Number) -> Text? {
  claim if register.has(Address { ..building, apartment }) { result is not none }

  register.apartments_in_short(building.town, building.street, building.house)
}

pub fn best_offer(register: Register, typed: Address) -> Number? {
  claim if register.has(typed) { result == typed.house }
  claim if result is some(house) {
    house.digits % 2 == typed.house.digits % 2
      and register.lists_house(typed.town, typed.street, house)
  }

  (try register.closest(typed.town, typed.street, typed.house)).first()
}

pub fn best_town(register: Register, typed: Str) -> Text? {
  claim if register.lists_town(typed) { result is some(town) and town == typed }
  claim if result is some(town) { register.lists_town(town) }

  (try register.suggest_towns(typed).first()).name
}

pub fn best_street(register: Register, typed: Address) -> Text? {
  claim if register.has(typed) { result is some(street) and street == typed.street }
  claim if result is some(street) { register.lists_street(typed.town, street) }

  (try (try register.suggest_streets(typed.town, typed.street, typed.house)).first()).name
}

pub fn serial_in_copy(register: Register, address: Address) -> Size? {
  claim if register.serial_of(address) returns serial { fails or result == serial }

  proof addresses.copies_agree(register, address)
  Register.from_bytes(register.to_bytes()).serial_of(address)
}

pub fn look_up(register: Register, address: Address) -> Address? {
  claim never panics
  claim terminates

  register.address_at(try register.serial_of(address))
}
END

stet prove --thorough src/rules.stet
