// Addresses and registers for the tests in this folder.

import addresses { Address, Builder, Number, Register }

pub fn register_of(list: [Address]) -> Register {
  var builder = Builder.new()
  for address in list { builder.add(address) }
  builder.finish()
}

// A test that calls this runs twice: with the register as it was packed, and after saving and
// loading it.
pub fn packed_or_loaded(list: [Address]) -> Register {
  register = register_of(list)
  if each(false, true) { Register.from_bytes(register.to_bytes()) } else { register }
}

// Reads an address such as "12B" or "12B/3".
pub fn on_street(town: Str, street: Str, text: Str) -> Address {
  from town, street

  (house, apartment) = text.cut('/')
  Address { town, street, house: number(house), apartment: apartment.map(number) }
}

pub fn high_street(text: Str) -> Address { on_street("Ash", "High Street", text) }

pub fn number(text: Str) -> Number { Number.parse(text) else panic("not a number") }

// A small world, in which drawn terraces often overlap and leave gaps in each other.
pub const places: List<(Text, Text)> = [("Ash", "Low Road"), ("Ash", "Mews"), ("Bray", "Low Road")]
pub const last_house = 40

pub type Place = Int where 0 <= it < 3
pub type First = Int where 0 <= it <= 20
pub type Length = Int where 1 <= it <= 11
pub type Kind = house | annex | only_lettered | apartments | lettered_apartments
pub data Terrace { place: Place, first: First, length: Length, kind: Kind }

// The endings of the addresses that each number in a terrace has.
table endings(kind: Kind) -> Str {
  :house               => ""
  :annex               => ",A"
  :only_lettered       => "A,C"
  :apartments          => "/1,/3,/5"
  :lettered_apartments => "/0,A/1,A/1A,A/2,C/1"
}

pub fn addresses_of(terraces: [Terrace]) -> List<Address> {
  var list = List<Address>()
  for terrace in terraces {
    (town, street) = places[terrace.place]
    for step in 0..terrace.length {
      for ending in endings(terrace.kind).split(',') {
        list.push(on_street(town, street, "{terrace.first + 2 * step}{ending}"))
      }
    }
  }

  list
}

// Every address that the small world can have, and some near them that it can't.
pub fn every_address() -> List<Address> {
  var list = List<Address>()
  for (town, street) in places {
    for house in 0..=last_house + 2 {
      for ending in ",A,B,C,/0,/1,/2,/3,/5,/7,A/1,A/1A,A/1B,A/2,C/1".split(',') {
        list.push(on_street(town, street, "{house}{ending}"))
      }
    }
  }

  list
}
