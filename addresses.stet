// A nation's addresses, packed into a few bits apiece.
//
// Add each address to a Builder, which makes a Register. That checks an address, and turns it into
// a serial number and back, without unpacking anything.

pub module

part register/proofs/addresses

import ./register/numbers
import ./register/offers
import ./register/packing/adding/intake { Intake }
import ./register/packing/adding/log { Entry }
import ./register/packing/directory
import ./register/packing/layouts
import ./register/packing/looking_up/listing
import ./register/packing/looking_up/lookups
import ./register/packing/plots { Unit }
import ./register/packing/saving/file
import ./register/packing/street_names { StreetName }
import ./register/packing/streets { Streets }
import ./register/short_lists
import ./register/suggesting/groups
import ./register/suggesting/suggestion_rules { Query }
import ./register/suggesting/suggestions

// The number on a house's or an apartment's door, such as 12 or 12B.
pub type Number = numbers.Number
pub type Letter = numbers.Letter

// Why bytes couldn't be loaded: `:not_a_register`, `:bad_checksum` or `:inconsistent`.
pub type LoadError = file.LoadError

// A `name`, spelled as it was registered, and the `group` that says how well it fits what was
// typed.
pub type Suggestion = suggestions.Suggestion

// From best to worst, `:exact`, `:same_plain_form`, `:start`, `:slip`, `:shortened` or
// `:start_with_slip`. Its `number` goes from 1 to 6.
pub type Group = groups.Group

// Names are compared exactly. A building and each of its apartments are separate addresses, so
// registering one doesn't register another.
pub data Address { town: Str, street: Str, house: Number, apartment: Number? = none }

pub Address is Shown {
  fn text(self) -> Text {
    building = "{@house} {@street}, {@town}"
    if @apartment is some(apartment) { "Apartment {apartment}, {building}" } else { building }
  }
}

// Holds addresses until they're packed.
pub type Builder { intake: Intake }

// Whether the address has been added, as the claims of `new` and `add` show.
pub spec fn Builder.holds(self, address: Address) -> Bool {
  @intake.has(address.street_name(), Entry {
    number: address.house.digits,
    unit: address.unit().code(),
  })
}

pub fn Builder.new() -> Builder {
  claim every address: Address { not result.holds(address) }

  Builder { intake: Intake.new() }
}

// Addresses can come in any order, and one that's added again is only stored once. It takes far
// less time and memory if each street's addresses come together.
pub fn Builder.add(edit self, address: Address) {
  claim every other: Address {
    @holds(other) == ((old self).holds(other) or other == address)
  }

  @intake.add(address.town, address.street, address.house.digits, address.unit().code())
}

pub fn Builder.finish(take self) -> Register {
  // The register accepts each address that was added, and no other.
  claim every address: Address { result.has(address) == @holds(address) }

  Register { streets: (take @intake).finish() }
}

// A set of addresses that doesn't change.
//
// Serial numbers run from 0 in order of town and then street, by the bytes of their names. Within a
// street, the even side comes before the odd, each in order of house and then apartment.
pub type Register { streets: Streets }

// Whether the address would be there if every run were expanded.
pub spec fn Register.lists(self, address: Address) -> Bool {
  any unit in listing.units_at(@streets, address.street_name(), address.house.digits) {
    unit == address.unit().code()
  }
}

// Whether it would be there with just `serial` others before it.
pub spec fn Register.lists_at(self, serial: Int, address: Address) -> Bool {
  listing.has_at(
    @streets,
    serial,
    address.street_name(),
    address.house.digits,
    address.unit().code(),
  )
}

// Whether the house would be there, or any apartment in it.
pub spec fn Register.lists_house(self, town: Str, street: Str, house: Number) -> Bool {
  opaque

  any apartment: Number? { @lists(Address { town, street, house, apartment }) }
}

// Whether the street would have any house.
pub spec fn Register.lists_street(self, town: Str, street: Str) -> Bool {
  opaque

  any house: Number { @lists_house(town, street, house) }
}

pub spec fn Register.lists_town(self, town: Str) -> Bool {
  opaque

  any street: Str { @lists_street(town, street) }
}

// Loads what `to_bytes` wrote, and checks all of it first.
pub fn Register.from_bytes(saved: [u8]) -> Register fails LoadError {
  Register { streets: file.read(saved) }
}

// The same set of addresses always gives the same bytes.
pub fn Register.to_bytes(self) -> List<u8> { file.write(@streets) }

// How many addresses there are.
pub fn Register.size(self) -> Size {
  claim never panics

  @streets.address_count()
}

pub fn Register.has(self, address: Address) -> Bool {
  claim never panics
  claim terminates
  claim result == @lists(address)

  @serial_of(address) is not none
}

// Returns none if the address isn't in the register.
pub fn Register.serial_of(self, address: Address) -> Size? {
  claim never panics
  claim terminates
  claim if result is some(serial) { @lists_at(serial, address) } else { not @lists(address) }

  lookups.serial_of(@streets, address.street_name(), address.house.digits, address.unit())
}

// Returns none unless `serial` is in 0..size().
pub fn Register.address_at(self, serial: Int) -> Address? {
  claim never panics
  claim terminates
  claim (result is not none) == (0 <= serial < @size())
  claim if result is some(address) { @lists_at(serial, address) }

  if not (0 <= serial < @size()) { return none }

  (name, digits, unit) = lookups.place_of(@streets, serial)
  house = Number { digits, letter: numbers.letter_of(unit.letter) }
  Address {
    town: name.town,
    street: name.street,
    house,
    apartment: layouts.apartment_of(unit.door),
  }
}

// Lists a building's apartments in order. The list is empty for a house that has none, and the
// result is none if there's no such building.
pub fn Register.apartments(self, town: Str, street: Str, house: Number) -> List<Number>? {
  // It has each of the building's apartments, and no other.
  claim every apartment: Number {
    (result is some(found) and found.has(apartment))
      == @lists(Address { town, street, house, apartment })
  }

  claim if result is some(found) { numbers.are_rising(found) }

  lookups.apartments(@streets, StreetName { town, street }, house)
}

// Writes the same list as ranges, such as "1A-1C, 101-104, 1201". A floor with a gap takes several,
// as in "101-102, 104". The text is empty for a house that has no apartments, and the result is
// none if there's no such building.
pub fn Register.apartments_in_short(self, town: Str, street: Str, house: Number) -> Text? {
  // There's one just if there's a full list. It has the same apartments in the same order, and is
  // no longer.
  claim if @apartments(town, street, house) is some(full) {
    result is some(text)
      and short_lists.reads_as(text, full)
      and text.size <= short_lists.in_full(full).size
  } else {
    result is none
  }

  short_lists.text_of(try @apartments(town, street, house))
}

// Offers up to `count` real houses on the same side of the street as `house`. Those with the
// nearest digits come first, and of those the ones with the nearest letter. In a tie the lower
// digits come first, and then the earlier letter. Returns none if there's no such street.
pub fn Register.closest(
  self,
  town: Str,
  street: Str,
  house: Number,
  count: Size = 3,
) -> List<Number>? {
  // The houses are real, are on the same side, and are in order with no repeats.
  claim if result is some(offered) {
    offered.size <= count and offers.are_in_order(offered, house) and every one in offered {
      one.digits % 2 == house.digits % 2 and @lists_house(town, street, one)
    }
  }

  // A real house on that side is only left out if `count` others come before it.
  claim every other: Number {
    if other.digits % 2 == house.digits % 2 and @lists_house(town, street, other) {
      result is some(offered)
        and (offered.has(other)
          or (offered.size == count
            and every one in offered { offers.comes_before(one, other, house) }))
    }
  }

  // If the house that was typed is real, it's the first.
  claim if count > 0 and @lists_house(town, street, house) {
    result is some(offered) and offered.first() == house
  }

  // Nothing comes before the typed house in the order.
  prove every other: Number { not offers.comes_before(other, house, house) }

  lookups.closest(@streets, StreetName { town, street }, house, count)
}

// Suggests up to `count` towns for what was typed, whatever its case, accents and punctuation. They
// come by group, and then those with more addresses come first. README.md has the whole order.
pub fn Register.suggest_towns(self, typed: Str, count: Size = 5) -> List<Suggestion> {
  from self

  spec query = Query { streets: @streets, town: none, house: none, typed }

  // The towns are real, and each is there once, in its right group and in order.
  claim every one in result { @lists_town(one.name) }
  claim result.size <= count and query.are_in_order(result)

  // A real town that fits is only left out if `count` others come before it.
  claim every town: Str {
    not (@lists_town(town) and query.passes_over(town, result, count))
  }

  // A town that's typed as it was registered is the first.
  claim if count > 0 and @lists_town(typed) {
    result.first() is some(first) and first.name == typed
  } by {
    suggestion_rules.exact_name_is_first(query, result, count)
  }

  prove every town: Str { @lists_town(town) == query.has(town) } by { town_is_listed(self, town) }
  suggestions.towns(@streets, typed, count)
}

// Suggests up to `count` of a town's streets in the same way. Within a group, those that have the
// house come first. Returns none unless the town is spelled as it was registered.
pub fn Register.suggest_streets(
  self,
  town: Str,
  typed: Str,
  house: Number? = none,
  count: Size = 5,
) -> List<Suggestion>? {
  from self

  spec query = Query { streets: @streets, town, house, typed }

  claim (result is not none) == @lists_town(town)

  // The streets are really in the town, and each is there once, in its right group and in order.
  claim if result is some(found) {
    found.size <= count
      and query.are_in_order(found)
      and every one in found { @lists_street(town, one.name) }
  }

  // A real street that fits is only left out if `count` others come before it.
  claim every street: Str {
    if @lists_street(town, street) {
      result is some(found) and not query.passes_over(street, found, count)
    }
  }

  // A street that's typed as it was registered is the first, even if only others have the house.
  claim if count > 0 and @lists_street(town, typed) {
    result is some(found) and found.first() is some(first) and first.name == typed
  } by {
    if result is some(found) { suggestion_rules.exact_name_is_first(query, found, count) }
  }

  proof town_is_listed(self, town)
  prove every street: Str { @lists_street(town, street) == query.has(street) } by {
    street_is_listed(self, StreetName { town, street })
  }

  suggestions.streets_in(@streets, town, typed, house, count)
}

inline fn Address.street_name(self) -> StreetName { StreetName { town: @town, street: @street } }

inline fn Address.unit(self) -> Unit {
  Unit { letter: numbers.code_of_letter(@house.letter), door: layouts.door_of(@apartment) }
}

// An address that's turned into its serial number and back is the same address.
pub proof fn addresses_come_back(register: Register, address: Address) {
  claim if register.serial_of(address) is some(serial) {
    serial < register.size() and register.address_at(serial) == address
  }

  if register.serial_of(address) is some(serial) {
    listing.serial_settles_place(
      register.streets,
      serial,
      address.street_name(),
      address.house.digits,
      address.unit().code(),
    )
    if register.address_at(serial) is some(other) {
      listing.serial_settles_place(
        register.streets,
        serial,
        other.street_name(),
        other.house.digits,
        other.unit().code(),
      )

      // Both are at the same place on the same plot.
      prove other.unit() == address.unit()
    }
  }
}

// Each number below the register's size is the serial number of an address.
pub proof fn serials_have_no_gaps(register: Register, serial: Size) {
  require serial < register.size()
  claim register.address_at(serial) is some(address) and register.serial_of(address) == serial

  if register.address_at(serial) is some(address) {
    listing.units_rise(register.streets, address.street_name(), address.house.digits)
  }
}

// A saved copy that loads accepts the same addresses, and gives them the same serial numbers.
pub proof fn copies_agree(register: Register, address: Address) {
  claim if Register.from_bytes(register.to_bytes()) returns loaded {
    loaded.serial_of(address) == register.serial_of(address)
  }

  (name, number) = (address.street_name(), address.house.digits)
  listing.units_rise(register.streets, name, number)
  if Register.from_bytes(register.to_bytes()) returns loaded {
    prove listing.are_same_at(loaded.streets, register.streets, name, number)
  }
}
