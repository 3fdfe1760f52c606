// A nation's addresses, packed into a few bits apiece.
//
// Add each address to a Builder, which makes a Register. That checks an address, and turns it into
// a serial number and back, without unpacking anything.

pub module

import ./packing/bits { Shortcuts }
import ./packing/directory { Index, StreetName }
import ./packing/file
import ./packing/intake { Intake }
import ./packing/layouts
import ./packing/marks { Spot }
import ./packing/numbers
import ./packing/plots { Unit }
import ./packing/shapes { Shapes }
import ./packing/tables { Tables }

// The number on a house's or an apartment's door, such as 12 or 12B.
pub type Number = numbers.Number
pub type Letter = numbers.Letter

// Why bytes couldn't be loaded: `:not_a_register`, `:bad_checksum` or `:inconsistent`.
pub type LoadError = file.LoadError

// Names are compared exactly. A building and each of its apartments are separate addresses, so
// registering one doesn't register another.
pub data Address { town: Str, street: Str, house: Number, apartment: Number? = none }

pub Address is Shown {
  fn text(self) -> Text {
    building = "{@house} {@street}, {@town}"
    if @apartment is some(apartment) { "Apartment {apartment}, {building}" } else { building }
  }
}

// Holds addresses until they're packed.
pub type Builder { intake: Intake }

pub fn Builder.new() -> Builder { Builder { intake: Intake.new() } }

// Addresses can come in any order, and one that's added again is only stored once. It takes far
// less time and memory if each street's addresses come together.
pub fn Builder.add(edit self, address: Address) {
  unit = unit_of(address.house, address.apartment)
  @intake.add(address.town, address.street, address.house.digits, unit)
}

pub fn Builder.finish(take self) -> Register { Register.of(Tables.of((take @intake).finish())) }

// A set of addresses that doesn't change.
//
// Serial numbers run from 0 in order of town and then street, by the bytes of their names. Within a
// street, the even side comes before the odd, each in order of house and then apartment.
pub type Register { tables: Tables, shapes: Shapes, index: Index, shortcuts: Shortcuts }

fn Register.of(take tables: Tables) -> Register {
  index = Index.of(tables.directory)
  shortcuts = Shortcuts.of(tables.serial_totals)
  shapes = Shapes.of(tables.plots)
  Register { tables, shapes, index, shortcuts }
}

// Loads what `to_bytes` wrote, and checks all of it first.
pub fn Register.from_bytes(saved: [u8]) -> Register fails LoadError {
  Register.of(file.read(saved))
}

// The same set of addresses always gives the same bytes.
pub fn Register.to_bytes(self) -> List<u8> { file.write(@tables) }

// How many addresses there are.
pub fn Register.size(self) -> Size { @tables.address_count() }

pub fn Register.has(self, address: Address) -> Bool { @serial_of(address) is not none }

// Returns none if the address isn't in the register.
pub fn Register.serial_of(self, address: Address) -> Size? {
  tested claim if result is some(serial) { @address_at(serial) == address }

  street = try @find_street(address.town, address.street)
  spot = try @spot_at(street, address.house.digits)
  index = try @shapes.index_of(spot.plot, unit_of(address.house, address.apartment))
  @tables.serial_totals.at(street) + spot.before + index
}

// Returns none unless `serial` is in 0..size().
pub fn Register.address_at(self, serial: Int) -> Address? {
  if not (0 <= serial < @size()) { return none }

  street = @shortcuts.find_range(@tables.serial_totals, serial)
  index = serial - @tables.serial_totals.at(street)
  runs = @tables.runs(street)
  spot = runs.spot_of(index, @shapes)
  unit = @shapes.unit_at(spot.plot, index - spot.before)
  name = @tables.directory.name_of(street)
  digits = runs.sides.number_at(spot.position)
  house = Number { digits, letter: numbers.letter_of(unit.letter) }
  Address {
    town: name.town,
    street: name.street,
    house,
    apartment: layouts.apartment_of(unit.door),
  }
}

// Lists a building's apartments in order. The list is empty for a house that has none, and the
// result is none if there's no such building.
pub fn Register.apartments(self, town: Str, street: Str, house: Number) -> List<Number>? {
  spot = try @spot_at(try @find_street(town, street), house.digits)
  @shapes.apartments(spot.plot, numbers.code_of_letter(house.letter))
}

// Offers up to `count` real houses on the same side of the street as `digits`, the closest first.
// In a tie the lower comes first, and 12 comes before 12A. Returns none if there's no such street.
pub fn Register.closest(
  self,
  town: Str,
  street: Str,
  digits: u32,
  count: Size = 3,
) -> List<Number>? {
  runs = @tables.runs(try @find_street(town, street))
  var houses = List<Number>()
  for occupied in runs.closest(digits, count, @shapes) {
    var letters = @shapes.letters(occupied.plot)
    while letters != 0 {
      letter = numbers.letter_of(letters.trailing_zeros())
      houses.push(Number { digits: occupied.number, letter })
      letters &= letters - 1
    }
  }

  houses.truncate(count)
  houses
}

inline fn Register.spot_at(self, street: Size, number: u32) -> Spot? {
  runs = @tables.runs(street)
  runs.spot_at(try runs.sides.position_of(number), @shapes)
}

fn Register.find_street(self, town: Str, street: Str) -> Size? {
  @index.find(@tables.directory, StreetName { town, street })
}

fn unit_of(house: Number, apartment: Number?) -> Unit {
  Unit { letter: numbers.code_of_letter(house.letter), door: layouts.door_of(apartment) }
}
