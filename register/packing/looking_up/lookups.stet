// Answers a register's questions from its streets.

import ../../numbers { Number }
import ../../offers { Offers, View, comes_before }
import ../directory
import ../layouts
import ../order
import ../plots { Unit }
import ../shapes
import ../street_names { StreetName }
import ../streets { Streets, street_is_sound }
import ./listing

pub inline fn serial_of(streets: Streets, name: StreetName, digits: u32, unit: Unit) -> Size? {
  claim never panics
  claim terminates
  claim if result is some(serial) {
    listing.has_at(streets, serial, name, digits, unit.code())
  } else {
    every other in listing.units_at(streets, name, digits) { other != unit.code() }
  }

  record = try streets.find(name)
  spot = try record.spot_at(digits, streets.shapes)
  proof if streets.directory.id_of(name) is some(id) {
    street_is_sound(streets, id)
    listing.plot_is_known(streets, id, spot.position)
  }

  index = try streets.shapes.index_of(spot.plot, unit)
  record.first_serial() + spot.before + index
}

// Returns the street, the house's digits and the unit that have a serial number.
pub inline fn place_of(streets: Streets, serial: Size) -> (StreetName, u32, Unit) {
  require serial < streets.address_count()
  claim never panics
  claim terminates
  claim listing.has_at(streets, serial, result.0, result.1, result.2.code())

  record = streets.find_serial(serial)
  prove record.name(streets.directory) returns _ and record.first_serial() returns _
  name = record.name(streets.directory)
  index = serial - record.first_serial()
  spec id = order.owner(streets.serial_totals.values(), serial)
  proof {
    street_is_sound(streets, id)
    directory.names_are_distinct(streets.directory, id, name)
  }

  (digits, spot) = record.spot_of(index, streets.shapes)
  proof listing.plot_is_known(streets, id, spot.position)
  (name, digits, streets.shapes.unit_at(spot.plot, index - spot.before))
}

pub inline fn apartments(streets: Streets, name: StreetName, house: Number) -> List<Number>? {
  spec letter = numbers.code_of_letter(house.letter)

  claim every apartment: Number {
    (result is some(found) and found.has(apartment))
      == listing.units_at(streets, name, house.digits)
        .has(plots.code_of(letter, layouts.door_of(apartment)))
  }

  claim if result is some(found) { numbers.are_rising(found) }

  record = try streets.find(name)
  spot = try record.spot_at(house.digits, streets.shapes)
  streets.shapes.apartments(spot.plot, numbers.code_of_letter(house.letter))
}

// Whether the house has an address of its own, or an apartment that has one. It takes the street's
// id, since finding each street of a town by name would read the town's name again and again.
pub fn has_house(streets: Streets, id: Size, house: Number) -> Bool {
  spec name = streets.directory.name_of(id)

  require id < streets.directory.size()
  claim result == listing.has_house(streets, name, house)

  proof directory.names_are_distinct(streets.directory, id, name)
  spot = streets.record_of(id).spot_at(house.digits, streets.shapes) else return false
  proof {
    letter = numbers.code_of_letter(house.letter)
    listing.plot_is_known(streets, id, spot.position)
    shapes.letters_are_real(streets.shapes, spot.plot, letter)
    plots.letter_has_door(streets.shapes.plots, spot.plot, letter)
  }

  (streets.shapes.letters(spot.plot) >> numbers.code_of_letter(house.letter)) & 1 == 1
}

pub inline fn closest(
  streets: Streets,
  name: StreetName,
  house: Number,
  count: Size,
) -> List<Number>? {
  claim if result is some(houses) {
    houses.size <= count and offers.are_in_order(houses, house) and every one in houses {
      one.digits % 2 == house.digits % 2 and listing.has_house(streets, name, one)
    }
  }

  claim every other: Number {
    if other.digits % 2 == house.digits % 2 and listing.has_house(streets, name, other) {
      result is some(houses)
        and (houses.has(other)
          or (houses.size == count and every one in houses { comes_before(one, other, house) }))
    }
  }

  record = try streets.find(name)
  var offered = Offers.new(house, count)
  record.offer_closest(streets.shapes, edit offered)
  spec view = View {
    typed: house,
    sides: record.sides(),
    row: record.row(),
    shapes: streets.shapes,
  }

  prove every other: Number {
    view.has(other)
      == (other.digits % 2 == house.digits % 2 and listing.has_house(streets, name, other))
  } by {
    if streets.directory.id_of(name) is some(id) {
      listing.view_has_house(streets, name, id, view, other)
    }
  }

  offered.houses
}
