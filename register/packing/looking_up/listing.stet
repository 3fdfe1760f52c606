// What a register's answers are proved against: its streets as if every run were expanded, with the
// addresses counted one plot at a time. None of this is compiled.

import ../../numbers { Number }
import ../../offers { View }
import ../directory
import ../layouts
import ../marks { Plan }
import ../order
import ../plots { Plots, Unit }
import ../shapes
import ../street_names { StreetName }
import ../streets { Streets, street_is_sound }
import ../tallies { count_before, position_with }

// The codes of the units at a number in a street, in order.
pub spec fn units_at(streets: Streets, name: StreetName, number: u32) -> [Int] {
  id = streets.directory.id_of(name) else return []
  units_of(streets.stored[id].plan, streets.shapes.plots, number)
}

pub spec fn units_of(plan: Plan, kinds: Plots, number: u32) -> [Int] {
  position = plan.sides.position_of(number) else return []
  kinds.expanded(plan.row()[position])
}

// Whether a house has an address of its own, or an apartment that has one.
pub spec fn has_house(streets: Streets, name: StreetName, house: Number) -> Bool {
  opaque

  letter = numbers.code_of_letter(house.letter)
  any apartment: Number? {
    units_at(streets, name, house.digits).has(plots.code_of(letter, layouts.door_of(apartment)))
  }
}

// How many of the nation's addresses come before those at a number in a street.
pub spec fn serials_before(streets: Streets, name: StreetName, number: u32) -> Int {
  id = streets.directory.id_of(name) else return 0
  plan = streets.stored[id].plan
  position = plan.sides.position_of(number) else return 0
  streets.serial_totals.values()[id] + count_before(plan.row(), streets.shapes.counts(), position)
}

// Whether the listing has this address, with just `serial` others before it.
pub spec fn has_at(
  streets: Streets,
  serial: Int,
  name: StreetName,
  number: u32,
  unit: Int,
) -> Bool {
  units_at(streets, name, number).get(serial - serials_before(streets, name, number)) == unit
}

pub spec fn are_same(first: Streets, second: Streets) -> Bool {
  every name: StreetName {
    every number: u32 { are_same_at(first, second, name, number) }
  }
}

pub spec fn are_same_at(first: Streets, second: Streets, name: StreetName, number: u32) -> Bool {
  opaque

  units_at(first, name, number) == units_at(second, name, number)
    and serials_before(first, name, number) == serials_before(second, name, number)
}

pub proof fn plot_is_known(streets: Streets, id: Int, position: Int) {
  spec plot = streets.stored[id].plan.row()[position]

  require 0 <= id < streets.stored.size, 0 <= position < streets.stored[id].plan.sides.size()

  claim 0 <= plot < streets.shapes.plots.size()
  claim tallies.units_on(plot, streets.shapes.counts()) == streets.shapes.plots.expanded(plot).size
  claim streets.stored[id].first_serial
      + count_before(streets.stored[id].plan.row(), streets.shapes.counts(), position + 1)
    <= 1 << 56

  street_is_sound(streets, id)
  marks.plots_are_known(streets.stored[id].plan.marks, position, streets.shapes.counts().size)
}

// The houses that offers are chosen from are the listing's, on the typed number's side.
pub proof fn view_has_house(
  streets: Streets,
  name: StreetName,
  id: Int,
  view: View,
  house: Number,
) {
  require streets.directory.id_of(name) == id, 0 <= id < streets.stored.size
  require view.sides == streets.stored[id].plan.sides, view.row == streets.stored[id].plan.row()
  require view.shapes == streets.shapes
  claim view.has(house)
    == (house.digits % 2 == view.typed.digits % 2 and has_house(streets, name, house))

  zero_has_no_bits()
  if view.sides.position_of(house.digits) is some(position) {
    letter = numbers.code_of_letter(house.letter)
    plot_is_known(streets, id, position)
    shapes.letters_are_real(streets.shapes, view.row[position], letter)
    plots.letter_has_door(streets.shapes.plots, view.row[position], letter)
  }
}

// No street is empty, so the directory has just the names that houses have.
pub proof fn street_has_house(streets: Streets, name: StreetName) {
  claim (streets.directory.id_of(name) is not none)
    == any house: Number { has_house(streets, name, house) }

  if streets.directory.id_of(name) is some(id) {
    (plan, kinds) = (streets.stored[id].plan, streets.shapes.plots)
    position = position_with(plan.row(), streets.shapes.counts(), 0)
    plot = plan.row()[position]
    plots.unit_has_letter(kinds, plot, 0)
    letter = kinds.expanded(plot)[0] / plots.code_of(1, 0)
    plots.letter_has_door(kinds, plot, letter)
    house = Number { digits: plan.sides.number_at(position), letter: numbers.letter_of(letter) }
    prove has_house(streets, name, house)
  }
}

// No address is listed twice.
pub proof fn units_rise(streets: Streets, name: StreetName, number: u32) {
  claim order.is_rising(units_at(streets, name, number))

  if streets.directory.id_of(name) is some(id)
      and streets.stored[id].plan.sides.position_of(number) is some(position) {
    plot_is_known(streets, id, position)
    plots.units_rise(streets.shapes.plots, streets.stored[id].plan.row()[position])
  }
}

// A serial number is in the range of just one street, and of one position there.
pub proof fn serial_settles_place(
  streets: Streets,
  serial: Int,
  name: StreetName,
  number: u32,
  unit: Int,
) {
  spec totals = streets.serial_totals.values()
  spec id = order.owner(totals, serial)
  spec plan = streets.stored[id].plan

  require has_at(streets, serial, name, number, unit)

  claim 0 <= serial < totals[streets.stored.size] and streets.directory.id_of(name) == id
  claim 0 <= serial - totals[id] < tallies.count_all(plan.row(), streets.shapes.counts())
  claim plan.sides.position_of(number)
    == position_with(plan.row(), streets.shapes.counts(), serial - totals[id])

  if streets.directory.id_of(name) is some(own)
      and streets.stored[own].plan.sides.position_of(number) is some(position) {
    (row, counts) = (streets.stored[own].plan.row(), streets.shapes.counts())
    index = serial - streets.serial_totals.values()[own]
    plot_is_known(streets, own, position)
    tallies.totals_follow_positions(row, counts, index, position)
    tallies.totals_follow_positions(row, counts, index, position + 1)
  }
}
