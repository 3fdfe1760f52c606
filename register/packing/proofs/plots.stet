part of plots

pub spec fn Plots.first_building(self, plot: Int) -> Int {
  @building_totals.values().get(plot) else 0
}

pub spec fn Plots.letter(self, building: Int) -> Int { @letters.values().get(building) else 0 }
pub spec fn Plots.layout(self, building: Int) -> Int { @layout_ids.values().get(building) else 0 }

pub spec fn Plots.has_building(self, plot: Int, building: Int) -> Bool {
  0 <= plot < @size() and @first_building(plot) <= building < @first_building(plot + 1)
}

// Where a building's first unit is among its plot's.
pub spec fn Plots.offset(self, plot: Int, building: Int) -> Int {
  (@unit_totals.values().get(building) else 0) - @units_before(plot)
}

pub proof fn size_of_plot(plots: Plots, plot: Int) {
  require plots.is_valid(), 0 <= plot < plots.size()
  claim plots.expanded(plot).size == plots.offset(plot, plots.first_building(plot + 1))
  claim plots.offset(plot, plots.first_building(plot)) == 0
  claim plots.first_building(plot) <= plots.first_building(plot + 1)
}

proof fn letters_rise(plots: Plots, plot: Int) {
  require plots.is_valid(), 0 <= plot < plots.size()
  claim plots.first_building(plot) <= plots.first_building(plot + 1) <= plots.letters.size
  claim every j in plots.first_building(plot)..plots.first_building(plot + 1) {
    every i in plots.first_building(plot)..j {
      plots.letters.values()[i] < plots.letters.values()[j]
    }
  }
}

// A building's part of its plot's units has its letter, and its layout's doors.
pub proof fn building_has(plots: Plots, plot: Int, building: Int) {
  spec doors = plots.layouts.expanded(plots.layout(building))
  spec offset = plots.offset(plot, building)

  require plots.is_valid(), plots.has_building(plot, building)

  claim 0 <= building < plots.letters.size
  claim 0 <= plots.layout(building) < plots.layouts.size()
    and 0 <= plots.letter(building) < numbers.letter_codes
  claim 0 <= offset
    and offset + doors.size == plots.offset(plot, building + 1)
    and offset + doors.size <= plots.expanded(plot).size
  claim building == plots.first_building(plot)
    or plots.letter(building - 1) < plots.letter(building)
  claim every i in offset..offset + doors.size {
    plots.expanded(plot)[i] == code_of(plots.letter(building), doors[i - offset])
  } by {
    prove plots.expanded(plot)[i] == plots.unit(plots.units_before(plot) + i)
  }
}

// The building that has one of a plot's units.
spec fn Plots.building_of(self, plot: Int, index: Int) -> Int {
  opaque

  require @is_valid(), 0 <= plot < @size(), 0 <= index < @expanded(plot).size
  claim @has_building(plot, result) and @offset(plot, result) <= index < @offset(plot, result + 1)

  proof size_of_plot(self, plot)

  order.owner(@unit_totals.values(), @units_before(plot) + index)
}

pub proof fn unit_has_letter(plots: Plots, plot: Int, index: Int) {
  spec letter = plots.letter(plots.building_of(plot, index))

  require plots.is_valid(), 0 <= plot < plots.size(), 0 <= index < plots.expanded(plot).size

  claim 0 <= letter < numbers.letter_codes
  claim code_of(letter, 0) <= plots.expanded(plot)[index] <= code_of(letter, numbers.number_codes)

  building = plots.building_of(plot, index)
  building_has(plots, plot, building)
  layouts.doors_rise(plots.layouts, plots.layout(building))
}

// Each unit is a building's own address, or one of its apartments.
pub proof fn letter_has_door(plots: Plots, plot: Int, letter: LetterCode) {
  spec units = plots.expanded(plot)

  require plots.is_valid(), 0 <= plot < plots.size()

  claim (any unit in units { unit / code_of(1, 0) == letter })
    == any apartment: numbers.Number? { units.has(code_of(letter, layouts.door_of(apartment))) }

  if plots.expanded(plot).find_where(unit => unit / code_of(1, 0) == letter) is some(index) {
    unit_has_letter(plots, plot, index)
    unit = plots.expanded(plot)[index]
    apartment = layouts.apartment_of(unit - code_of(letter, 0))
    prove unit == code_of(letter, layouts.door_of(apartment))
  }
}

proof fn only_one_building_has(plots: Plots, plot: Int, unit: Unit) {
  require plots.is_valid(), 0 <= plot < plots.size()
  claim every i in 0..plots.expanded(plot).size {
    if plots.expanded(plot)[i] == unit.code() {
      plots.letter(plots.building_of(plot, i)) == unit.letter
    }
  } by {
    unit_has_letter(plots, plot, i)
  }
}

proof fn next_unit_is_higher(plots: Plots, plot: Int, index: Int) {
  require plots.is_valid(), 0 <= plot < plots.size(), 0 < index < plots.expanded(plot).size
  claim plots.expanded(plot)[index - 1] < plots.expanded(plot)[index]

  building = plots.building_of(plot, index)
  building_has(plots, plot, building)
  layouts.doors_rise(plots.layouts, plots.layout(building))
  if index == plots.offset(plot, building) {
    building_has(plots, plot, building - 1)
    layouts.doors_rise(plots.layouts, plots.layout(building - 1))
  }
}

pub proof fn units_rise(plots: Plots, plot: Int) {
  require plots.is_valid(), 0 <= plot < plots.size()
  claim order.is_rising(plots.expanded(plot))

  units = plots.expanded(plot)
  prove every i in 1..units.size { units[i - 1] < units[i] } by {
    next_unit_is_higher(plots, plot, i)
  }
}

proof fn building_has_door(plots: Plots, plot: Int, building: Int, door: Door) {
  require plots.is_valid(), plots.has_building(plot, building)
  claim plots.layouts.expanded(plots.layout(building)).has(door)
    == plots.expanded(plot).has(code_of(plots.letter(building), door))

  building_has(plots, plot, building)
  letters_rise(plots, plot)
  only_one_building_has(plots, plot, Unit { letter: plots.letter(building), door })
}
