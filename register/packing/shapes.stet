// Answers the same questions as Plots, usually from one small record instead of several tables.
//
// A plot is regular if its building with no letter is a grid of doors, or isn't there, and its
// lettered buildings are houses with no apartments. The tables answer for the other plots.

part proofs/shapes

import ../numbers { LetterCode, Number }
import ./grids { Grid }
import ./layouts
import ./order
import ./plots { Plots, Unit, building_has, code_of, size_of_plot }
import ./tallies

type Shape {
  unit_count: Size,
  letters: u32,  // Has a bit for the letter code of each building.
  is_regular: Bool,
  grid: Grid,
}

// Whether a grid and then the lettered houses make up exactly these units.
spec fn make_up(grid: Grid, letters: u32, units: [Int]) -> Bool {
  opaque

  letters < 1 << numbers.letter_codes
    and grid.size <= units.size
    and grid.has_just(units[..grid.size])
    and units.size == grid.size + letters_from(letters, 1)
    and every letter in 1..32 {
      if has_bit32(letters, letter) {
        units.get(units.size - letters_from(letters, letter)) == code_of(letter, 0)
      }
    }
}

// How many buildings have this letter or a later one.
spec fn letters_from(letters: u32, letter: Int) -> Int {
  opaque

  if 0 <= letter < 32 { (letters >> letter).count_ones() } else { 0 }
}

// Whether there's a bit for each unit's letter.
spec fn has_letters(letters: u32, units: [Int]) -> Bool {
  opaque

  every unit in units { has_bit32(letters, unit / code_of(1, 0)) }
}

// Whether each bit is some unit's letter.
spec fn has_no_other_letters(letters: u32, units: [Int]) -> Bool {
  opaque

  letters < 1 << numbers.letter_codes and every letter in 0..32 {
    if has_bit32(letters, letter) {
      any unit in units { unit / code_of(1, 0) == letter }
    }
  }
}

spec fn Shape.describes(self, units: [Int]) -> Bool {
  @unit_count == units.size
    and has_letters(@letters, units)
    and has_no_other_letters(@letters, units)
    and (not @is_regular or make_up(@grid, @letters, units))
}

pub type Shapes { pub readonly plots: Plots, shapes: List<Shape> }
  claim @plots.is_valid() and @shapes.size == @plots.size()
  claim every plot, shape in @shapes { shape.describes(@plots.expanded(plot)) }

internal fn Shapes.of(take plots: Plots) -> Shapes {
  proved require plots.is_valid()
  claim result.plots == plots

  layout_grids = List.filled_by(plots.layouts.size(), layout => grid_of(layout, plots))
  shapes = List.filled_by(plots.size(), plot => shape_of(plot, plots, layout_grids))
  Shapes { plots, shapes }
}

fn grid_of(layout: Size, plots: Plots) -> Grid? {
  proved require plots.is_valid() and layout < plots.layouts.size()
  claim if result is some(grid) { grid.has_just(plots.layouts.expanded(layout)) }

  if plots.layouts.door_count(layout) > grids.max_size { return none }
  proof layouts.doors_rise(plots.layouts, layout)
  Grid.of(plots.layouts.doors(layout))
}

fn shape_of(plot: Size, plots: Plots, layout_grids: [Grid?]) -> Shape {
  proved require plots.is_valid() and plot < plots.size()
  proved require every layout, found in layout_grids {
    if found is some(grid) { grid.has_just(plots.layouts.expanded(layout)) }
  }

  claim result.describes(plots.expanded(plot))

  var letters: u32 = 0, is_regular = true, grid = grids.empty
  (start, end) = plots.buildings(plot)
  spec units = plots.expanded(plot)

  for id in start..end {
    invariant if id == start {
      letters == 0
    } else {
      0 <= plots.letter(id - 1) < 27 and letters < 2 << plots.letter(id - 1)
    }

    invariant has_letters(letters, units[..plots.offset(plot, id)])
    invariant if is_regular { make_up(grid, letters, units[..plots.offset(plot, id)]) }

    building = plots.building(id)
    proof {
      building_has(plots, plot, id)
      layouts.doors_rise(plots.layouts, building.layout)
      unit_gives_letter(letters, units, plots.offset(plot, id), building.letter)
      if is_regular and layout_grids.get(building.layout) is some(some(added)) {
        if building.letter == 0 {
          grid_makes_up(added, units[..plots.offset(plot, id + 1)])
        } else {
          if added.size == 1 and added.door(0) == 0 {
            one_more_house(grid, letters, units[..plots.offset(plot, id)], building.letter)
          }
        }
      }
    }

    letters |= u32(1) << building.letter
    if layout_grids[building.layout] is not some(found) {
      is_regular = false
    } else if building.letter == 0 {
      grid = found
    } else if found.size > 1 or found.door_at(0) != 0 {
      is_regular = false
    }
  }

  Shape { unit_count: plots.unit_count(plot), letters, is_regular, grid }
}

pub fn Shapes.size(self) -> Size { @shapes.size }

// How many units each kind of plot has.
pub spec fn Shapes.counts(self) -> [Int] {
  opaque

  claim result.size == @plots.size() and result.size > 0 and result[plots.vacant] == 0
  claim every plot in 0..result.size { result[plot] == @plots.expanded(plot).size }

  range_list(0, @plots.size()).map(plot => @plots.expanded(plot).size)
}

pub inline fn Shapes.unit_count(self, plot: Size) -> Size {
  claim plot < @counts().size and result == @counts()[plot]

  @shapes[plot].unit_count
}

// Has a bit for the letter code of each of the plot's buildings.
pub inline fn Shapes.letters(self, plot: Size) -> u32 {
  claim result == @letters_on(plot)

  @shapes[plot].letters
}

pub spec fn Shapes.letters_on(self, plot: Int) -> u32 {
  opaque

  claim result < 1 << numbers.letter_codes

  if 0 <= plot < @shapes.size { @shapes[plot].letters } else { 0 }
}

// Returns how many of the plot's units come before this one, or none if it has no such unit.
internal inline fn Shapes.index_of(self, plot: Size, unit: Unit) -> Size? {
  proved require plot < @plots.size()
  claim never panics
  claim terminates
  claim order.is_index_of(result, @plots.expanded(plot), unit.code())

  shape = @shapes[plot]
  if not shape.is_regular { return @plots.index_of(plot, unit) }
  proof where_unit_is(shape.grid, shape.letters, @plots.expanded(plot), unit)
  if unit.letter == 0 { return shape.grid.index_of(unit.door) }

  from_here = shape.letters >> unit.letter
  if unit.door != 0 or from_here & 1 == 0 { return none }
  shape.unit_count - from_here.count_ones()
}

internal inline fn Shapes.unit_at(self, plot: Size, index: Size) -> Unit {
  proved require index < @plots.expanded(plot).size
  proved require plot < @plots.size()
  claim never panics
  claim terminates
  claim result.code() == @plots.expanded(plot)[index]

  shape = @shapes[plot]
  if not shape.is_regular { return @plots.unit_at(plot, index) }
  proof unfold make_up(shape.grid, shape.letters, @plots.expanded(plot))
  if index < shape.grid.size { return Unit { letter: 0, door: shape.grid.door_at(index) } }

  var letters = shape.letters & ~u32(1)
  proof first_letter(shape.letters)
  for at in Int(shape.grid.size)..index {
    invariant are_last(letters, shape.letters, shape.unit_count - at)

    proof next_letter(letters, shape.letters, shape.unit_count - at)
    letters &= letters - 1
  }

  proof next_letter(letters, shape.letters, shape.unit_count - index)
  Unit { letter: letters.trailing_zeros(), door: 0 }
}

// Lists the apartments of the plot's building that has this letter, or none if it has no such
// building.
pub inline fn Shapes.apartments(self, plot: Size, letter: LetterCode) -> List<Number>? {
  claim every apartment: Number {
    (result is some(found) and found.has(apartment))
      == @plots.expanded(plot).has(code_of(letter, layouts.door_of(apartment)))
  } by {
    may_have_door(@shapes[plot], @plots.expanded(plot), Unit {
      letter,
      door: layouts.door_of(apartment),
    })
  }

  claim if result is some(found) { numbers.are_rising(found) }

  shape = @shapes[plot]
  if (shape.letters >> letter) & 1 == 0 { return none }
  if not shape.is_regular { return layouts.apartments_of(try @plots.doors(plot, letter)) }
  if letter != 0 { return List<Number>() }
  proof plots.units_rise(@plots, plot)
  apartments_in(shape.grid)
}

inline fn apartments_in(grid: Grid) -> List<Number> {
  claim every apartment: Number {
    result.has(apartment)
      == any index in 0..grid.size { grid.door(index) == layouts.door_of(apartment) }
  }

  claim if every j in 0..grid.size {
    every i in 0..j { grid.door(i) < grid.door(j) }
  } {
    numbers.are_rising(result)
  }

  // The building's own address isn't an apartment.
  skipped = Int(grid.door_at(0) == 0)
  List.filled_by(grid.size - skipped, at => numbers.number_of(grid.door_at(at + skipped) - 1))
}
