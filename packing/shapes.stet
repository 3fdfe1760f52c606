// Answers the same questions as Plots, usually from one small record instead of several tables.
//
// A plot is regular if its building with no letter is a grid of doors, or isn't there, and its
// lettered buildings are houses with no apartments. The tables answer for the other plots.

import ./grids { Grid }
import ./layouts
import ./numbers { LetterCode, Number }
import ./plots { Plots, Unit }

type Shape {
  unit_count: Size,
  letters: u32,  // Has a bit for the letter code of each building.
  is_regular: Bool,
  grid: Grid,
}

pub type Shapes { pub readonly plots: Plots, shapes: List<Shape> }
  claim @plots.is_valid() and @shapes.size == @plots.size()

pub fn Shapes.of(take plots: Plots) -> Shapes {
  proved require plots.is_valid()
  claim result.plots == plots

  layout_grids = List.filled_by(plots.layouts.size(), layout => {
    if plots.layouts.door_count(layout) > grids.max_size { return none }
    Grid.of(plots.layouts.doors(layout))
  })

  shapes = List.filled_by(plots.size(), plot => shape_of(plot, plots, layout_grids))
  Shapes { plots, shapes }
}

fn shape_of(plot: Size, plots: Plots, layout_grids: [Grid?]) -> Shape {
  var letters: u32 = 0, is_regular = true, grid = grids.empty
  (start, end) = plots.buildings(plot)
  for id in start..end {
    building = plots.building(id)
    letters |= u32(1) << building.letter
    if layout_grids[building.layout] is not some(found) {
      is_regular = false
    } else if building.letter == 0 {
      grid = found
    } else if found.size > 1 or found.door_at(0) != 0 {
      is_regular = false
    }
  }

  Shape { unit_count: plots.unit_count(plot), letters, is_regular, grid }
}

pub fn Shapes.size(self) -> Size { @shapes.size }

pub inline fn Shapes.unit_count(self, plot: Size) -> Size { @shapes[plot].unit_count }

// Has a bit for the letter code of each of the plot's buildings.
pub inline fn Shapes.letters(self, plot: Size) -> u32 { @shapes[plot].letters }

// Returns how many of the plot's units come before this one, or none if it has no such unit.
pub inline fn Shapes.index_of(self, plot: Size, unit: Unit) -> Size? {
  shape = @shapes[plot]
  if not shape.is_regular { return @plots.index_of(plot, unit) }
  if unit.letter == 0 { return shape.grid.index_of(unit.door) }

  from_here = shape.letters >> unit.letter
  if unit.door != 0 or from_here & 1 == 0 { return none }
  shape.unit_count - from_here.count_ones()
}

pub inline fn Shapes.unit_at(self, plot: Size, index: Size) -> Unit {
  proved require index < @plots.expanded(plot).size

  shape = @shapes[plot]
  if not shape.is_regular { return @plots.unit_at(plot, index) }
  if index < shape.grid.size { return Unit { letter: 0, door: shape.grid.door_at(index) } }

  var letters = shape.letters & ~u32(1)
  for _ in Int(shape.grid.size)..index { letters &= letters - 1 }
  Unit { letter: letters.trailing_zeros(), door: 0 }
}

// Lists the apartments of the plot's building that has this letter, or none if it has no such
// building.
pub inline fn Shapes.apartments(self, plot: Size, letter: LetterCode) -> List<Number>? {
  shape = @shapes[plot]
  if (shape.letters >> letter) & 1 == 0 { return none }
  if not shape.is_regular {
    return (try @plots.doors(plot, letter)).filter_map(layouts.apartment_of)
  }

  if letter != 0 { return List<Number>() }

  // The building's own address isn't an apartment.
  skipped = Int(shape.grid.door_at(0) == 0)
  List.filled_by(shape.grid.size - skipped, at => {
    numbers.number_of(shape.grid.door_at(at + skipped) - 1)
  })
}
