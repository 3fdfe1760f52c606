// A plot is all that stands at one house number: 12 alone, or 12, 12A and 12B, each with a layout
// of doors. Each kind of plot is stored once for the nation, and streets refer to it by its id.

import bytes { Bytes }
import ./bits { Packed }
import ./layouts { Door, Layouts }
import ./numbers { LetterCode }

// The id of the plot that has no addresses.
pub const vacant = 0

// The id of the plot that has one house, with no letter and no apartments.
pub const lone_house = 1
pub const front_door = Unit { letter: 0, door: 0 }

// One address on a plot. They're ordered by letter, and then by door.
pub data Unit { letter: LetterCode, door: Door }

const door_bits = 37

// A unit as one number, which sorts the same way.
pub type UnitCode = Int where 0 <= it < numbers.letter_codes << door_bits

pub inline fn Unit.code(self) -> UnitCode {
  claim Unit.of(result) == self

  @letter * (1 << door_bits) + @door
}

pub fn Unit.of(code: UnitCode) -> Unit {
  Unit { letter: code / (1 << door_bits), door: code % (1 << door_bits) }
}

pub data Building { letter: LetterCode, layout: Size }

// Collects the kinds of plot while a register is being built.
pub type Catalog {
  layout_ids: Map<List<Door>, Size>,
  plot_ids: Map<List<Building>, Size>,
  uses: List<Int>,
}

pub fn Catalog.new() -> Catalog {
  var catalog = Catalog { layout_ids: Map(), plot_ids: Map(), uses: [] }
  _ = catalog.add([])
  _ = catalog.add([front_door])
  catalog
}

// Counts uses of the plot with these units, which have to be in order with no repeats, and returns
// a draft id for it.
pub fn Catalog.add(edit self, units: [Unit], use_count: Size = 1) -> Size {
  var buildings = List<Building>()
  for building in units.chunks_by(unit => unit.letter) {
    layout = @layout_ids.get_or_insert(building.map(unit => unit.door), @layout_ids.size)
    buildings.push(Building { letter: building[0].letter, layout })
  }

  draft_id = @plot_ids.get_or_insert(buildings, @plot_ids.size)
  @uses.grow_to(@plot_ids.size, 0)
  @uses[draft_id] += use_count
  draft_id
}

// Returns the plots, and the final id for each draft id. Of the other plots, the commonest get the
// lowest ids, since a street's ids are all as wide as its highest.
pub fn Catalog.finish(self) -> (Plots, List<Size>) {
  drafts = @plot_ids.keys()
  var order: List<Size> = List.filled_by(drafts.size, draft_id => draft_id)
  order[lone_house + 1..].sort_by_int(draft_id => -@uses[draft_id])

  var final_ids: List<Size> = List.filled(order.size, 0)
  for id, draft_id in order { final_ids[draft_id] = id }
  (Plots.of(order.map(draft_id => drafts[draft_id]), Layouts.of(@layout_ids.keys())), final_ids)
}

pub type Plots {
  pub readonly layouts: Layouts,
  building_totals: Packed,  // For each plot and then for the end, how many buildings come before.
  letters: Packed,
  layout_ids: Packed,
  unit_totals: Packed,  // For each building and then for the end, how many units come before.
}

pub Plots is Bytes

fn Plots.of(plots: [List<Building>], take layouts: Layouts) -> Plots {
  buildings = plots.flatten()
  Plots {
    building_totals: Packed.totals_of(plots.map(plot => plot.size)),
    letters: Packed.of(buildings.map(building => building.letter)),
    layout_ids: Packed.of(buildings.map(building => building.layout)),
    unit_totals: Packed.totals_of(buildings.map(building => layouts.door_count(building.layout))),
    layouts,
  }
}

pub inline fn Plots.unit_count(self, plot: Size) -> Size {
  (start, end) = @building_totals.range(plot)
  @unit_totals.at(end) - @unit_totals.at(start)
}

// Returns how many of the plot's units come before this one, or none if it has no such unit.
pub fn Plots.index_of(self, plot: Size, unit: Unit) -> Size? {
  building = try @find_building(plot, unit.letter)
  index = try @layouts.index_of(@layout_ids.at(building), unit.door)
  @unit_totals.at(building) - @unit_totals.at(@building_totals.at(plot)) + index
}

pub fn Plots.unit_at(self, plot: Size, index: Size) -> Unit {
  (start, end) = @building_totals.range(plot)
  total = @unit_totals.at(start) + index
  building = @unit_totals.find_range(start, end, total)
  door = @layouts.door_at(@layout_ids.at(building), total - @unit_totals.at(building))
  Unit { letter: @letters.at(building), door }
}

// Returns the doors of the plot's building that has this letter, or none if it has no such
// building.
pub fn Plots.doors(self, plot: Size, letter: LetterCode) -> List<Door>? {
  @layouts.doors(@layout_ids.at(try @find_building(plot, letter)))
}

// Visits the plot's buildings in order of their letters.
pub fn Plots.each_building(self, plot: Size, visit: fn(Building)) {
  (start, end) = @building_totals.range(plot)
  for at in start..end {
    visit(Building { letter: @letters.at(at), layout: @layout_ids.at(at) })
  }
}

fn Plots.find_building(self, plot: Size, letter: LetterCode) -> Size? {
  (start, end) = @building_totals.range(plot)
  building = bits.partition_point(start, end, index => @letters.at(index) < letter)
  if building < end and @letters.at(building) == letter { building } else { none }
}

pub fn Plots.size(self) -> Int { @building_totals.size - 1 }

// Whether the other methods can rely on these plots, which may have come from a file.
pub fn Plots.is_sound(self) -> Bool {
  count = @building_totals.checked_total(@size(), first_may_be_empty: true) else return false
  if @size() <= lone_house or @building_totals.range(vacant) != (0, 0) { return false }
  if @letters.size != count or @layout_ids.size != count { return false }
  if @unit_totals.checked_total(count) is none or not @layouts.is_sound() { return false }

  for plot in 0..@size() {
    (start, end) = @building_totals.range(plot)
    for building in start..end {
      letter = @letters.at(building)
      if letter >= numbers.letter_codes { return false }
      if building > start and letter <= @letters.at(building - 1) { return false }

      layout = @layout_ids.at(building)
      (before, after) = @unit_totals.range(building)
      if layout >= @layouts.size() or after - before != @layouts.door_count(layout) { return false }
    }
  }

  @building_totals.range(lone_house) == (0, 1)
    and @unit_totals.range(0) == (0, 1)
    and @doors(lone_house, front_door.letter) == [front_door.door]
}
