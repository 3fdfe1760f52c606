// A plot is all that stands at one house number: 12 alone, or 12, 12A and 12B, each with a layout
// of doors. Each kind of plot is stored once for the nation, and streets refer to it by its id.

part proofs/catalog, proofs/plots

import bytes { Bytes }
import ../numbers { LetterCode }
import ./bits { Packed }
import ./ids { id_in }
import ./layouts { Door, Layouts }
import ./order

// The id of the plot that has no addresses.
pub const vacant = 0

// The id of the plot that has one house, with no letter and no apartments.
pub const lone_house = 1
pub const front_door = Unit { letter: 0, door: 0 }

// One address on a plot. They're ordered by letter, and then by door.
pub data Unit { letter: LetterCode, door: Door }

const door_bits = 37

// A unit as one number, which sorts the same way.
pub type UnitCode = Int where 0 <= it < numbers.letter_codes << door_bits

pub inline fn Unit.code(self) -> UnitCode {
  claim Unit.of(result) == self

  @letter * (1 << door_bits) + @door
}

pub spec fn code_of(letter: Int, door: Int) -> Int { letter * (1 << door_bits) + door }

pub fn Unit.of(code: UnitCode) -> Unit {
  Unit { letter: code / (1 << door_bits), door: code % (1 << door_bits) }
}

pub data Building { letter: LetterCode, layout: Size }

// Collects the kinds of plot while a register is being built. A draft is a plot whose id isn't
// final.
pub type Catalog { layouts: Set<List<Door>>, plots: Set<List<Building>>, uses: List<Int> }
  claim are_layouts(@layouts.keys())
  claim every plot in @plots.keys() { is_plot(plot, @layouts.size) }

// The codes of each draft's units.
pub spec fn Catalog.drafts(self) -> [List<Int>] {
  claim result.size == @plots.size

  @plots.keys().map(plot => units_of(plot, @layouts.keys()))
}

pub fn Catalog.new() -> Catalog {
  claim result.drafts().size > lone_house and result.drafts()[vacant] == []

  var catalog = Catalog { layouts: Set(), plots: Set(), uses: [] }
  _ = catalog.add([])
  _ = catalog.add([front_door])
  catalog
}

// Counts uses of the plot with these units, which have to be in order with no repeats, and returns
// a draft id for it.
internal fn Catalog.add(edit self, units: [Unit], use_count: Size = 1) -> Size {
  proved require order.is_rising(codes_of(units))
  claim result <= old @plots.size and @drafts().get(result) == codes_of(units)
  claim every id, draft in (old self).drafts() { @drafts().get(id) == draft }

  buildings = split(units, edit @layouts)
  draft_id = id_in(edit @plots, buildings)
  prove every plot in (old @plots).keys() {
    units_of(plot, @layouts.keys()) == units_of(plot, (old @layouts).keys())
  } by {
    new_layouts_dont_count(plot, (old @layouts).keys(), @layouts.keys())
  }

  @uses.grow_to(@plots.size, 0)
  @uses[draft_id] += use_count
  draft_id
}

// Returns the buildings that have these units, and adds any layout that's new.
fn split(units: [Unit], edit known: Set<List<Door>>) -> List<Building> {
  proved require order.is_rising(codes_of(units))
  proved require are_layouts(known.keys())
  claim are_layouts(known.keys()) and keeps_keys(known, old known)
  claim is_plot(result, known.size) and units_of(result, known.keys()) == codes_of(units)

  var buildings = List<Building>(), start = 0
  while start < units.size {
    invariant if buildings.last() is some(last) and start < units.size {
      last.letter < units[start].letter
    }

    letter = units[start].letter
    doors = first_doors(units, start)
    spec earlier = known.keys()
    start += doors.size
    building = Building { letter, layout: id_in(edit known, doors) }
    proof new_layouts_dont_count(buildings, earlier, known.keys())
    buildings.push(building)
  }

  buildings
}

// The doors of the building whose first unit is at `start`.
inline fn first_doors(units: [Unit], start: Size) -> List<Door> {
  proved require order.is_rising(codes_of(units)) and start < units.size
  claim 0 < result.size <= units.size - start and order.is_rising(result)
  claim codes_of(units)[start..start + result.size] == lettered(units[start].letter, result)
  claim start + result.size == units.size or units[start].letter < units[start + result.size].letter

  var end = start + 1
  while end < units.size and units[end].letter == units[start].letter { end += 1 }

  units[start..end].map(unit => unit.door)
}

// Returns the plots, and the final id for each draft id. Of the other plots, the commonest get the
// lowest ids, since a street's ids are all as wide as its highest.
internal fn Catalog.finish(take self) -> (Plots, List<Size>) {
  proved require @drafts().size > lone_house and @drafts()[vacant] == []
  claim result.0.is_valid() and result.1.size == @drafts().size
  claim every draft_id, id in result.1 {
    id < result.0.size() and result.0.expanded(id) == @drafts()[draft_id]
  }

  // The keys are moved, since a register may have very many kinds of plot to copy.
  (drafts, all_doors) = ((take @plots).into_list(), (take @layouts).into_list())
  prove drafts == (old @plots).keys() and all_doors == (old @layouts).keys()
  by_use = commonest_first(@uses, drafts.size)
  final_ids = order.ranks_of(by_use)
  plots = Plots.of(by_use.map(draft_id => drafts[draft_id]), all_doors)
  (plots, final_ids)
}

fn commonest_first(uses: [Int], count: Size) -> List<Int> {
  claim result.size == count and order.is_shuffle(result) and result[vacant] == vacant

  var others = List.filled_by(count - lone_house - 1, at => lone_house + 1 + at)

  others.sort_by_int(draft_id => -uses[draft_id])
  [vacant, lone_house] + others
}

pub type Plots {
  pub readonly layouts: Layouts,
  building_totals: Packed,  // For each plot and then for the end, how many buildings come before.
  letters: Packed,
  layout_ids: Packed,
  unit_totals: Packed,  // For each building and then for the end, how many units come before.
}

pub Plots is Bytes

// What the methods below rely on: the totals add up, and each plot's letters are in order.
pub spec fn Plots.is_valid(self) -> Bool {
  totals = @building_totals.values()
  @layouts.is_valid()
    and @size() > lone_house
    and order.are_totals(totals, @size())
    and totals[vacant + 1] == 0
    and totals[@size()] == @letters.size
    and @layout_ids.size == @letters.size
    and order.are_totals(@unit_totals.values(), @letters.size)
    and order.is_rising(@unit_totals.values())
    and every plot in 0..@size() { @are_in_order(totals[plot], totals[plot + 1]) }
}

spec fn Plots.are_in_order(self, start: Int, end: Int) -> Bool {
  opaque

  (letters, ids, totals) = (@letters.values(), @layout_ids.values(), @unit_totals.values())
  0 <= start
    and end <= min(letters.size, ids.size)
    and end < totals.size
    and every at in start..end {
      letters[at] < numbers.letter_codes
        and (at == start or letters[at - 1] < letters[at])
        and ids[at] < @layouts.size()
        and totals[at + 1] - totals[at] == @layouts.expanded(ids[at]).size
    }
}

// The code of the unit that has `total` others before it, counting those of every plot.
spec fn Plots.unit(self, total: Int) -> Int {
  opaque

  at = order.owner(@unit_totals.values(), total)
  if not (0 <= at < min(@letters.size, @layout_ids.size)) { return 0 }
  doors = @layouts.expanded(@layout_ids.values()[at])
  code_of(@letters.values()[at], doors.get(total - @unit_totals.values()[at]) else 0)
}

// How many units come before a plot's.
spec fn Plots.units_before(self, plot: Int) -> Int {
  @unit_totals.values().get(@building_totals.values().get(plot) else 0) else 0
}

// The codes of a plot's units, with its buildings and their runs expanded.
pub spec fn Plots.expanded(self, plot: Int) -> [Int] {
  opaque

  range_list(@units_before(plot), @units_before(plot + 1)).map(total => @unit(total))
}

fn Plots.of(plots: [List<Building>], all_doors: [List<Door>]) -> Plots {
  proved require are_layouts(all_doors) and every plot in plots { is_plot(plot, all_doors.size) }
  proved require plots.size > lone_house and plots[vacant].is_empty()
  claim result.is_valid() and result.size() == plots.size
  claim every id, plot in plots { result.expanded(id) == units_of(plot, all_doors) }

  layouts = Layouts.of(all_doors)
  buildings = plots.flatten()
  packed = Plots {
    building_totals: Packed.totals_of(plots.map(plot => plot.size)),
    letters: Packed.of(buildings.map(building => building.letter)),
    layout_ids: Packed.of(buildings.map(building => building.layout)),
    unit_totals: Packed.totals_of(buildings.map(building => all_doors[building.layout].size)),
    layouts,
  }

  proof packed_plots_read_back(packed, plots, all_doors)
  packed
}

pub inline fn Plots.unit_count(self, plot: Size) -> Size {
  claim result == @expanded(plot).size

  (start, end) = @building_totals.range(plot)
  @unit_totals.at(end) - @unit_totals.at(start)
}

// Returns how many of the plot's units come before this one, or none if it has no such unit.
internal fn Plots.index_of(self, plot: Size, unit: Unit) -> Size? {
  proved require @is_valid() and plot < @size()
  claim never panics
  claim terminates
  claim order.is_index_of(result, @expanded(plot), unit.code())

  proof only_one_building_has(self, plot, unit)
  building = try @find_building(plot, unit.letter)
  proof building_has(self, plot, building)
  index = try @layouts.index_of(@layout_ids.at(building), unit.door)
  prove @unit_totals.values()[building] + index < @unit_totals.values()[building + 1] <= 1 << 56
  @unit_totals.at(building) - @unit_totals.at(@building_totals.at(plot)) + index
}

internal fn Plots.unit_at(self, plot: Size, index: Size) -> Unit {
  proved require @is_valid() and plot < @size() and index < @expanded(plot).size
  claim never panics
  claim terminates
  claim result.code() == @expanded(plot)[index]

  (start, end) = @building_totals.range(plot)
  total = @unit_totals.at(start) + index
  building = @unit_totals.find_range(start, end, total)
  proof building_has(self, plot, building)
  door = @layouts.door_at(@layout_ids.at(building), total - @unit_totals.at(building))
  Unit { letter: @letters.at(building), door }
}

// Returns the doors of the plot's building that has this letter, or none if it has no such
// building.
internal fn Plots.doors(self, plot: Size, letter: LetterCode) -> List<Door>? {
  proved require @is_valid() and plot < @size()
  claim every door: Door {
    (result is some(found) and found.has(door)) == @expanded(plot).has(code_of(letter, door))
  } by {
    only_one_building_has(self, plot, Unit { letter, door })
    if @find_building(plot, letter) is some(id) { building_has_door(self, plot, id, door) }
  }

  claim if result is some(found) { order.is_rising(found) }

  building = try @find_building(plot, letter)
  proof layouts.doors_rise(@layouts, @layout(building))
  @layouts.doors(@layout_ids.at(building))
}

// The ids of the plot's buildings, which are in order of their letters.
pub inline fn Plots.buildings(self, plot: Size) -> (Size, Size) {
  claim result == (@first_building(plot), @first_building(plot + 1))

  @building_totals.range(plot)
}

pub inline fn Plots.building(self, id: Size) -> Building {
  claim result.letter == @letter(id) and result.layout == @layout(id)

  Building { letter: @letters.at(id), layout: @layout_ids.at(id) }
}

fn Plots.find_building(self, plot: Size, letter: LetterCode) -> Size? {
  proved require @is_valid() and plot < @size()
  claim never panics
  claim terminates
  claim if result is some(found) { @has_building(plot, found) and @letter(found) == letter }
  claim every id in @first_building(plot)..@first_building(plot + 1) {
    if @letter(id) == letter { result == id }
  }

  (start, end) = @building_totals.range(plot)
  proof letters_rise(self, plot)

  building = bits.partition_point(start, end, index => @letters.at(index) < letter)
  if building < end and @letters.at(building) == letter { building } else { none }
}

pub fn Plots.size(self) -> Int { @building_totals.size - 1 }

// Whether the other methods can rely on these plots, which may have come from a file.
pub fn Plots.is_sound(self) -> Bool {
  claim if result { @is_valid() }

  count = @building_totals.checked_total(@size(), first_may_be_empty: true) else return false
  if @size() <= lone_house or @building_totals.range(vacant) != (0, 0) { return false }
  if @letters.size != count or @layout_ids.size != count { return false }
  if @unit_totals.checked_total(count) is none or not @layouts.is_sound() { return false }

  for plot in 0..@size() {
    invariant every done in 0..plot {
      @are_in_order(@building_totals.values()[done], @building_totals.values()[done + 1])
    }

    (start, end) = @building_totals.range(plot)
    for building in start..end {
      invariant @are_in_order(start, building)

      letter = @letters.at(building)
      if letter >= numbers.letter_codes { return false }
      if building > start and letter <= @letters.at(building - 1) { return false }

      layout = @layout_ids.at(building)
      (before, after) = @unit_totals.range(building)
      if layout >= @layouts.size() or after - before != @layouts.door_count(layout) { return false }
    }
  }

  @building_totals.range(lone_house) == (0, 1)
    and @unit_totals.range(0) == (0, 1)
    and @doors(lone_house, front_door.letter) == [front_door.door]
}
