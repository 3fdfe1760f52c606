part of plots

spec fn keeps_keys(known: Set<List<Door>>, earlier: Set<List<Door>>) -> Bool {
  earlier.size <= known.size and known.keys()[..earlier.size] == earlier.keys()
}

spec fn are_layouts(all_doors: [List<Int>]) -> Bool {
  every doors in all_doors { doors.size > 0 and order.is_rising(doors) }
}

spec fn is_plot(buildings: [Building], layout_count: Int) -> Bool {
  every at, building in buildings {
    building.layout < layout_count and (at == 0 or buildings[at - 1].letter < building.letter)
  }
}

pub spec fn codes_of(units: [Unit]) -> [Int] { units.map(unit => code_of(unit.letter, unit.door)) }

spec fn lettered(letter: Int, doors: [Int]) -> [Int] { doors.map(door => code_of(letter, door)) }

spec fn units_of(buildings: [Building], all_doors: [List<Int>]) -> [Int] {
  last = buildings.last() else return []
  units_of(buildings[..buildings.size - 1], all_doors)
    + lettered(last.letter, all_doors.get(last.layout) else [])
}

proof fn new_layouts_dont_count(
  buildings: [Building],
  earlier: [List<Int>],
  all_doors: [List<Int>],
) {
  require is_plot(buildings, earlier.size),
    earlier.size <= all_doors.size,
    all_doors[..earlier.size] == earlier
  claim units_of(buildings, all_doors) == units_of(buildings, earlier)

  if buildings.size > 0 {
    new_layouts_dont_count(buildings[..buildings.size - 1], earlier, all_doors)
  }
}

proof fn plot_is_flattened(plots: [List<Building>], totals: [Int], id: Int) {
  spec all = plots.flat_map(plot => plot)

  require totals.size > plots.size, totals[0] == 0
  require every at, plot in plots { totals[at + 1] == totals[at] + plot.size }

  claim totals[plots.size] == all.size
  claim if 0 <= id < plots.size {
    0 <= totals[id] and totals[id + 1] <= all.size and all[totals[id]..totals[id + 1]] == plots[id]
  }

  if plots.size > 0 { plot_is_flattened(plots[..plots.size - 1], totals, id) }
}

spec fn Plots.is_made_of(self, plots: [List<Building>], all_doors: [List<Int>]) -> Bool {
  all = plots.flat_map(plot => plot)
  (totals, units) = (@building_totals.values(), @unit_totals.values())
  @layouts.has_just(all_doors)
    and totals.size == plots.size + 1
    and totals[0] == 0
    and @letters.size == all.size
    and @layout_ids.size == all.size
    and units.size == all.size + 1
    and units[0] == 0
    and (every at, plot in plots {
      totals[at + 1] == totals[at] + plot.size and is_plot(plot, all_doors.size)
    })
    and every at, building in all {
      @letters.values()[at] == building.letter
        and @layout_ids.values()[at] == building.layout
        and (building.layout >= all_doors.size
          or units[at + 1] == units[at] + all_doors[building.layout].size)
    }
}

proof fn building_is_packed(
  packed: Plots,
  plots: [List<Building>],
  all_doors: [List<Int>],
  id: Int,
  at: Int,
) {
  spec building = plots[id][at - packed.first_building(id)]

  require packed.is_made_of(plots, all_doors), packed.has_building(id, at)

  claim 0 <= at < packed.letters.size
    and packed.letter(at) == building.letter
    and packed.layout(at) == building.layout
  claim building.layout < all_doors.size
  claim packed.unit_totals.values()[at + 1]
    == packed.unit_totals.values()[at] + all_doors[building.layout].size

  plot_is_flattened(plots, packed.building_totals.values(), id)
}

proof fn packed_plots_are_valid(packed: Plots, plots: [List<Building>], all_doors: [List<Int>]) {
  require packed.is_made_of(plots, all_doors), are_layouts(all_doors)
  require plots.size > lone_house, plots[vacant].is_empty()
  claim packed.is_valid()

  (totals, units) = (packed.building_totals.values(), packed.unit_totals.values())
  plot_is_flattened(plots, totals, 0)
  order.sorted_step_by_step(totals)
  prove every at in 1..units.size { units[at - 1] < units[at] }

  prove every id in 0..plots.size { packed.are_in_order(totals[id], totals[id + 1]) } by {
    buildings_are_in_order(packed, plots, all_doors, id, totals[id + 1])
  }
}

proof fn buildings_are_in_order(
  packed: Plots,
  plots: [List<Building>],
  all_doors: [List<Int>],
  id: Int,
  end: Int,
) {
  require packed.is_made_of(plots, all_doors), 0 <= id < plots.size
  require packed.first_building(id) <= end <= packed.first_building(id + 1)
  decreases end
  claim packed.are_in_order(packed.first_building(id), end)

  plot_is_flattened(plots, packed.building_totals.values(), id)
  if packed.first_building(id) < end {
    buildings_are_in_order(packed, plots, all_doors, id, end - 1)
  }
}

proof fn buildings_expand(
  packed: Plots,
  plots: [List<Building>],
  all_doors: [List<Int>],
  id: Int,
  count: Int,
) {
  spec end = packed.offset(id, packed.first_building(id) + count)

  require packed.is_valid(),
    packed.is_made_of(plots, all_doors),
    0 <= id < plots.size,
    0 <= count <= plots[id].size
  decreases count

  claim 0 <= end <= packed.expanded(id).size
    and packed.expanded(id)[..end] == units_of(plots[id][..count], all_doors)

  if count > 0 {
    at = packed.first_building(id) + count - 1
    buildings_expand(packed, plots, all_doors, id, count - 1)
    building_is_packed(packed, plots, all_doors, id, at)
    building_has(packed, id, at)
  }
}

proof fn packed_plots_read_back(packed: Plots, plots: [List<Building>], all_doors: [List<Int>]) {
  require packed.is_made_of(plots, all_doors), are_layouts(all_doors)
  require plots.size > lone_house, plots[vacant].is_empty()
  claim packed.is_valid()
  claim every id, plot in plots { packed.expanded(id) == units_of(plot, all_doors) } by {
    buildings_expand(packed, plots, all_doors, id, plot.size)
  }

  packed_plots_are_valid(packed, plots, all_doors)
}
