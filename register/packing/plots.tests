const house = Unit { letter: 0, door: 0 }
const annex = Unit { letter: 1, door: 0 }

test "a repeated plot is stored once, and the commonest gets the lowest id" {
  var catalog = Catalog.new()
  rare = catalog.add([house, annex])
  common = catalog.add([annex])
  expect catalog.add([annex]) == common
  lone = catalog.add([house])

  (plots, ids) = catalog.finish()
  expect [ids[vacant], ids[lone], ids[common], ids[rare]] == [0, 1, 2, 3]
  expect List.filled_by(4, plot => plots.unit_count(plot)) == [0, 1, 1, 2]
  expect plots.index_of(vacant, house) is none
}

test "buildings with different letters share a layout" {
  var catalog = Catalog.new()
  _ = catalog.add([Unit { letter: 1, door: 28 }, Unit { letter: 2, door: 28 }])
  _ = catalog.add([Unit { letter: 0, door: 28 }])
  expect catalog.layouts.keys() == [[0], [28]]
}

// There are 16 units, and a bit of each mask says whether a plot has one.
test "plots agree with lists of units" (masks: List<u16>) {
  units = List.filled_by(16, bit => Unit { letter: bit / 4, door: bit % 4 })
  lists = masks.map(mask => units.filter(unit => (mask >> (unit.letter * 4 + unit.door)) & 1 == 1))
  var catalog = Catalog.new()
  drafts = lists.map(list => catalog.add(list))
  (plots, ids) = catalog.finish()
  expect plots.is_sound()

  for at, list in lists {
    plot = ids[drafts[at]]
    expect List.filled_by(plots.unit_count(plot), index => plots.unit_at(plot, index)) == list
    for unit in units { expect plots.index_of(plot, unit) == list.find(unit) }
  }
}

test "a plot with a bad letter, layout or total isn't sound" {
  var catalog = Catalog.new()
  _ = catalog.add([house, annex])
  good = catalog.finish().0
  expect good.is_sound()
  expect not Plots { ..good, building_totals: Packed.totals_of([1, 1, 1]) }.is_sound()
  expect not Plots { ..good, letters: Packed.of([0, 0, each(0, 27)]) }.is_sound()
  expect not Plots { ..good, letters: Packed.of([1, 0, 1]) }.is_sound()
  expect not Plots { ..good, layout_ids: Packed.of([0, 0, 1]) }.is_sound()
  expect not Plots { ..good, unit_totals: Packed.totals_of([1, 1, 2]) }.is_sound()
}
