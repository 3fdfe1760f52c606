import ./plots { Catalog }

test "every plot of three buildings with three doors has the answers that the tables give" {
  letters: List<LetterCode> = [0, 1, 26]
  units = List.filled_by(9, bit => Unit { letter: letters[bit / 3], door: bit % 3 })
  var catalog = Catalog.new()
  for mask in 0..1 << 9 {
    _ = catalog.add(
      List.filled_by(9, bit => bit).filter(bit => (mask >> bit) & 1 == 1).map(bit => units[bit])
    )
  }

  shapes = Shapes.of(catalog.finish().0)
  tables = shapes.plots
  for plot in 0..tables.size() {
    expect shapes.unit_count(plot) == tables.unit_count(plot)
    for index in 0..tables.unit_count(plot) {
      expect shapes.unit_at(plot, index) == tables.unit_at(plot, index)
    }

    for unit in units + [Unit { letter: 2, door: 0 }] {
      expect shapes.index_of(plot, unit) == tables.index_of(plot, unit)
      doors = tables.doors(plot, unit.letter)
      expect shapes.apartments(plot, unit.letter)
        == doors.map(found => found.filter_map(layouts.apartment_of))
    }
  }
}

test "a building on either side of the largest grid finds its last door" {
  size = each(grids.max_size, grids.max_size + 1)
  var catalog = Catalog.new()
  plot = catalog.add(List.filled_by(size, door => Unit { letter: 0, door }))
  shapes = Shapes.of(catalog.finish().0)
  expect shapes.index_of(plot, Unit { letter: 0, door: size - 1 }) == size - 1
  expect shapes.index_of(plot, Unit { letter: 0, door: size }) is none
}
