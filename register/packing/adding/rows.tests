import ./samples { row_of }

test "neighbors of one kind make one stretch, even from one side to the other" {
  row = row_of([(2, 1), (4, 1), (8, 1), (10, 2), (1, 2), (3, 1)])
  expect row.sides == Sides { even: 6, odd: 2 }
  expect row.stretches.map(stretch => (stretch.plot, stretch.length))
    == [(0, 1), (1, 2), (0, 1), (1, 1), (2, 2), (1, 1)]
}

// Visits each house number that has a plot, in order.
fn Row.each_plot(self, visit: fn(u32, Size)) {
  var position = 0
  for stretch in @stretches {
    if stretch.plot != vacant {
      for step in 0..stretch.length { visit(@sides.number_at(position + step), stretch.plot) }
    }

    position += stretch.length
  }
}

test "a row comes back from the log with the plots that it was given" (drawn: List<(u32, u16)>) {
  var plots: List<(u32, Size)> = drawn.map(((number, plot)) => (number, Int(plot) + 1))
  plots.sort_by(pair => (pair.0 % 2, pair.0))
  plots.dedup_by(pair => pair.0)

  var log: List<u8> = [9], row = row_of([(7, 7)]), visited = List<(u32, Size)>()
  row_of(plots).save(edit log)
  row.restore(log, 1, proof_only(row_of(plots)))
  row.each_plot((number, plot) => visited.push((number, plot)))
  expect visited == plots
}
