const usual = Costs { run: 16, gap: 6, exception: 16 }

fn row(stretches: [(Int, Int)]) -> List<Stretch> {
  stretches.map(((plot, length)) => Stretch { plot, length })
}

fn cheapest_cover(stretches: [Stretch], costs: Costs) -> List<Size> {
  var planner = Planner.new(3)

  // An earlier street mustn't leave anything behind.
  planner.find_cover(row([(2, 50), (0, 50), (1, 50)]), usual)
  planner.find_cover(stretches, costs)
  copy planner.cover[..stretches.size]
}

test "a short gap stays in its run, and a long one ends it" {
  expect cheapest_cover(row([(1, 9), (0, 5), (1, 9)]), usual) == [1, 1, 1]
  expect cheapest_cover(row([(1, 9), (0, 6), (1, 9)]), usual) == [1, 0, 1]
}

test "an odd plot is an exception, and a terrace of them is a run" {
  expect cheapest_cover(row([(1, 9), (2, 1), (1, 9)]), usual) == [1, 1, 1]
  expect cheapest_cover(row([(1, 9), (2, 3), (1, 9)]), usual) == [1, 2, 1]
}

test "scattered houses need no run" {
  expect cheapest_cover(row([(0, 40), (1, 1), (0, 1 << 31), (1, 1)]), usual) == [0, 0, 0, 0]
  expect cheapest_cover([], usual) == []
}

type Plot = Int where 0 <= it < 3
type Length = Int where 1 <= it <= 3
type Price = Int where 0 <= it <= 12

// What it costs to put each plot in the run that's given for it.
fn price(plots: [Int], runs: [Int], costs: Costs) -> Int {
  var total = 0
  for at, plot in plots {
    if runs[at] != (if at == 0 { 0 } else { runs[at - 1] }) { total += costs.run }
    if plot != runs[at] {
      total += if plot == 0 { costs.gap } else { costs.exception }
    }
  }

  total
}

fn planned_price(stretches: [Stretch], costs: Costs) -> Int {
  var plots = List<Int>(), runs = List<Int>()
  for at, run in cheapest_cover(stretches, costs) {
    plots.grow_by(stretches[at].length, stretches[at].plot)
    runs.grow_by(stretches[at].length, run)
  }

  price(plots, runs, costs)
}

// The digits of `number` in base 3.
fn five_kinds(number: Int) -> List<Int> { List.filled_by(5, place => number / 3.pow(place) % 3) }

test "no plan at all is cheaper, for any row of five plots" {
  costs = each(usual, Costs { run: 3, gap: 2, exception: 3 })
  rows = List.filled_by(243, five_kinds)
  for plots in rows {
    cheapest = rows.map(runs => price(plots, runs, costs)).min()
    expect planned_price(plots.map(plot => Stretch { plot, length: 1 }), costs) == cheapest
  }
}

test "a long row costs what a plot-by-plot search finds" (
  drawn: List<(Plot, Length)>,
  run: Price,
  gap: Price,
  exception: Price,
) {
  // The least that it costs to get this far and be in each kind of run.
  var least: List<Int> = [0, run, run]
  for (plot, length) in drawn {
    for _ in 0..length {
      switched = min(least[0], min(least[1], least[2])) + run
      misfit = if plot == 0 { gap } else { exception }
      least = List.filled_by(3, kind => {
        min(least[kind], switched) + if kind == plot { 0 } else { misfit }
      })
    }
  }

  stretches = drawn.map(((plot, length)) => Stretch { plot, length })
  expect planned_price(stretches, Costs { run, gap, exception }) == least.min()
}
