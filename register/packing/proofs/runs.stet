part of runs

spec data Start { position: Int, plot: Int, before: Int }

// What `uniform_start` returns.
spec fn Runs.start_after(self, runs: Int, exceptions: Int, counts: [Int]) -> Start {
  opaque

  run = @runs.start(runs - 1)
  exception = @exceptions.start(exceptions - 1)
  if exceptions == 0 or exception.position < run.position { return run }
  Start {
    position: exception.position + 1,
    plot: run.plot,
    before: exception.before + units_on(exception.plot, counts),
  }
}

spec fn Spots.start(self, index: Int) -> Start {
  Start {
    position: @positions.values().get(index) else 0,
    plot: @plots.values().get(index) else vacant,
    before: @totals.values().get(index) else 0,
  }
}

// How many positions in start..end aren't gaps.
spec fn Runs.filled(self, start: Int, end: Int) -> Int {
  end - start - (@gap_count(end) - @gap_count(start))
}

spec fn is_searchable(column: Column) -> Bool {
  column.is_readable() and order.is_sorted(column.values())
}

proof fn totals_are_sorted(spots: Spots, row: [Int], counts: [Int]) {
  require spots.are_tallied(row, counts)
  claim order.is_sorted(spots.totals.values())
}

proof fn columns_are_sorted(street: Runs, counts: [Int]) {
  require street.is_sound(counts)
  claim is_searchable(street.runs.positions), is_searchable(street.runs.totals)
  claim is_searchable(street.exceptions.positions), is_searchable(street.exceptions.totals)
  claim is_searchable(street.gaps), order.is_rising(street.gaps.values())

  totals_are_sorted(street.runs, street.row(), counts)
}

proof fn totals_pass_same(spots: Spots, row: [Int], counts: [Int], index: Int) {
  require spots.are_tallied(row, counts), 0 <= index < count_all(row, counts)
  claim count_up_to(spots.totals.values(), index)
    == count_up_to(spots.positions.values(), position_with(row, counts, index))
}

proof fn totals_pass_same_spots(street: Runs, counts: [Int], index: Int) {
  spec position = position_with(street.row(), counts, index)

  require street.is_sound(counts), 0 <= index < count_all(street.row(), counts)

  claim count_up_to(street.runs.totals.values(), index)
    == count_up_to(street.runs.positions.values(), position)
  claim count_up_to(street.exceptions.totals.values(), index)
    == count_up_to(street.exceptions.positions.values(), position)

  totals_pass_same(street.runs, street.row(), counts, index)
  totals_pass_same(street.exceptions, street.row(), counts, index)
}

proof fn one_more_position(values: [Int], position: Int) {
  spec earlier = count_up_to(values, position - 1)

  require order.is_rising(values)

  claim count_up_to(values, position) == earlier + Int(values.get(earlier) == position)
}

// Where every position is a gap or has one kind of plot, those can be counted by multiplying.
proof fn count_filled(street: Runs, counts: [Int], start: Int, end: Int, plot: Int) {
  require order.is_rising(street.gaps.values()), 0 <= start <= end <= street.sides.size()
  require every at in start..end {
    street.row()[at]
      == if street.gaps.values().get(street.gap_count(at)) == at { vacant } else { plot }
  }

  decreases end - start
  claim count_before(street.row(), counts, end)
    == count_before(street.row(), counts, start)
      + street.filled(start, end) * units_on(plot, counts)

  if start < end {
    count_filled(street, counts, start, end - 1, plot)
    one_more_position(street.gaps.values(), end - 1)
  }
}

// Between a start and a position that has no later one, only gaps differ from the run.
proof fn uniform_part_has_one_plot(street: Runs, counts: [Int], position: Int, at: Int) {
  spec start = street.start_at(position, counts)

  require order.is_sorted(street.runs.positions.values()),
    order.is_sorted(street.exceptions.positions.values())
  require start.position <= at <= position, 0 <= at < street.sides.size()

  claim street.row()[at]
    == if street.gaps.values().get(street.gap_count(at)) == at { vacant } else { start.plot }
}

spec fn Runs.start_at(self, position: Int, counts: [Int]) -> Start {
  @start_after(
    count_up_to(@runs.positions.values(), position),
    count_up_to(@exceptions.positions.values(), position),
    counts,
  )
}

proof fn start_is_tallied(street: Runs, counts: [Int], position: Int) {
  spec start = street.start_at(position, counts)
  spec last = count_up_to(street.exceptions.positions.values(), position) - 1

  require street.is_sound(counts), 0 <= position <= street.sides.size()

  claim start.before == count_before(street.row(), counts, start.position)
  claim if street.exceptions.positions.values().get(last) == position {
    start.position == position + 1
      and position < street.sides.size()
      and street.exceptions.plots.values().get(last) == street.row()[position]
      and street.exceptions.totals.values().get(last)
        == count_before(street.row(), counts, position)
  } else {
    0 <= start.position <= position
  }
}

// A position is an exception, or else its plot and running total follow from the start before it.
proof fn spot_follows(street: Runs, counts: [Int], position: Int) {
  spec start = street.start_at(position, counts)
  spec last = count_up_to(street.exceptions.positions.values(), position) - 1
  spec before = count_before(street.row(), counts, position)
  spec is_gap = street.gaps.values().get(street.gap_count(position)) == position

  require street.is_sound(counts), 0 <= position <= street.sides.size()

  claim if street.exceptions.positions.values().get(last) == position {
    position < street.sides.size()
      and start.before == before + units_on(street.row()[position], counts)
      and street.exceptions.plots.values().get(last) == street.row()[position]
      and street.exceptions.totals.values().get(last) == before
  } else {
    0 <= start.position <= position
      and start.before <= before
      and before
        == start.before + street.filled(start.position, position) * units_on(start.plot, counts)
      and (position == street.sides.size()
        or street.row()[position] == if is_gap { vacant } else { start.plot })
  }

  first = street.start_at(position, counts)
  start_is_tallied(street, counts, position)
  if first.position <= position {
    prove every at in first.position..min(position + 1, street.sides.size()) {
      street.row()[at]
        == if street.gaps.values().get(street.gap_count(at)) == at { vacant } else { first.plot }
    } by {
      uniform_part_has_one_plot(street, counts, position, at)
    }

    count_filled(street, counts, first.position, position, first.plot)
  }
}

proof fn gaps_spread_out(gaps: [Int], first: Int, second: Int) {
  require order.is_rising(gaps), 0 <= first <= second < gaps.size
  decreases second - first
  claim gaps[first] - first <= gaps[second] - second

  if first < second { gaps_spread_out(gaps, first, second - 1) }
}

proof fn early_gaps_come_first(street: Runs, position: Int) {
  spec gaps = street.gaps.values()
  spec count = street.gap_count(position)

  require order.is_rising(gaps), gaps.get(count) != position

  claim every gap in 0..gaps.size { (gaps[gap] - gap <= position - count) == (gap < count) } by {
    if gap < count { gaps_spread_out(gaps, gap, count - 1) }
  }
}

proof fn stays_in_range(street: Runs, counts: [Int], position: Int) {
  require street.is_sound(counts), 0 <= position <= street.sides.size()
  claim count_before(street.row(), counts, position) <= 1 << 56 and street.exceptions.is_readable()
}
