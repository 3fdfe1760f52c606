// Checks a street's saved bits, and turns them back into a plan.

part of runs

// Makes `plan` the street in these bits, which may have come from a file. Returns whether they're a
// street of `total` addresses that the methods of Runs can rely on.
pub fn read_plan(
  bytes: [u8],
  first_bit: Size,
  end_bit: Size,
  total: Size,
  shapes: Shapes,
  edit plan: Plan,
) -> Bool {
  // Whatever the bits are, a street is only accepted if each of its running totals is right.
  claim if result { plan.is_sound(shapes.counts()) and plan.total == total }
  claim if result {
    has_header(bytes, first_bit) and Runs.read(bytes, first_bit, total).holds(plan)
  }

  if not has_sound_header(bytes, first_bit, end_bit) { return false }
  runs = Runs.read(bytes, first_bit, total)
  if runs.gaps.end_bit() != end_bit { return false }
  (plan.sides, plan.total) = (runs.sides, total)
  runs.merge(total, shapes, edit plan.marks)
}

fn has_sound_header(bytes: [u8], first_bit: Size, end_bit: Size) -> Bool {
  claim if result {
    has_header(bytes, first_bit) and end_bit / 8 + bits.padding <= bytes.size
  }

  fields_bit = first_bit + 2 * width_bits
  if fields_bit > end_bit or bits.padded_size(end_bit) > bytes.size { return false }
  width = bits.field(bytes, first_bit, width_bits)
  if width > max_position_width { return false }
  if bits.field(bytes, first_bit + width_bits, width_bits) > bits.max_width { return false }

  header = Column { bytes, first_bit: fields_bit, width, size: header_fields }
  header.end_bit() <= end_bit and max(header.at(0), header.at(1)) <= sides.max_side_size
}

// Merges the three kinds of mark into one list. Returns whether each is in order and in range, and
// each running total, and the street's own, follows from the marks before it.
inline fn Runs.merge(self, total: Size, shapes: Shapes, edit marks: List<Mark>) -> Bool {
  proved require @runs.is_readable() and @exceptions.is_readable() and @gaps.is_readable()
  claim if result {
    are_tallied(marks, expand(marks, @sides.size()), shapes.counts())
  }

  claim if result {
    total == count_all(expand(marks, @sides.size()), shapes.counts())
  }

  claim if result {
    @has_first(marks, @runs.positions.size, @gaps.size, @exceptions.positions.size)
  }

  marks.clear()
  var runs: Size = 0, gaps: Size = 0, exceptions: Size = 0
  var next_run = upcoming(@runs.positions, 0), next_gap = upcoming(@gaps, 0)
  var next_exception = upcoming(@exceptions.positions, 0)
  var tally = Tally {}
  proof tally_starts(@sides.size(), shapes.counts())
  for _done in 0..@runs.positions.size + @gaps.size + @exceptions.positions.size {
    // The marks so far have the expanded street's running totals, and the tally carries those on.
    invariant tally.sums_up(marks, @sides.size(), shapes.counts())
    invariant runs + gaps + exceptions == _done and @has_first(marks, runs, gaps, exceptions)
    invariant is_next(next_run, @runs.positions, runs) and is_next(next_gap, @gaps, gaps)
    invariant is_next(next_exception, @exceptions.positions, exceptions)
    invariant may_follow(marks, :run, next_run) and may_follow(marks, :gap, next_gap)

    position = min(next_run, min(next_gap, next_exception))
    if position >= @sides.size() { return false }
    before = tally.before(position, total) else return false

    var kind = Kind.gap, spot = Spot { position, plot: vacant, before }, next = 0
    if next_run == position {
      (kind, spot) = (:run, @runs.at(runs))
      runs += 1
      next_run = upcoming(@runs.positions, runs)
      next = next_run
    } else if next_gap == position {
      gaps += 1
      next_gap = upcoming(@gaps, gaps)
      next = next_gap
    } else {
      (kind, spot) = (:exception, @exceptions.at(exceptions))
      exceptions += 1
      next_exception = upcoming(@exceptions.positions, exceptions)
      next = next_exception
    }

    if next <= position or spot.before != before or spot.plot >= shapes.size() { return false }
    units = shapes.unit_count(spot.plot)
    proof {
      mark = Mark { kind, position, plot: spot.plot, before }
      tally_is_exact(tally, marks, @sides.size(), shapes.counts(), position)
      tally_moves_on(tally, marks, mark, @sides.size(), shapes.counts())
    }

    tally = Tally {
      position,
      before,
      units,
      run_units: if kind is :run { units } else { tally.run_units },
    }

    marks.push(Mark { kind, position, plot: spot.plot, before })
  }

  proof tally_is_exact(tally, marks, @sides.size(), shapes.counts(), @sides.size())
  tally.before(@sides.size(), total) == total
}

// Once a column is used up, this is beyond any position.
inline fn upcoming(positions: Column, done: Size) -> Int {
  proved require positions.is_readable()
  claim if done <= positions.size { is_next(result, positions, done) }

  if done < positions.size { positions.at(done) } else { Int.max_value() }
}

// The latest mark, and how many addresses its plot and its run's plot have.
type Tally { position: Size = 0, before: Size = 0, units: Size = 0, run_units: Size = 0 }

// How many addresses come before a position that no later mark does, or none if it's over `total`.
inline fn Tally.before(self, position: Size, total: Size) -> Size? {
  claim if result is some(count) { count == @count_before(position) }

  if position == @position { return @before }
  in_run = try (position - @position - 1).checked_mul(@run_units)
  if in_run > total - @before - @units { none } else { @before + @units + in_run }
}
