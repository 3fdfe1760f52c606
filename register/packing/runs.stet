// One street, packed as runs, gaps and exceptions, and searched without expanding any of them.
//
//   6 bits      the width of a position
//   6 bits      the width of a plot id
//   5 fields    as wide as a position: the sizes of the even and odd sides, and how many runs,
//               exceptions and gaps there are
//   runs        a column of first positions, one of plot ids, and one of running totals
//   exceptions  the same three columns
//   gaps        a column of positions
//
// A running total is the number of the street's addresses that come before its position, and is as
// wide as the street's own total. No width depends on which marks are chosen, so the planner's
// costs are exact.

part runs_loading, runs_writing, proofs/runs, proofs/runs_loading, proofs/runs_writing

import cursor/low_bits
import ../offers { Offers, View }
import ./bits { Column, Section, Width, Writer }
import ./marks { Kind, Mark, Plan, Spot, are_tallied, expand, latest_run, of_kind }
import ./order { count_up_to }
import ./plots { vacant }
import ./shapes { Shapes }
import ./sides { Sides }
import ./tallies { count_all, count_before, position_with, units_on }

const width_bits = 6
const header_fields = 5

// A position's width has to hold the size of both sides together, which may be 2^32.
const max_position_width = bits.width_of(2 * sides.max_side_size)

// No real street comes near these. They only show the prover that three columns of the widest
// fields still end at a bit whose number fits in a Size, which goes up to 2^56.
const max_first_bit = 1 << 54
const max_spot_count = 1 << 48

type Widths { position: Width, plot: Width, total: Width }

// A view of a street's runs, or of its exceptions.
type Spots { positions: Column, plots: Column, totals: Column }

inline fn Spots.read(bytes: [u8], first_bit: Size, size: Size, widths: Widths) -> Spots {
  proved require first_bit <= max_first_bit and size <= max_spot_count
  claim never panics
  claim result.totals.first_bit + result.totals.size * result.totals.width
    <= first_bit + 3 * bits.max_width * size

  positions = Column { bytes, first_bit, width: widths.position, size }
  plots = Column { bytes, first_bit: positions.end_bit(), width: widths.plot, size }
  totals = Column { bytes, first_bit: plots.end_bit(), width: widths.total, size }
  Spots { positions, plots, totals }
}

inline fn Spots.at(self, index: Size) -> Spot {
  proved require @is_readable()
  claim result.position == @positions.values()[index]
  claim result.plot == @plots.values()[index] and result.before == @totals.values()[index]

  Spot { position: @positions.at(index), plot: @plots.at(index), before: @totals.at(index) }
}

// A view of a packed street.
pub type Runs { pub readonly sides: Sides, runs: Spots, exceptions: Spots, gaps: Column }

// An exception overrides a gap, and a gap overrides the latest run.
spec fn Runs.plot_at(self, position: Int) -> Int {
  opaque

  exception = count_up_to(@exceptions.positions.values(), position) - 1
  if @exceptions.positions.values().get(exception) == position {
    @exceptions.plots.values().get(exception) else vacant
  } else if @gaps.values().get(@gap_count(position)) == position {
    vacant
  } else {
    @runs.plots.values().get(count_up_to(@runs.positions.values(), position) - 1) else vacant
  }
}

// How many gaps come before a position.
spec fn Runs.gap_count(self, position: Int) -> Int { count_up_to(@gaps.values(), position - 1) }

// The expanded street that the columns stand for.
pub spec fn Runs.row(self) -> [Int] {
  opaque

  claim result.size == @sides.size()

  range_list(0, @sides.size()).map(position => @plot_at(position))
}

// Whether the columns are in order, and have the expanded street's running totals.
pub spec fn Runs.is_sound(self, counts: [Int]) -> Bool {
  opaque

  @runs.are_tallied(@row(), counts)
    and @exceptions.are_tallied(@row(), counts)
    and @gaps.is_readable()
    and order.is_rising(@gaps.values())
    and count_all(@row(), counts) <= 1 << 56
}

spec fn Spots.are_tallied(self, row: [Int], counts: [Int]) -> Bool {
  @positions.is_readable()
    and @plots.is_readable()
    and @totals.is_readable()
    and @plots.size == @positions.size
    and @totals.size == @positions.size
    and order.is_rising(@positions.values())
    and every at in 0..@positions.size {
      @positions.values()[at] < row.size
        and @plots.values()[at] < counts.size
        and @totals.values()[at] == count_before(row, counts, @positions.values()[at])
    }
}

// Whether the columns have just this plan's marks.
pub spec fn Runs.holds(self, plan: Plan) -> Bool {
  @sides == plan.sides
    and @has_first(plan.marks, @runs.positions.size, @gaps.size, @exceptions.positions.size)
}

// Whether the marks are the first so many runs, gaps and exceptions.
spec fn Runs.has_first(self, marks: [Mark], runs: Int, gaps: Int, exceptions: Int) -> Bool {
  opaque

  @runs.has_first(of_kind(marks, :run), runs)
    and @exceptions.has_first(of_kind(marks, :exception), exceptions)
    and of_kind(marks, :gap).size == gaps
    and every at, gap in of_kind(marks, :gap) { @gaps.values().get(at) == gap.position }
}

spec fn Spots.has_first(self, marks: [Mark], count: Int) -> Bool {
  marks.size == count and every at, mark in marks { @has_at(at, mark) }
}

spec fn Spots.has_at(self, at: Int, mark: Mark) -> Bool {
  @positions.values().get(at) == mark.position
    and @plots.values().get(at) == mark.plot
    and @totals.values().get(at) == mark.before
}

// Whether the bytes have a whole header here, and its numbers are in range.
pub spec fn has_header(bytes: [u8], first_bit: Int) -> Bool {
  width = low_bits.number_at(bytes, first_bit, width_bits)
  fields = bits.fields_at(bytes, first_bit + 2 * width_bits, width, header_fields)
  width <= max_position_width
    and low_bits.number_at(bytes, first_bit + width_bits, width_bits) <= bits.max_width
    and (first_bit + 2 * width_bits + header_fields * width) / 8 + bits.padding <= bytes.size
    and max(fields[0], fields[1]) <= sides.max_side_size
}

// `total` is how many addresses the street has.
internal inline fn Runs.read(bytes: [u8], first_bit: Size, total: Size) -> Runs {
  require total < 1 << bits.max_width
  proved require has_header(bytes, first_bit)
  claim never panics

  widths = Widths {
    position: bits.field(bytes, first_bit, width_bits),
    plot: bits.field(bytes, first_bit + width_bits, width_bits),
    total: bits.width_of(total),
  }

  width = widths.position
  header = Column { bytes, first_bit: first_bit + 2 * width_bits, width, size: header_fields }
  proof bits.fields_fit(bytes, header.first_bit, width, header_fields, max_position_width)
  runs = Spots.read(bytes, header.end_bit(), header.at(2), widths)
  exceptions = Spots.read(bytes, runs.totals.end_bit(), header.at(3), widths)
  gaps = Column { bytes, first_bit: exceptions.totals.end_bit(), width, size: header.at(4) }
  Runs { sides: Sides { even: header.at(0), odd: header.at(1) }, runs, exceptions, gaps }
}

// Returns the spot at a position, which may be the one just past the end.
internal inline fn Runs.spot_at(self, position: Size, shapes: Shapes) -> Spot {
  proved require @is_sound(shapes.counts()) and position <= @sides.size()
  claim never panics
  claim terminates

  // It has the expanded street's plot and running total, even in the middle of a run.
  claim result.position == position and result.plot == (@row().get(position) else vacant)
  claim result.before == count_before(@row(), shapes.counts(), position)

  proof {
    columns_are_sorted(self, shapes.counts())
    spot_follows(self, shapes.counts(), position)
    stays_in_range(self, shapes.counts(), position)
  }

  exceptions = @exceptions.positions.count_up_to(position)
  if exceptions > 0 and @exceptions.positions.at(exceptions - 1) == position {
    return @exceptions.at(exceptions - 1)
  }

  start = @uniform_start(@runs.positions.count_up_to(position), exceptions, shapes)
  gaps = @gaps_before(position)
  is_gap = gaps < @gaps.size and @gaps.at(gaps) == position
  filled = position - start.position - (gaps - @gaps_before(start.position))
  prove start.plot < shapes.size() and filled == @filled(start.position, position)
  units = shapes.unit_count(start.plot)
  prove start.before + filled * units == count_before(@row(), shapes.counts(), position)
  prove 0 <= start.before <= 1 << 56 and 0 <= filled * units <= 1 << 56
  Spot {
    position,
    plot: if is_gap or position == @sides.size() { vacant } else { start.plot },
    before: start.before + filled * units,
  }
}

// Returns the spot of the address that has `index` of the street's addresses before it.
internal inline fn Runs.spot_of(self, index: Size, shapes: Shapes) -> Spot {
  proved require @is_sound(shapes.counts()) and index < count_all(@row(), shapes.counts())
  claim never panics
  claim terminates
  claim result.position == position_with(@row(), shapes.counts(), index)
  claim result.is_in(@row(), shapes.counts())

  spec position = position_with(@row(), shapes.counts(), index)
  proof {
    columns_are_sorted(self, shapes.counts())
    totals_pass_same_spots(self, shapes.counts(), index)
    spot_follows(self, shapes.counts(), position)
    stays_in_range(self, shapes.counts(), position)
  }

  exceptions = @exceptions.totals.count_up_to(index)
  start = @uniform_start(@runs.totals.count_up_to(index), exceptions, shapes)
  prove start.before == @start_at(position, shapes.counts()).before
  prove exceptions > 0 or start.before <= index
  if index < start.before { return @exceptions.at(exceptions - 1) }

  prove start.plot < shapes.size()
  units = shapes.unit_count(start.plot)
  proof {
    prove start.position <= position and start.plot == @row()[position]
    offset = index - count_before(@row(), shapes.counts(), position)
    division_is_unique(index - start.before, units, @filled(start.position, position), offset)
  }

  prove units > 0 and start.before >= 0
  filled = (index - start.before) / units
  Spot {
    position: @skip_gaps(start.position, filled, proof_only(position)),
    plot: start.plot,
    before: start.before + filled * units,
  }
}

// Returns the position that isn't a gap, and has `filled` such positions between `start` and it.
inline fn Runs.skip_gaps(self, start: Size, filled: Int, answer: ProofOnly<Int>) -> Size {
  proved require @gaps.is_readable() and order.is_rising(@gaps.values())
  proved require start <= answer < @sides.size() and filled == @filled(start, answer)
  proved require @gaps.values().get(@gap_count(answer)) != answer
  claim never panics
  claim terminates
  claim result == answer

  proof {
    early_gaps_come_first(self, answer)
    bits.column_reads(@gaps)
  }

  // Numbering the positions as if there were no gaps shows which gaps lie before the address.
  earlier_gaps = @gaps_before(start)
  target = start - earlier_gaps + filled
  prove target == answer - @gap_count(answer) and earlier_gaps <= @gap_count(answer)
  gaps = bits.partition_point(earlier_gaps, @gaps.size, gap => @gaps.at(gap) - gap <= target)
  prove gaps == @gap_count(answer)
  target + gaps
}

// Fills `offered` with the closest houses on the typed number's side, or with all that there are.
// It steps by serial numbers, so it crosses any vacant stretch in one search.
internal fn Runs.offer_closest(self, shapes: Shapes, edit offered: Offers) {
  spec view = View { typed: old offered.typed, sides: @sides, row: @row(), shapes }

  proved require @is_sound(shapes.counts()) and offered.houses.is_empty()
  claim offered.count == old offered.count and offered.are_complete(view)

  (start, end) = @sides.range(offered.typed.digits)
  side = (@spot_at(start, shapes).before, @spot_at(end, shapes).before)
  target = start + Int(offered.typed.digits / 2)  // This may be past the end of the side.
  split = @spot_at(min(target, end), shapes).before

  var below = @spot_within(side, split - 1, shapes), above = @spot_within(side, split, shapes)
  spec var reached = 0  // Every house that's fewer steps away than this has been offered.
  proof tallies.next_occupied(@row(), shapes.counts(), start, min(target, end), end)
  while below is not none or above is not none {
    spec low = below?.position else start - 1
    spec high = above?.position else end

    invariant if below is some(spot) {
      spot.position >= start and spot.is_in(@row(), shapes.counts())
    }

    invariant if above is some(spot) { spot.position < end and spot.is_in(@row(), shapes.counts()) }
    invariant offered.reach(view, reached) and view.are_next(low, high, reached)

    proof offers.search_goes_on(offered, view, low, high, reached)
    down = if below is some(spot) { target - spot.position } else { sides.max_side_size }
    up = if above is some(spot) { spot.position - target } else { sides.max_side_size }
    lower = if below is some(spot) and down <= up { shapes.letters(spot.plot) } else { 0 }
    upper = if above is some(spot) and up <= down { shapes.letters(spot.plot) } else { 0 }
    offered.add(2 * min(down, up), lower, upper, proof_only(view))
    if offered.is_full() { return }

    spec reached = min(down, up) + 1
    proof {
      if low >= start {
        tallies.next_occupied(@row(), shapes.counts(), start, low, end)
      }

      if high < end {
        tallies.next_occupied(@row(), shapes.counts(), start, high + 1, end)
      }
    }

    if below is some(spot) and down <= up { below = @spot_within(side, spot.before - 1, shapes) }
    if above is some(spot) and up <= down {
      above = @spot_within(side, spot.before + shapes.unit_count(spot.plot), shapes)
    }
  }

  proof offers.search_goes_on(offered, view, start - 1, end, reached)
}

fn Runs.spot_within(self, range: (Size, Size), index: Int, shapes: Shapes) -> Spot? {
  proved require @is_sound(shapes.counts()) and range.1 <= count_all(@row(), shapes.counts())
  claim (result is not none) == (range.0 <= index < range.1)
  claim if result is some(spot) {
    spot.position == position_with(@row(), shapes.counts(), index)
      and spot.is_in(@row(), shapes.counts())
  }

  if range.0 <= index < range.1 { @spot_of(index, shapes) } else { none }
}

// Returns where the uniform part of a run starts, once this many runs have begun and this many
// exceptions have passed. From there to the next of either, every position but the gaps has the
// result's plot.
inline fn Runs.uniform_start(self, runs: Size, exceptions: Size, shapes: Shapes) -> Spot {
  spec start = @start_after(runs, exceptions, shapes.counts())

  proved require @is_sound(shapes.counts())
  proved require runs <= @runs.positions.size and exceptions <= @exceptions.positions.size
  claim never panics
  claim terminates
  claim result.plot < shapes.size() and 0 <= result.before <= 1 << 57
  claim result.position == start.position
    and result.plot == start.plot
    and result.before == start.before

  run = if runs > 0 { @runs.at(runs - 1) } else { Spot { position: 0, plot: vacant, before: 0 } }
  if exceptions == 0 or @exceptions.positions.at(exceptions - 1) < run.position { return run }

  exception = @exceptions.at(exceptions - 1)
  before = exception.before + shapes.unit_count(exception.plot)
  Spot { position: exception.position + 1, plot: run.plot, before }
}

inline fn Runs.gaps_before(self, position: Size) -> Size {
  proved require is_searchable(@gaps)

  @gaps.count_up_to(position - 1)
}
