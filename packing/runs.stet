// One street, packed as runs, gaps and exceptions, and searched without expanding any of them.
//
//   6 bits      the width of a position
//   6 bits      the width of a plot id
//   5 fields    as wide as a position: the sizes of the even and odd sides, and how many runs,
//               exceptions and gaps there are
//   runs        a column of first positions, one of plot ids, and one of running totals
//   exceptions  the same three columns
//   gaps        a column of positions
//
// A running total is the number of the street's addresses that come before its position, and is as
// wide as the street's own total. No width depends on which records are chosen, so the planner's
// costs are exact.

import ./bits { Column, Width, Writer }
import ./planner { Costs }
import ./plots { Plots, vacant }
import ./rows { Row, Stretch }
import ./sides { Sides }

const width_bits = 6
const header_fields = 5

// A house number that has at least one address.
pub data Occupied { number: u32, plot: Size }

// A position, the plot that's there, and how many of the street's addresses come before it.
pub data Spot { position: Size, plot: Size, before: Int }

type Widths { position: Width, plot: Width, total: Width }

// Appends a street, and returns how many addresses it has.
pub fn write(row: Row, plots: Plots, edit writer: Writer) -> Size {
  sides = row.sides
  total = row.stretches.sum(stretch => stretch.length * plots.unit_count(stretch.plot))
  widths = Widths {
    position: bits.width_of(sides.size()),
    plot: bits.width_of(row.stretches.map(stretch => stretch.plot).max() else vacant),
    total: bits.width_of(total),
  }

  plan = cheapest_plan(row.stretches, widths, plots)
  writer.put(widths.position, width_bits)
  writer.put(widths.plot, width_bits)
  for count in [sides.even, sides.odd, plan.runs.size, plan.exceptions.size, plan.gaps.size] {
    writer.put(count, widths.position)
  }

  write_spots(plan.runs, widths, edit writer)
  write_spots(plan.exceptions, widths, edit writer)
  for gap in plan.gaps { writer.put(gap, widths.position) }
  total
}

fn write_spots(spots: [Spot], widths: Widths, edit writer: Writer) {
  for spot in spots { writer.put(spot.position, widths.position) }
  for spot in spots { writer.put(spot.plot, widths.plot) }
  for spot in spots { writer.put(spot.before, widths.total) }
}

type Plan { runs: List<Spot> = [], exceptions: List<Spot> = [], gaps: List<Size> = [] }

fn cheapest_plan(stretches: [Stretch], widths: Widths, plots: Plots) -> Plan {
  spot_bits = widths.position + widths.plot + widths.total
  costs = Costs { run: spot_bits, gap: widths.position, exception: spot_bits }
  cover = planner.cheapest_cover(stretches, costs)

  var plan = Plan {}, run_plot = vacant, position = 0, before = 0
  for index, stretch in stretches {
    if cover[index] != run_plot {
      run_plot = cover[index]
      plan.runs.push(Spot { position, plot: run_plot, before })
    }

    units = plots.unit_count(stretch.plot)
    if stretch.plot != run_plot {
      for step in 0..stretch.length {
        spot = Spot { position: position + step, plot: stretch.plot, before: before + step * units }
        if spot.plot == vacant { plan.gaps.push(spot.position) } else { plan.exceptions.push(spot) }
      }
    }

    position += stretch.length
    before += stretch.length * units
  }

  plan
}

// A view of a street's runs, or of its exceptions.
type Spots { positions: Column, plots: Column, totals: Column }

inline fn Spots.read(bytes: [u8], first_bit: Size, size: Size, widths: Widths) -> Spots {
  positions = Column { bytes, first_bit, width: widths.position, size }
  plots = Column { bytes, first_bit: positions.end_bit(), width: widths.plot, size }
  totals = Column { bytes, first_bit: plots.end_bit(), width: widths.total, size }
  Spots { positions, plots, totals }
}

inline fn Spots.at(self, index: Size) -> Spot {
  Spot { position: @positions.at(index), plot: @plots.at(index), before: @totals.at(index) }
}

// A view of a packed street.
pub type Runs { pub readonly sides: Sides, runs: Spots, exceptions: Spots, gaps: Column }

// `total` is what `write` returned.
pub inline fn Runs.read(bytes: [u8], first_bit: Size, total: Size) -> Runs {
  widths = Widths {
    position: bits.field(bytes, first_bit, width_bits),
    plot: bits.field(bytes, first_bit + width_bits, width_bits),
    total: bits.width_of(total),
  }

  width = widths.position
  header = Column { bytes, first_bit: first_bit + 2 * width_bits, width, size: header_fields }
  runs = Spots.read(bytes, header.end_bit(), header.at(2), widths)
  exceptions = Spots.read(bytes, runs.totals.end_bit(), header.at(3), widths)
  gaps = Column { bytes, first_bit: exceptions.totals.end_bit(), width, size: header.at(4) }
  Runs { sides: Sides { even: header.at(0), odd: header.at(1) }, runs, exceptions, gaps }
}

// Returns the spot at a position, which may be the one just past the end.
pub inline fn Runs.spot_at(self, position: Size, plots: Plots) -> Spot {
  exceptions = @exceptions.positions.count_up_to(position)
  if exceptions > 0 and @exceptions.positions.at(exceptions - 1) == position {
    return @exceptions.at(exceptions - 1)
  }

  start = @plain_start(@runs.positions.count_up_to(position), exceptions, plots)
  gaps = @gaps_before(position)
  is_gap = gaps < @gaps.size and @gaps.at(gaps) == position
  filled = position - start.position - (gaps - @gaps_before(start.position))
  Spot {
    position,
    plot: if is_gap or position == @sides.size() { vacant } else { start.plot },
    before: start.before + filled * plots.unit_count(start.plot),
  }
}

// Returns the spot of the address that has `index` of the street's addresses before it.
pub inline fn Runs.spot_of(self, index: Size, plots: Plots) -> Spot {
  exceptions = @exceptions.totals.count_up_to(index)
  start = @plain_start(@runs.totals.count_up_to(index), exceptions, plots)
  if index < start.before { return @exceptions.at(exceptions - 1) }

  units = plots.unit_count(start.plot)
  filled = (index - start.before) / units

  // Numbering the positions as if there were no gaps shows which gaps lie before the address.
  earlier_gaps = @gaps_before(start.position)
  target = start.position - earlier_gaps + filled
  gaps = bits.partition_point(earlier_gaps, @gaps.size, gap => @gaps.at(gap) - gap <= target)
  Spot { position: target + gaps, plot: start.plot, before: start.before + filled * units }
}

// Returns up to `count` occupied numbers on the same side as `number`, the closest first, and the
// lower first in a tie. It steps by serial numbers, so it crosses any vacant stretch in one search.
pub fn Runs.closest(self, number: u32, count: Size, plots: Plots) -> List<Occupied> {
  (start, end) = @sides.range(number)
  side = (@spot_at(start, plots).before, @spot_at(end, plots).before)
  target = start + Int(number / 2)  // This may be past the end of the side.
  split = @spot_at(min(target, end), plots).before

  var found = List<Occupied>()
  var below = @spot_within(side, split - 1, plots), above = @spot_within(side, split, plots)
  while found.size < count {
    spot = closer(below, above, target) else break
    found.push(Occupied { number: @sides.number_at(spot.position), plot: spot.plot })
    if spot.position < target {
      below = @spot_within(side, spot.before - 1, plots)
    } else {
      above = @spot_within(side, spot.before + plots.unit_count(spot.plot), plots)
    }
  }

  found
}

fn Runs.spot_within(self, range: (Size, Size), index: Int, plots: Plots) -> Spot? {
  if range.0 <= index < range.1 { @spot_of(index, plots) } else { none }
}

fn closer(below: Spot?, above: Spot?, target: Size) -> Spot? {
  low = below else return above
  high = above else return below
  if target - low.position <= high.position - target { low } else { high }
}

// Returns where the plain part of a run starts, once this many runs have begun and this many
// exceptions have passed. From there to the next of either, every position but the gaps has the
// result's plot.
inline fn Runs.plain_start(self, runs: Size, exceptions: Size, plots: Plots) -> Spot {
  run = if runs > 0 { @runs.at(runs - 1) } else { Spot { position: 0, plot: vacant, before: 0 } }
  if exceptions == 0 or @exceptions.positions.at(exceptions - 1) < run.position { return run }

  exception = @exceptions.at(exceptions - 1)
  before = exception.before + plots.unit_count(exception.plot)
  Spot { position: exception.position + 1, plot: run.plot, before }
}

inline fn Runs.gaps_before(self, position: Size) -> Size { @gaps.count_up_to(position - 1) }

// Whether these bits, which may have come from a file, are a street of `total` addresses that the
// methods of Runs can rely on.
pub fn is_sound(bytes: [u8], first_bit: Size, end_bit: Size, total: Size, plots: Plots) -> Bool {
  if not has_sound_header(bytes, first_bit, end_bit) { return false }
  runs = Runs.read(bytes, first_bit, total)
  runs.gaps.end_bit() == end_bit and runs.is_in_range(plots) and runs.adds_up_to(total, plots)
}

fn has_sound_header(bytes: [u8], first_bit: Size, end_bit: Size) -> Bool {
  fields_bit = first_bit + 2 * width_bits
  if fields_bit > end_bit or bits.padded_size(end_bit) > bytes.size { return false }
  width = bits.field(bytes, first_bit, width_bits)
  if width > bits.width_of(2 * sides.max_side_size) { return false }
  if bits.field(bytes, first_bit + width_bits, width_bits) > bits.max_width { return false }

  header = Column { bytes, first_bit: fields_bit, width, size: header_fields }
  header.end_bit() <= end_bit and max(header.at(0), header.at(1)) <= sides.max_side_size
}

fn Runs.is_in_range(self, plots: Plots) -> Bool {
  for spots in [@runs, @exceptions] {
    if not spots.positions.rises_below(@sides.size()) { return false }
    for index in 0..spots.plots.size {
      if spots.plots.at(index) >= plots.size() { return false }
    }
  }

  @gaps.rises_below(@sides.size())
}

// Whether each running total, and the street's own, follows from the records before it.
fn Runs.adds_up_to(self, total: Size, plots: Plots) -> Bool {
  for run in 0..@runs.positions.size {
    spot = @runs.at(run)
    exceptions = @exceptions.positions.count_up_to(spot.position - 1)
    if not @leads_to(@plain_start(run, exceptions, plots), spot, plots) { return false }
  }

  for exception in 0..@exceptions.positions.size {
    spot = @exceptions.at(exception)
    runs = @runs.positions.count_up_to(spot.position)
    if not @leads_to(@plain_start(runs, exception, plots), spot, plots) { return false }
  }

  last = @plain_start(@runs.positions.size, @exceptions.positions.size, plots)
  @leads_to(last, Spot { position: @sides.size(), plot: vacant, before: total }, plots)
}

fn Runs.leads_to(self, start: Spot, end: Spot, plots: Plots) -> Bool {
  gaps = @gaps_before(end.position) - @gaps_before(start.position)
  filled = end.position - start.position - gaps
  filled.checked_mul(plots.unit_count(start.plot)) == end.before - start.before
}
