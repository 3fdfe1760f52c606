import ./adding/rows { Row }
import ./adding/samples { Length, Plot, digits_of, plan_of, sample_shapes, street_of }

// Returns how many addresses the street has.
fn write_row(row: Row, shapes: Shapes, edit writer: Writer) -> Size {
  plan = plan_of(row, shapes)
  write(plan, edit writer)
  plan.total
}

fn is_sound(bytes: [u8], first_bit: Size, end_bit: Size, total: Size, shapes: Shapes) -> Bool {
  var plan = Plan {}
  read_plan(bytes, first_bit, end_bit, total, shapes, edit plan)
}

test "the format, worked by hand" {
  var writer = Writer.new()
  expect write_row(street_of("0111011211", "11"), sample_shapes(), edit writer) == 11

  // Positions and totals take 4 bits, and plots 2.
  var expected = Writer.new()
  for (value, width) in [(4, 6), (2, 6), (10, 4), (2, 4), (1, 4), (1, 4), (1, 4)] {
    expected.put(value, width)
  }

  // Houses from position 1, a plot of two at 7 with five addresses before it, and a gap at 4.
  for (value, width) in [(1, 4), (1, 2), (0, 4), (7, 4), (2, 2), (5, 4), (4, 4)] {
    expected.put(value, width)
  }

  // Starting the run at 0, with a gap there, would cost four bits more.
  expect writer == expected
}

fn expect_reads_back(even: Str, odd: Str, shapes: Shapes) {
  street = street_of(even, odd)
  var writer = Writer.new()
  writer.put(0b101, 3)
  total = write_row(street, shapes, edit writer)
  runs = Runs.read(writer.bytes, 3, total)
  var plan = Plan {}
  expect read_plan(writer.bytes, 3, writer.bit_count, total, shapes, edit plan)
  expect plan == plan_of(street, shapes)
  expect not is_sound(writer.bytes, 3, writer.bit_count, total + 1, shapes)

  var before = 0
  row = even.trim_end_chars("0") + odd.trim_end_chars("0") + "0"
  for position, digit in row.bytes {
    spot = Spot { position, plot: digit - '0', before }
    expect runs.spot_at(position, shapes) == spot
    for unit in 0..spot.plot { expect runs.spot_of(before + unit, shapes) == spot }
    before += spot.plot
  }

  expect before == total
}

test "every street of six positions reads back" {
  shapes = sample_shapes()
  for number in 1..4.pow(6) {
    row = number.to_radix(4, 6)
    expect_reads_back(row[..4], row[4..], shapes)
  }
}

test "a long street reads back" (even: List<(Plot, Length)>, odd: List<(Plot, Length)>) {
  expect_reads_back(digits_of(even), digits_of(odd), sample_shapes())
}

// The fewest bits that the format described in runs.stet allows, found one position at a time.
fn fewest_bits(row: Str) -> Int {
  plots = row.bytes.map(digit => Int(digit - '0'))
  position_bits = row.size.to_radix(2).size
  spot_bits = position_bits + (plots.max() else 0).to_radix(2).size + plots.sum().to_radix(2).size

  var least: List<Int> = [0, spot_bits, spot_bits, spot_bits]
  for plot in plots {
    switched = (least.min() else 0) + spot_bits
    misfit = if plot == 0 { position_bits } else { spot_bits }
    least =
      List.filled_by(4, run => min(least[run], switched) + if run == plot { 0 } else { misfit })
  }

  12 + 5 * position_bits + (least.min() else 0)
}

test "a street takes the fewest bits that the format allows" (
  even: List<(Plot, Length)>,
  odd: List<(Plot, Length)>,
) {
  even_side = digits_of(even) + "1"
  odd_side = digits_of(odd) + "1"
  var writer = Writer.new()
  _ = write_row(street_of(even_side, odd_side), sample_shapes(), edit writer)
  expect writer.bit_count == fewest_bits(even_side + odd_side)
}

test "a header that's cut short or has an impossible width isn't sound" {
  (position_width, plot_width, end_bit) = each((1, 1, 11), (1, 1, 16), (34, 1, 200), (1, 57, 200))
  var writer = Writer.new()
  writer.put(position_width, width_bits)
  writer.put(plot_width, width_bits)
  while writer.bit_count < end_bit { writer.put(0, 1) }
  expect not is_sound(writer.bytes, 0, end_bit, 1, sample_shapes())
}

test "a street that lies beyond its bytes isn't sound" {
  expect not is_sound([], 0, 200, 1, sample_shapes())
}

// The first version's check, which searches for each mark's neighbors instead of merging them.
fn Runs.is_sound_by_search(self, total: Size, shapes: Shapes) -> Bool {
  for column in [@runs.positions, @exceptions.positions, @gaps] {
    positions = List.filled_by(column.size, index => column.at(index)) + [@sides.size()]
    if not positions.is_sorted() or Set.of(positions).size < positions.size { return false }
  }

  for column in [@runs.plots, @exceptions.plots] {
    for index in 0..column.size {
      if column.at(index) >= shapes.size() { return false }
    }
  }

  for run in 0..@runs.positions.size {
    spot = @runs.at(run)
    exceptions = @exceptions.positions.count_up_to(spot.position - 1)
    if not @leads_to(@uniform_start(run, exceptions, shapes), spot, shapes) { return false }
  }

  for exception in 0..@exceptions.positions.size {
    spot = @exceptions.at(exception)
    runs = @runs.positions.count_up_to(spot.position)
    if not @leads_to(@uniform_start(runs, exception, shapes), spot, shapes) { return false }
  }

  last = @uniform_start(@runs.positions.size, @exceptions.positions.size, shapes)
  @leads_to(last, Spot { position: @sides.size(), plot: vacant, before: total }, shapes)
}

fn Runs.leads_to(self, start: Spot, end: Spot, shapes: Shapes) -> Bool {
  gaps = @gaps_before(end.position) - @gaps_before(start.position)
  filled = end.position - start.position - gaps
  filled.checked_mul(shapes.unit_count(start.plot)) == end.before - start.before
}

test "a street with any two bits flipped is sound just when the first version said so" {
  shapes = sample_shapes()
  var writer = Writer.new()
  even = each("0111011211", "1022220", "3001")
  total = write_row(street_of(even, "101"), shapes, edit writer)
  for first in 0..writer.bit_count {
    for second in 0..=first {
      var bytes = copy writer.bytes
      for bit in Set.of([first, second]) { bytes[bit / 8] ^= u8(1) << (bit % 8) }
      if not has_sound_header(bytes, 0, writer.bit_count) { continue }
      runs = Runs.read(bytes, 0, total)
      expected = runs.gaps.end_bit() == writer.bit_count and runs.is_sound_by_search(total, shapes)
      expect is_sound(bytes, 0, writer.bit_count, total, shapes) == expected
    }
  }
}
