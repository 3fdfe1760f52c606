import ./plots { Catalog, Unit }

// Plot 0 is vacant, and plots 1 to 3 have that many addresses.
fn sample_plots() -> Plots {
  var catalog = Catalog.new()
  for size in 1..=3 {
    _ = catalog.add(List.filled_by(size, door => Unit { letter: 0, door }))
  }

  catalog.finish().0
}

// Each digit is the plot at one position of a side.
fn street_of(even: Str, odd: Str) -> Row {
  var street = Row {}
  for parity, side in [even, odd] {
    for at, digit in side.bytes {
      if digit != '0' { street.push(u32(2 * at + parity), digit - '0') }
    }
  }

  street
}

test "the format, worked by hand" {
  var writer = Writer.new()
  expect write(street_of("0111011211", "11"), sample_plots(), edit writer) == 11

  // Positions and totals take 4 bits, and plots 2.
  var expected = Writer.new()
  for (value, width) in [(4, 6), (2, 6), (10, 4), (2, 4), (1, 4), (1, 4), (1, 4)] {
    expected.put(value, width)
  }

  // Houses from position 1, a plot of two at 7 with five addresses before it, and a gap at 4.
  for (value, width) in [(1, 4), (1, 2), (0, 4), (7, 4), (2, 2), (5, 4), (4, 4)] {
    expected.put(value, width)
  }

  // Starting the run at 0, with a gap there, would cost four bits more.
  expect writer == expected
}

fn expect_reads_back(even: Str, odd: Str, plots: Plots) {
  street = street_of(even, odd)
  var writer = Writer.new()
  writer.put(0b101, 3)
  total = write(street, plots, edit writer)
  runs = Runs.read(writer.bytes, 3, total)
  expect is_sound(writer.bytes, 3, writer.bit_count, total, plots)
  expect not is_sound(writer.bytes, 3, writer.bit_count, total + 1, plots)

  var before = 0
  row = even.trim_end_chars("0") + odd.trim_end_chars("0") + "0"
  for position, digit in row.bytes {
    spot = Spot { position, plot: digit - '0', before }
    expect runs.spot_at(position, plots) == spot
    for unit in 0..spot.plot { expect runs.spot_of(before + unit, plots) == spot }
    before += spot.plot
  }

  expect before == total
}

test "every street of six positions reads back" {
  plots = sample_plots()
  for number in 1..4.pow(6) {
    row = number.to_radix(4, 6)
    expect_reads_back(row[..4], row[4..], plots)
  }
}

type Kind = Int where 0 <= it <= 3
type Length = Int where 1 <= it <= 12

test "a long street reads back" (even: List<(Kind, Length)>, odd: List<(Kind, Length)>) {
  expect_reads_back(digits_of(even), digits_of(odd), sample_plots())
}

fn digits_of(side: [(Kind, Length)]) -> Text {
  side.map(((plot, length)) => "{plot}".repeat(length)).join("")
}

// The fewest bits that the format described in runs.stet allows, found one position at a time.
fn fewest_bits(row: Str) -> Int {
  plots = row.bytes.map(digit => Int(digit - '0'))
  position_bits = row.size.to_radix(2).size
  spot_bits = position_bits + (plots.max() else 0).to_radix(2).size + plots.sum().to_radix(2).size

  var least: List<Int> = [0, spot_bits, spot_bits, spot_bits]
  for plot in plots {
    switched = (least.min() else 0) + spot_bits
    misfit = if plot == 0 { position_bits } else { spot_bits }
    least =
      List.filled_by(4, run => min(least[run], switched) + if run == plot { 0 } else { misfit })
  }

  12 + 5 * position_bits + (least.min() else 0)
}

test "a street takes the fewest bits that the format allows" (
  even: List<(Kind, Length)>,
  odd: List<(Kind, Length)>,
) {
  even_side = digits_of(even) + "1"
  odd_side = digits_of(odd) + "1"
  var writer = Writer.new()
  _ = write(street_of(even_side, odd_side), sample_plots(), edit writer)
  expect writer.bit_count == fewest_bits(even_side + odd_side)
}

test "a header that's cut short or has an impossible width isn't sound" {
  (position_width, plot_width, end_bit) = each((1, 1, 11), (1, 1, 16), (34, 1, 200), (1, 57, 200))
  var writer = Writer.new()
  writer.put(position_width, width_bits)
  writer.put(plot_width, width_bits)
  while writer.bit_count < end_bit { writer.put(0, 1) }
  expect not is_sound(writer.bytes, 0, end_bit, 1, sample_plots())
}

test "a street that lies beyond its bytes isn't sound" {
  expect not is_sound([], 0, 200, 1, sample_plots())
}
