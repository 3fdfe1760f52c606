import ./plots { Catalog, Unit }

// Plot 0 is vacant, and plots 1 to 3 have that many addresses.
fn sample_plots() -> Plots {
  var catalog = Catalog.new()
  for size in 1..=3 {
    _ = catalog.add(List.filled_by(size, door => Unit { letter: 0, door }))
  }

  catalog.finish().0
}

// Each digit is the plot at one position of a side.
fn street_of(even: Str, odd: Str) -> List<Occupied> {
  var street = List<Occupied>()
  for parity, side in [even, odd] {
    for at, digit in side.bytes {
      if digit != '0' {
        street.push(Occupied { number: u32(2 * at + parity), plot: digit - '0' })
      }
    }
  }

  street
}

test "the format, worked by hand" {
  var writer = Writer.new()
  expect write(street_of("0111011211", "11"), sample_plots(), edit writer) == 11

  // Positions and totals take 4 bits, and plots 2.
  var expected = Writer.new()
  for (value, width) in [(4, 6), (2, 6), (10, 4), (2, 4), (1, 4), (1, 4), (1, 4)] {
    expected.put(value, width)
  }

  // Houses from position 1, a plot of two at 7 with five addresses before it, and a gap at 4.
  for (value, width) in [(1, 4), (1, 2), (0, 4), (7, 4), (2, 2), (5, 4), (4, 4)] {
    expected.put(value, width)
  }

  // Starting the run at 0, with a gap there, would cost four bits more.
  expect writer == expected
}

fn expect_reads_back(even: Str, odd: Str, plots: Plots) {
  street = street_of(even, odd)
  var writer = Writer.new()
  writer.put(0b101, 3)
  total = write(street, plots, edit writer)
  runs = Runs.read(writer.bytes, 3, total)
  expect is_sound(writer.bytes, 3, writer.bit_count, total, plots)
  expect not is_sound(writer.bytes, 3, writer.bit_count, total + 1, plots)

  var before = 0
  row = even.trim_end_chars("0") + odd.trim_end_chars("0") + "0"
  for position, digit in row.bytes {
    spot = Spot { position, plot: digit - '0', before }
    expect runs.spot_at(position, plots) == spot
    for unit in 0..spot.plot { expect runs.spot_of(before + unit, plots) == spot }
    before += spot.plot
  }

  expect before == total
}

test "every street of six positions reads back" {
  plots = sample_plots()
  for number in 1..4.pow(6) {
    row = number.to_radix(4, 6)
    expect_reads_back(row[..4], row[4..], plots)
  }
}

type Kind = Int where 0 <= it <= 3
type Length = Int where 1 <= it <= 12

test "a long street reads back" (even: List<(Kind, Length)>, odd: List<(Kind, Length)>) {
  expect_reads_back(digits_of(even), digits_of(odd), sample_plots())
}

fn digits_of(side: [(Kind, Length)]) -> Text {
  side.map(((plot, length)) => "{plot}".repeat(length)).join("")
}
