import ../adding/intake { Intake }

// Enough for three cores, which each load a third.
const street_count = 3 * 4096

// Each street has one run of three houses, and every other street needs a wide record.
fn large_tables() -> Tables {
  var intake = Intake.new()
  for street in 0..street_count {
    for house in [2, 4, 6] {
      number = u32(house + street % 2 * 100_000)
      intake.add("Ash", street.zero_pad(5), number, plots.front_door.code())
    }
  }

  Tables.of(intake.finish())
}

test "a wrong running total is refused at either end of each core's streets" {
  good = large_tables()
  bounds = shares.map_shares(street_count, (start, end) => (start, end))
  expect bounds.size == 3 and good.into_streets() is not none

  for (start, end) in bounds {
    for street in [start, end - 1] {
      // With no gaps or exceptions, a street's bits end with its run's total.
      bit = good.bit_totals.at(street + 1) - 1
      var forged = copy good
      forged.streets[bit / 8] ^= u8(1) << (bit % 8)
      expect forged.into_streets() is none
    }
  }
}
