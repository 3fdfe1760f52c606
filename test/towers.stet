// Asks for the short lists of buildings with a million apartments, and checks how long each takes.

import addresses { Address, Builder, Number, Register }
import ../fixtures/timing { expect_in_time, timed }

const apartment_count = 1_000_000
const limit = 1s

// The highest numbers make the longest texts.
const high = 4_000_000_000

fn main() {
  check("numbered straight through", "1-1000000", 1, at => Number { digits: u32(at + 1) })
  check("ten doors a floor", "101-110", apartment_count / 10, at => {
    Number { digits: u32(101 + at / 10 * 100 + at % 10) }
  })

  check("a floor for each", "{high}", apartment_count, at => Number {
    digits: u32(high + at * 100),
  })

  check("no two in a row", "{high}Z", apartment_count, at => {
    Number { digits: u32(high + at), letter: 'Z' }
  })
}

fn check(name: Str, first_range: Str, range_count: Size, apartment_at: fn(Int) -> Number) {
  var builder = Builder.new()
  building = Address { town: "Ashby", street: "Mill Lane", house: Number { digits: 10 } }
  for at in 0..apartment_count {
    builder.add(Address { ..building, apartment: apartment_at(at) })
  }

  register = Register.from_bytes(builder.finish().to_bytes())
  expect_in_time(name, () => {
    (short, spent) = timed(() => {
      register.apartments_in_short(building.town, building.street, building.house)
        else panic("{name}: the building is missing")
    })

    if short.cut(',').0 != first_range or short.count(", ") + 1 != range_count {
      panic("{name}: the list is wrong, and starts {short.first_bytes(40)}")
    }

    Console.print("{name}: {spent.ms()} ms")
    (spent, limit)
  })
}
