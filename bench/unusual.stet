// Times registers that are nothing like the made-up nation, so that tuning for it doesn't cost
// them.

import addresses { Address, Builder, Number, Register }
import crc
import random
import ../fixtures/cities
import ../made_up { Street }
import ./questions
import ./typing

const size = 2_000_000
const question_count = 500_000

fn main() {
  var rng = random.new(3), streets = List<Street>()
  made_up.each_street(size, 1, street => streets.push(street))
  var shuffled = streets.flat_map(street => street.homes.map(home => street.address(home)))
  rng.shuffle(edit shuffled)
  time("in random order", shuffled, rounds: 1)
  time("five addresses, 20,000 times", shuffled[..5], rounds: 20_000)

  moved = shuffled.sorted_by(address => (address.town, address.street))
  time("six-digit numbers", moved.map(a => renumbered(a, a.house.digits + 100_000)), rounds: 1)
  time("random numbers", moved.map(a => renumbered(a, u32.wrap(rng.next()))), rounds: 1)
  time("one street", List.filled_by(size, _ => on_long_road(rng.below(2 * size), none)), rounds: 1)
  layouts =
    List.filled_by(size, n => on_long_road(n / 8 * 3, Number { digits: u32(rng.below(900)) }))
  time("no two layouts alike", layouts, rounds: 1)

  for stem in ["Mill Lane", "Улица Героев Сталинграда", "Đường Nguyễn Thị Minh Khai"] {
    Console.print("a town of 100,000 streets like {stem}")
    typing.time(cities.with_numbered_streets(stem), 1)
  }
}

fn renumbered(address: Address, digits: u32) -> Address {
  Address { ..address, house: Number { ..address.house, digits } }
}

fn on_long_road(digits: Int, apartment: Number?) -> Address {
  Address { town: "Ashby", street: "Long Road", house: Number { digits: u32(digits) }, apartment }
}

fn time(name: Str, list: [Address], rounds: Size) {
  var saved = List<u8>(), register = Builder.new().finish()
  start = Clock.monotonic()
  for _ in 0..rounds {
    var builder = Builder.new()
    for address in list { builder.add(address) }
    saved = builder.finish().to_bytes()
  }

  packed = Clock.monotonic()
  for _ in 0..rounds { register = Register.from_bytes(saved) }
  loaded = Clock.monotonic()
  (asking, sum) = questions.time(register, questions.mix, question_count)
  Console.print("{name} (checksum {crc.crc32c(0, saved).hex(8)}, sum {sum})")
  Console.print(
    "  packed in {(packed - start).ms()} ms, loaded in {(loaded - packed).ms()} ms, "
      + "{asking.micros() * 1000 / question_count} ns a question"
  )
}
