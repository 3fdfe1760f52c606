// Packs a made-up nation, and prints its size and how long each call takes.
//
//   bench [ADDRESSES]

import addresses { Address, Builder, Number, Register }
import random
import ../made_up

const default_size = 30_000_000
const query_count = 1_000_000
const rounds = 5

fn main() -> u8 {
  size = match Env.args() {
    [] => default_size
    [text] if text.to_int() is some(count) and 0 < count <= Size.largest() => count
    else => {
      Log.line("usage: bench [ADDRESSES]")
      return 2
    }
  }

  var builder = Builder.new(), streets = 0
  var start = Clock.monotonic()
  made_up.each_street(size, 1, street => {
    streets += 1
    for home in street.homes { builder.add(street.address(home)) }
  })

  Console.print("{size.with_commas()} addresses in {streets.with_commas()} streets")
  Console.print("made up and added: {Clock.monotonic() - start}")
  start = Clock.monotonic()
  saved = builder.finish().to_bytes()
  Console.print("packed: {Clock.monotonic() - start}")
  bits = 8.0 * F64(saved.size) / F64(size)
  Console.print("saved: {saved.size.with_commas()} bytes, or {bits.to_fixed(2)} bits an address")
  start = Clock.monotonic()
  register = Register.from_bytes(saved)
  Console.print("loaded and checked: {Clock.monotonic() - start}")
  time_queries(register)
  0
}

// A form's names are its own, and aren't borrowed from the register.
type Typed { town: Text, street: Text, house: Number, apartment: Number? }

fn Typed.address(self) -> Address {
  Address { town: @town, street: @street, house: @house, apartment: @apartment }
}

fn time_queries(register: Register) {
  var rng = random.new(2)
  serials = List.filled_by(query_count, _ => rng.below(register.size()))
  typed = serials.map(serial => {
    found = register.address_at(serial) else panic("a serial number has no address")
    Typed { town: found.town, street: found.street, house: found.house, apartment: found.apartment }
  })

  time(
    "address_at",
    i => register.address_at(serials[i]).map(a => a.street.size + a.house.digits) else 0,
  )
  time("serial_of", i => register.serial_of(typed[i].address()) else 0)
  time("apartments", i => {
    register.apartments(typed[i].town, typed[i].street, typed[i].house)?.size else 0
  })

  time("closest", i => {
    register.closest(typed[i].town, typed[i].street, typed[i].house.digits)?.size else 0
  })
}

// Prints the best of several rounds, and the sum of the answers so that no work can be left out.
fn time(name: Str, query: fn(Int) -> Int) {
  var sum = 0, best = Duration.from_seconds(3600)
  for _ in 0..rounds {
    start = Clock.monotonic()
    for i in 0..query_count { sum += query(i) }
    best = min(best, Clock.monotonic() - start)
  }

  Console.print("{name}: {best.micros() * 1000 / query_count} ns a call (sum {sum})")
}
