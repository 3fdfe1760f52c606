// Times the suggestions for a form that asks at every keystroke.

import addresses { Address, Builder, Number, Register }
import random

// Each of these has 10,000 characters, and is hard in its own way: one word, many words, characters
// that fold into three, and marks that NFD has to sort.
const pasted: List<Text> = [
  "a".repeat(10_000),
  "a ".repeat(5000),
  "ΐ".repeat(10_000),
  "\u{301}".repeat(5000) + "\u{316}".repeat(5000),
]

pub const city = "Ashby"
const city_street_count = 100_000

// Every street's name has this stem, so that a start of it fits them all.
pub fn city_of(stem: Str) -> Register {
  var builder = Builder.new(), rng = random.new(1)
  for at in 0..city_street_count {
    street = "{stem} {at}"
    for digits in 1..=rng.between(1, 30) {
      builder.add(Address { town: city, street, house: Number { digits: u32(digits) } })
    }
  }

  builder.finish()
}

// Each street's name is the stem and then two words of four to nine of the letters.
pub fn city_in(stem: Str, letters: Str) -> Register {
  chars = letters.char_list()
  var builder = Builder.new(), rng = random.new(1), streets = Set<Text>()
  while streets.size < city_street_count {
    var street = copy stem
    for _ in 0..2 {
      street.push(' ')
      for _ in 0..rng.between(4, 9) { street.push_char(chars[rng.below(chars.size)]) }
    }

    streets.add(street)
  }

  for street in streets {
    for digits in 1..=rng.between(1, 4) {
      builder.add(Address { town: city, street, house: Number { digits: u32(digits) } })
    }
  }

  builder.finish()
}

// What a field holds after each keystroke, from empty to the whole name, and then each pasted text.
pub fn inputs_for(name: Str) -> List<Text> {
  var typed: List<Text> = [""]
  for char in name.chars { typed.push("{typed[typed.size - 1]}{char}") }
  typed + pasted
}

// Types and pastes into the fields for `count` addresses that are drawn at random, and prints how
// long each call takes.
pub fn time(register: Register, count: Size) {
  var rng = random.new(4), towns = Timing {}, streets = Timing {}
  for _ in 0..count {
    real =
      register.address_at(rng.below(register.size())) else panic("a serial number has no address")
    for typed in inputs_for(real.town) { towns.add(() => register.suggest_towns(typed).size) }

    for typed in inputs_for(real.street) {
      streets.add(() => register.suggest_streets(real.town, typed, real.house)?.size else -1)
    }
  }

  Console.print("suggest_towns: {towns.summary()}")
  Console.print("suggest_streets: {streets.summary()}")
}

type Timing { calls: Int = 0, sum: Int = 0, total: Duration = 0s, slowest: Duration = 0s }

fn Timing.add(edit self, ask: fn() -> Int) {
  start = Clock.monotonic()
  @sum += ask()
  spent = Clock.monotonic() - start
  @calls += 1
  @total += spent
  @slowest = max(@slowest, spent)
}

fn Timing.summary(self) -> Text {
  "{@total.micros() / @calls} µs a call, and {@slowest.micros()} at most (sum {@sum})"
}
