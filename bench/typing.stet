// Times the suggestions for a form that asks at every keystroke.

import addresses { Register }
import random
import ../fixtures/keystrokes { inputs_for }

// Types and pastes into the fields for `count` addresses that are drawn at random, and prints how
// long each call takes.
pub fn time(register: Register, count: Size) {
  var rng = random.new(4), towns = Timing {}, streets = Timing {}
  for _ in 0..count {
    real =
      register.address_at(rng.below(register.size())) else panic("a serial number has no address")
    for typed in inputs_for(real.town) { towns.add(() => register.suggest_towns(typed).size) }

    for typed in inputs_for(real.street) {
      streets.add(() => register.suggest_streets(real.town, typed, real.house)?.size else -1)
    }
  }

  Console.print("suggest_towns: {towns.summary()}")
  Console.print("suggest_streets: {streets.summary()}")
}

type Timing { calls: Int = 0, sum: Int = 0, total: Duration = 0s, slowest: Duration = 0s }

fn Timing.add(edit self, ask: fn() -> Int) {
  start = Clock.monotonic()
  @sum += ask()
  spent = Clock.monotonic() - start
  @calls += 1
  @total += spent
  @slowest = max(@slowest, spent)
}

fn Timing.summary(self) -> Text {
  "{@total.micros() / @calls} µs a call, and {@slowest.micros()} at most (sum {@sum})"
}
