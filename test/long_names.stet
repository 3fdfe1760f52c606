// A file stores each name once, however many streets share it. So a long name mustn't be read again
// for each of them, or a small file could hold up a form.

import addresses { Address, Builder, Number, Register }

const house = Number { digits: 4 }
const max_tries = 10

fn main() { check_long_town() }

fn check_long_town() {
  town = "x".repeat(1_000_000)
  var builder = Builder.new()
  for at in 0..100_000 { builder.add(Address { town, street: "Street {at}", house }) }
  saved = builder.finish().to_bytes()

  expect_within(1s, "loading a town with a long name", () => load(saved).size())
  register = load(saved)
  if register.size() != 100_000 { panic("it has {register.size()} addresses") }
  if not register.has(Address { town, street: "Street 99999", house }) {
    panic("the last street was refused")
  }
}

fn load(saved: [u8]) -> Register {
  Register.from_bytes(saved) catch e { panic("it wasn't loaded: {e}") }
}

// Other scripts share the machine, so a call that's held up gets more tries.
fn expect_within(limit: Duration, job: Str, work: fn() -> Int) {
  for tries in 1..=max_tries {
    spent = time(job, work)
    if spent < limit { return }
    if tries == max_tries { panic("{job} took {spent}, and not under {limit}") }
  }
}

// `work` returns how many things it found or made.
fn time(job: Str, work: fn() -> Int) -> Duration {
  start = Clock.monotonic()
  if work() == 0 { panic("{job} gave nothing") }
  Clock.monotonic() - start
}
