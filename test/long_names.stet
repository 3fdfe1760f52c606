// A file stores each name once, however many streets share it. So once the addresses are added, a
// long name mustn't be read again for each street, or a small file could hold up a form.

import addresses { Address, Builder, Number, Register }
import ../fixtures/timing { expect_in_time, timed }

const house = Number { digits: 4 }

// Every town has every street. A long name starts with `long_size` bytes that all its kind share.
data Shape { towns: Size, streets: Size, has_long_towns: Bool, has_long_streets: Bool }

const long_size = 250_000

const shapes = [
  Shape { towns: 1, streets: 40_000, has_long_towns: true, has_long_streets: false },
  Shape { towns: 4, streets: 10_000, has_long_towns: true, has_long_streets: false },
  Shape { towns: 40_000, streets: 1, has_long_towns: false, has_long_streets: true },
  Shape { towns: 10_000, streets: 4, has_long_towns: false, has_long_streets: true },
]

// This is plenty for reading each long name a few times, and too little for once a street.
const allowance = 100ms

type Job = packing | saving | loading | suggesting_towns | suggesting_streets

fn main() {
  for shape in shapes { check_shape(shape) }
  check_long_town()
}

// Each job has to take about as long as it does with short names.
fn check_shape(shape: Shape) {
  (short, long) = (Sample.of(shape, ""), Sample.of(shape, "x".repeat(long_size)))
  for job in Job.all {
    name = "{job} with {shape}"
    limit = 2 * time(name, () => short.run(job)) + allowance
    expect_in_time(name, () => (time(name, () => long.run(job)), limit))
  }
}

type Sample { builder: Builder, register: Register, saved: List<u8>, town: Text }

fn Sample.of(shape: Shape, stem: Str) -> Sample {
  towns = List.filled_by(shape.towns, at => "{if shape.has_long_towns { stem } else { "" }}{at}")
  streets =
    List.filled_by(shape.streets, at => "{if shape.has_long_streets { stem } else { "" }}{at}")
  var builder = Builder.new()
  for town in towns {
    for street in streets { builder.add(Address { town, street, house }) }
  }

  register = (copy builder).finish()
  Sample { builder, saved: register.to_bytes(), register, town: towns[0] }
}

fn Sample.run(self, job: Job) -> Int {
  match job {
    :packing => (copy @builder).finish().size()
    :saving => @register.to_bytes().size
    :loading => load(@saved).size()
    :suggesting_towns => @register.suggest_towns("").size
    :suggesting_streets => @register.suggest_streets(@town, "", house)?.size else 0
  }
}

fn check_long_town() {
  town = "x".repeat(1_000_000)
  var builder = Builder.new()
  for at in 0..100_000 { builder.add(Address { town, street: "Street {at}", house }) }
  saved = builder.finish().to_bytes()

  job = "loading a town with a long name"
  expect_in_time(job, () => (time(job, () => load(saved).size()), 1s))
  register = load(saved)
  if register.size() != 100_000 { panic("it has {register.size()} addresses") }
  if not register.has(Address { town, street: "Street 99999", house }) {
    panic("the last street was refused")
  }
}

fn load(saved: [u8]) -> Register {
  Register.from_bytes(saved) catch e { panic("it wasn't loaded: {e}") }
}

// `work` returns how many things it found or made.
fn time(job: Str, work: fn() -> Int) -> Duration {
  (count, spent) = timed(work)
  if count == 0 { panic("{job} gave nothing") }
  spent
}
