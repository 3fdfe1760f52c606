// Packs a made-up nation, saves and loads it, asks it a mix of questions, and prints how long each
// part takes. Then it times the suggestions. With `each`, it also times each kind of question
// alone.
//
//   bench [ADDRESSES QUESTIONS [each]]

import addresses { Register }
import crc
import ../fixtures/nations
import ./questions { Kind }
import ./typing

fn main() -> u8 {
  (size, question_count, should_time_each) = read_arguments() else {
    Log.line("usage: bench [ADDRESSES QUESTIONS [each]]")
    return 2
  }

  start = Clock.monotonic()
  register = load(publish(size))
  setup = Clock.monotonic() - start
  (asking, sum) = questions.time(register, questions.mix, question_count)
  Console.print("asked: {asking.ms()} ms for {question_count.with_commas()} questions (sum {sum})")
  Console.print("in all: {(setup + asking).ms()} ms")
  typing.time(register, 100)

  if should_time_each {
    for kind in Kind.all {
      count = question_count / 10 + 1
      (spent, _) = questions.time(register, [kind], count)
      Console.print("{kind}: {spent.micros() * 1000 / count} ns a call")
    }
  }

  0
}

fn read_arguments() -> (Size, Size, Bool)? {
  arguments = Env.args()
  if arguments.is_empty() { return (30_000_000, 20_000_000, false) }
  size = try Size.of(try arguments[0].to_int())
  question_count = try Size.of(try (try arguments.get(1)).to_int())
  should_time_each = arguments.size == 3 and arguments[2] == "each"
  if size == 0 or (arguments.size > 2 and not should_time_each) { return none }
  (size, question_count, should_time_each)
}

fn publish(size: Size) -> List<u8> {
  var streets = 0, start = Clock.monotonic()
  builder = nations.builder_of(size, 1, _ => { streets += 1 })
  lap("made up and added", edit start)
  register = builder.finish()
  lap("packed", edit start)
  saved = register.to_bytes()
  lap("saved", edit start)

  bits = (8.0 * F64(saved.size) / F64(size)).to_fixed(2)
  checksum = crc.crc32c(0, saved).hex(8)
  Console.print("{size.with_commas()} addresses in {streets.with_commas()} streets")
  Console.print("{saved.size.with_commas()} bytes, or {bits} bits an address (checksum {checksum})")
  saved
}

fn load(saved: [u8]) -> Register {
  var start = Clock.monotonic()
  register = Register.from_bytes(saved)
  lap("loaded and checked", edit start)
  register
}

fn lap(name: Str, edit start: MonotonicTime) {
  now = Clock.monotonic()
  Console.print("{name}: {(now - start).ms()} ms")
  start = now
}
