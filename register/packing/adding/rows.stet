// A street as a row of plots, and a compact form to keep it in until it's planned.

part proofs/rows

import leb128
import ../plots { vacant }
import ../sides { Sides }

// Neighboring plots of one kind.
pub data Stretch { plot: Size, length: Size }

// The stretches cover every position of both sides, and no two neighbors are of one kind.
pub data Row { sides: Sides = Sides { even: 0, odd: 0 }, stretches: List<Stretch> = [] }

pub spec fn repeated(plot: Int, count: Int) -> [Int] {
  opaque

  claim result.size == max(count, 0) and every item in result { item == plot }

  range_list(0, count).map(_ => plot)
}

// The plot at each position of some stretches.
pub spec fn unrolled(stretches: [Stretch]) -> [Int] {
  last = stretches.last() else return []
  unrolled(stretches[..stretches.size - 1]) + repeated(last.plot, last.length)
}

pub spec fn Row.plots(self) -> [Int] { unrolled(@stretches) }

pub spec fn Row.plot_of(self, number: u32) -> Int {
  opaque

  position = @sides.position_of(number) else return vacant
  @plots().get(position) else vacant
}

pub spec fn Row.is_whole(self) -> Bool {
  @plots().size == @sides.size() and every stretch in @stretches { stretch.length > 0 }
}

pub spec fn Row.is_valid(self, plot_count: Int) -> Bool {
  @plots().size == @sides.size()
    and are_stretches(@stretches, plot_count)
    and @plots().last() != vacant
}

pub spec fn are_stretches(stretches: [Stretch], plot_count: Int) -> Bool {
  every stretch in stretches { stretch.length > 0 and stretch.plot < plot_count }
}

pub fn Row.clear(edit self) {
  claim self == Row {}

  @sides = Sides { even: 0, odd: 0 }
  @stretches.clear()
}

// Puts a plot at a house number, which has to have a later position than the row's others.
internal inline fn Row.push(edit self, number: u32, plot: Size) {
  proved require @plots().size == @sides.size() and plot != vacant
  proved require @sides.position_of(number) is none and (number % 2 == 1 or @sides.odd == 0)
  claim @sides == (old @sides).reaching(number)
  claim every count: Size {
    if (old self).is_valid(count) and plot < count { @is_valid(count) }
  }

  claim every other: u32 {
    @plot_of(other) == if other == number { plot } else { (old self).plot_of(other) }
  }

  edit side_size = if number % 2 == 0 { @sides.even } else { @sides.odd }
  skipped = Int(number / 2) - side_size
  side_size += skipped + 1
  if skipped > 0 { @stretches.push(Stretch { plot: vacant, length: skipped }) }
  prove @plots() == (old self).plots() + repeated(vacant, skipped)
  @extend(Stretch { plot, length: 1 })
}

inline fn Row.extend(edit self, stretch: Stretch) {
  claim @plots() == (old self).plots() + repeated(stretch.plot, stretch.length)
    and @sides == old @sides
  claim every count: Size {
    if are_stretches(old @stretches, count) and stretch.length > 0 and stretch.plot < count {
      are_stretches(@stretches, count)
    }
  }

  if edit @stretches.last() is some(last) and last.plot == stretch.plot {
    last.length += stretch.length
  } else {
    @stretches.push(stretch)
  }
}

// Puts a row that has only an odd side after this one, which has only an even side.
internal fn Row.append(edit self, odd: Row) {
  proved require @plots().size == @sides.size() and @sides.odd == 0 and odd.sides.even == 0
  claim @sides.size() == (old @sides).size() + odd.sides.size()
  claim every count: Size {
    if (old self).is_valid(count) and odd.is_valid(count) { @is_valid(count) }
  }

  claim every number: u32 {
    @plot_of(number)
      == if number % 2 == 0 { (old self).plot_of(number) } else { odd.plot_of(number) }
  }

  @sides.odd = odd.sides.odd
  for _done, stretch in odd.stretches {
    invariant @plots() == (old self).plots() + unrolled(odd.stretches[.._done])
    invariant every count: Size {
      if are_stretches(old @stretches, count) and are_stretches(odd.stretches, count) {
        are_stretches(@stretches, count)
      }
    }

    @extend(stretch)
  }
}

pub spec fn Row.encoding(self) -> [u8] {
  opaque

  claim result.size > 0

  pair_encoding(@sides.even, @sides.odd) + encoding_of(@stretches)
}

spec fn encoding_of(stretches: [Stretch]) -> [u8] {
  last = stretches.last() else return []
  encoding_of(stretches[..stretches.size - 1]) + pair_encoding(last.plot, last.length)
}

spec fn pair_encoding(first: Size, second: Size) -> [u8] {
  opaque

  claim result.size > 0

  leb128.encoding(first) + leb128.encoding(second)
}

// Appends the row as varints, which take about two bytes for each stretch.
pub fn Row.save(self, edit log: List<u8>) {
  claim log == old log + @encoding()

  write_pair(@sides.even, @sides.odd, edit log)
  for stretch in @stretches { write_pair(stretch.plot, stretch.length, edit log) }
}

// Becomes the row that `save` wrote at `start`.
internal fn Row.restore(edit self, log: [u8], start: Size, saved: ProofOnly<Row>) {
  proved require appears_at(log, saved.encoding(), start)
  proved require saved.is_whole()
  claim self == saved

  var at: Int = start
  (even, odd) = read_pair(log, edit at, proof_only((saved.sides.even, saved.sides.odd)))
  spec first = at
  @sides = Sides { even, odd }
  @stretches.clear()
  var left: Int = @sides.size()
  while left > 0 {
    invariant @stretches.size <= saved.stretches.size
      and @stretches == saved.stretches[..@stretches.size]
    invariant at == first + encoding_of(@stretches).size and left == @sides.size() - @plots().size

    spec next = saved.stretches[@stretches.size]
    proof stretch_appears(log, saved.stretches, first, @stretches.size)
    (plot, length) = read_pair(log, edit at, proof_only((next.plot, next.length)))
    @stretches.push(Stretch { plot, length })
    left -= length
  }

  proof if @stretches.size < saved.stretches.size {
    stretch_is_unrolled(saved.stretches, @stretches.size)
  }
}

inline fn write_pair(first: Size, second: Size, edit log: List<u8>) {
  claim log == old log + pair_encoding(first, second)

  leb128.put(edit log, u64(first))
  leb128.put(edit log, u64(second))
}

inline fn read_pair(log: [u8], edit at: Int, saved: ProofOnly<(Size, Size)>) -> (Size, Size) {
  proved require appears_at(log, pair_encoding(saved.0, saved.1), at)
  claim result == saved and at == old at + pair_encoding(saved.0, saved.1).size

  first = read_number(log, edit at)
  (first, read_number(log, edit at))
}

inline fn read_number(log: [u8], edit at: Int) -> Size {
  Int(leb128.read(log, edit at) else panic("the log has only whole rows"))
}
