// A street as a row of plots, and a compact form to keep it in until it's planned.

part proofs/rows

import leb128
import ./plots { vacant }
import ./sides { Sides }

// Neighboring plots of one kind.
pub data Stretch { plot: Size, length: Size }

// The stretches cover every position of both sides, and no two neighbors are of one kind.
pub data Row { sides: Sides = Sides { even: 0, odd: 0 }, stretches: List<Stretch> = [] }

pub spec fn repeated(plot: Int, count: Int) -> [Int] {
  opaque

  claim result.size == max(count, 0) and every item in result { item == plot }

  range_list(0, count).map(_ => plot)
}

// The plot at each position of some stretches.
pub spec fn unrolled(stretches: [Stretch]) -> [Int] {
  last = stretches.last() else return []
  unrolled(stretches[..stretches.size - 1]) + repeated(last.plot, last.length)
}

pub spec fn Row.plots(self) -> [Int] { unrolled(@stretches) }

pub spec fn Row.is_valid(self) -> Bool {
  @plots().size == @sides.size() and every stretch in @stretches { stretch.length > 0 }
}

pub fn Row.clear(edit self) {
  @sides = Sides { even: 0, odd: 0 }
  @stretches.clear()
}

// Puts a plot at a house number, which has to have a later position than the row's others.
pub inline fn Row.push(edit self, number: u32, plot: Size) {
  edit side_size = if number % 2 == 0 { @sides.even } else { @sides.odd }
  skipped = Int(number / 2) - side_size
  side_size += skipped + 1
  if skipped > 0 { @stretches.push(Stretch { plot: vacant, length: skipped }) }
  @extend(Stretch { plot, length: 1 })
}

inline fn Row.extend(edit self, stretch: Stretch) {
  if edit @stretches.last() is some(last) and last.plot == stretch.plot {
    last.length += stretch.length
  } else {
    @stretches.push(stretch)
  }
}

// Puts a row that has only an odd side after this one, which has only an even side.
pub fn Row.append(edit self, odd: Row) {
  @sides.odd = odd.sides.odd
  for stretch in odd.stretches { @extend(stretch) }
}

// Visits each house number that has a plot, in order.
pub fn Row.each_plot(self, visit: fn(u32, Size)) {
  var position = 0
  for stretch in @stretches {
    if stretch.plot != vacant {
      for step in 0..stretch.length { visit(@sides.number_at(position + step), stretch.plot) }
    }

    position += stretch.length
  }
}

// Appends the row as varints, which take about two bytes for each stretch.
pub fn Row.save(self, edit log: List<u8>) {
  leb128.put(edit log, u64(@sides.even))
  leb128.put(edit log, u64(@sides.odd))
  for stretch in @stretches {
    leb128.put(edit log, u64(stretch.plot))
    leb128.put(edit log, u64(stretch.length))
  }
}

// Becomes the row that `save` wrote at `start`.
pub fn Row.restore(edit self, log: [u8], start: Size) {
  var at: Int = start
  even = read_number(log, edit at)
  @sides = Sides { even, odd: read_number(log, edit at) }
  @stretches.clear()
  var left: Int = @sides.size()
  while left > 0 {
    plot = read_number(log, edit at)
    length = read_number(log, edit at)
    @stretches.push(Stretch { plot, length })
    left -= length
  }
}

inline fn read_number(log: [u8], edit at: Int) -> Size {
  Int(leb128.read(log, edit at) else panic("the log has only whole rows"))
}
