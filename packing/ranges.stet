// Shares out a pass over the streets among the processor's cores.

import parallel

// A shorter range wouldn't pay for a thread.
const min_range_size = 4096

// Each range has scratch space of its own, so there are only a few.
const max_range_count = 16

pub spec fn count_of(count: Int) -> Int { min(max(count / min_range_size, 1), max_range_count) }

// Where a range starts, and the one before it ends.
pub spec fn cut(count: Size, range: Int) -> Size {
  opaque

  require 0 <= range <= count_of(count)
  claim result <= count
    and (range > 0 or result == 0)
    and (range < count_of(count) or result == count)

  count * range / count_of(count)
}

pub proof fn cuts_rise(count: Size, range: Int) {
  require 0 <= range < count_of(count)
  claim cut(count, range) <= cut(count, range + 1)
}

// The range that has an item, if it's one of the first `end`.
spec fn range_before(count: Size, item: Int, end: Int) -> Int {
  require 0 <= end <= count_of(count), 0 <= item < cut(count, end)
  decreases end
  claim 0 <= result < end and cut(count, result) <= item < cut(count, result + 1)

  if cut(count, end - 1) <= item { end - 1 } else { range_before(count, item, end - 1) }
}

pub spec fn range_with(count: Size, item: Int) -> Int {
  require 0 <= item < count

  range_before(count, item, count_of(count))
}

// Cuts 0..count into ranges, and returns `work(start, end)` for each in order.
pub inline fn map_ranges<T>(count: Size, work: pure fn(Size, Size) -> T) -> List<T> {
  claim result.size == count_of(count)
  claim every at in 0..result.size {
    identical(result[at], work(cut(count, at), cut(count, at + 1)))
  }

  range_count = (count / min_range_size).clamp(1, max_range_count)
  if range_count == 1 { return [work(0, count)] }
  parallel.filled_by(
    range_count,
    at => work(count * at / range_count, count * (at + 1) / range_count),
  )
}
