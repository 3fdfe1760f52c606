// Shares out a pass over the streets among the processor's cores. A share is some neighbouring
// streets.

import parallel

// A smaller share wouldn't pay for a thread.
const min_share_size = 4096

// Each share has scratch space of its own, so there are only a few.
const max_share_count = 16

pub spec fn count_of(count: Int) -> Int { min(max(count / min_share_size, 1), max_share_count) }

// Where a share starts, and the one before it ends.
pub spec fn cut(count: Size, share: Int) -> Size {
  opaque

  require 0 <= share <= count_of(count)
  claim result <= count
    and (share > 0 or result == 0)
    and (share < count_of(count) or result == count)

  count * share / count_of(count)
}

pub proof fn cuts_rise(count: Size, share: Int) {
  require 0 <= share < count_of(count)
  claim cut(count, share) <= cut(count, share + 1)
}

// The share that has an item, if it's one of the first `end`.
spec fn share_before(count: Size, item: Int, end: Int) -> Int {
  require 0 <= end <= count_of(count), 0 <= item < cut(count, end)
  decreases end
  claim 0 <= result < end and cut(count, result) <= item < cut(count, result + 1)

  if cut(count, end - 1) <= item { end - 1 } else { share_before(count, item, end - 1) }
}

pub spec fn share_with(count: Size, item: Int) -> Int {
  require 0 <= item < count

  share_before(count, item, count_of(count))
}

// Cuts 0..count into shares, and returns `work(start, end)` for each in order.
pub inline fn map_shares<T>(count: Size, work: pure fn(Size, Size) -> T) -> List<T> {
  claim result.size == count_of(count)
  claim every at in 0..result.size {
    identical(result[at], work(cut(count, at), cut(count, at + 1)))
  }

  share_count = (count / min_share_size).clamp(1, max_share_count)
  if share_count == 1 { return [work(0, count)] }
  parallel.filled_by(
    share_count,
    at => work(count * at / share_count, count * (at + 1) / share_count),
  )
}
