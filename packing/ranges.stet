// Shares out a pass over the streets among the processor's cores.

import parallel

// A shorter range wouldn't pay for a thread.
const min_range_size = 4096

// Each range has scratch space of its own, so there are only a few.
const max_range_count = 16

// Cuts 0..count into ranges, and returns `work(start, end)` for each in order.
pub inline fn map_ranges<T>(count: Size, work: pure fn(Size, Size) -> T) -> List<T> {
  range_count = (count / min_range_size).clamp(1, max_range_count)
  if range_count == 1 { return [work(0, count)] }
  parallel.filled_by(
    range_count,
    at => work(count * at / range_count, count * (at + 1) / range_count),
  )
}
