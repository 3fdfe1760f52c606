// The streets as a register holds them while it answers questions.
//
// Waiting for memory takes most of a lookup's time, so a lookup by name waits just once. All that's
// needed of a street is in one record, and the records lie end to end, grouped into buckets by the
// hashes of their names. The table of buckets is small enough to stay in the processor's cache, and
// a bucket's cache lines are all fetched together.

import ./bits { Packed, Shortcuts }
import ./buckets { bucket_of, cache_line_size, lookahead, prefetch }
import ./directory { Directory }
import ./marks { Plan }
import ./names { StreetName }
import ./records { Batch, Record }
import ./shapes { Shapes }

const prefetched_lines = 9

pub type Streets {
  pub readonly directory: Directory,
  pub readonly shapes: Shapes,

  // For each street and then for the end, how many addresses come before.
  pub readonly serial_totals: Packed,
  shortcuts: Shortcuts,
  records: List<u8>,
  starts: Packed,   // For each street, where its record starts.
  buckets: Packed,  // For each bucket and then for the end, where its first record starts.
}

// The batches have a record for each of the directory's streets, in the same order.
pub fn Streets.of(
  take directory: Directory,
  take shapes: Shapes,
  take serial_totals: Packed,
  take batches: List<Batch>,
) -> Streets {
  bounds = buckets.measure(batches, directory.size())
  starts = buckets.choose_starts(batches, bounds, serial_totals)
  records = buckets.gather(batches, starts, bounds)
  shortcuts = Shortcuts.of(serial_totals)
  Streets { directory, shapes, serial_totals, shortcuts, records, starts, buckets: bounds }
}

pub inline fn Streets.address_count(self) -> Size { @serial_totals.at(@directory.size()) }

pub inline fn Streets.find(self, name: StreetName) -> Record? {
  from self

  // Another street is never taken for this one, whatever the hashes are.
  claim if result is some(record) {
    if record.name(@directory) returns stored { stored == name }
  }

  hash = name.hash()
  (start, end) = @buckets.range(bucket_of(hash, @buckets.size - 1))
  prefetch(@records, start, prefetched_lines)
  var at = start
  while at < end {
    record = Record.at(@records, at)
    if record.has_tag_of(hash) and record.is_named(name, @directory) { return record }
    at += record.size()
  }

  none
}

// Returns the street that has a serial number, which has to be less than `address_count`.
pub inline fn Streets.find_serial(self, serial: Size) -> Record {
  (first, last) = @shortcuts.range(serial)
  @starts.prefetch(first)
  @starts.prefetch(last)
  start = @starts.at(@serial_totals.find_range(first, last + 1, serial))
  prefetch(@records, start + cache_line_size, 2)
  Record.at(@records, start)
}

// Visits the plan of each street in a range of the directory, in order.
pub fn Streets.each_plan(self, first_street: Size, end_street: Size, visit: fn(Plan)) {
  var plan = Plan {}
  for street in first_street..end_street {
    if street + lookahead < end_street { prefetch(@records, @starts.at(street + lookahead), 2) }
    (first, end) = @serial_totals.range(street)
    Record.at(@records, @starts.at(street)).read_plan(end - first, @shapes, edit plan)
    visit(plan)
  }
}
