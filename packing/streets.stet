// The streets as a register holds them while it answers questions.
//
// Waiting for memory takes most of a lookup's time, so a lookup by name waits just once. All that's
// needed of a street is in one record, and the records lie end to end, grouped into buckets by the
// hashes of their names. The table of buckets is small enough to stay in the processor's cache, and
// a bucket's cache lines are all fetched together.

import ./bits { Packed, Shortcuts }
import ./directory { Directory }
import ./marks { Plan }
import ./names { StreetName }
import ./records { Batch, Record }
import ./shapes { Shapes }

const cache_line_size = 64
const usual_bucket_size = 6 * cache_line_size
const prefetched_lines = 9

// How many streets ahead a pass over all of them starts to fetch a record.
const lookahead = 12

pub type Streets {
  pub readonly directory: Directory,
  pub readonly shapes: Shapes,

  // For each street and then for the end, how many addresses come before.
  pub readonly serial_totals: Packed,
  shortcuts: Shortcuts,
  records: List<u8>,
  starts: Packed,   // For each street, where its record starts.
  buckets: Packed,  // For each bucket and then for the end, where its first record starts.
}

// The batches have a record for each of the directory's streets, in the same order.
pub fn Streets.of(
  take directory: Directory,
  take shapes: Shapes,
  take serial_totals: Packed,
  take batches: List<Batch>,
) -> Streets {
  byte_count = batches.sum(batch => batch.bytes.size)
  var sizes = List.filled(min(byte_count / usual_bucket_size, directory.size()) + 1, 0)
  for batch in batches {
    for entry in batch.entries { sizes[bucket_of(entry.hash, sizes.size)] += entry.size }
  }

  buckets = Packed.totals_of(sizes)
  starts = choose_starts(batches, buckets, serial_totals)
  records = gather(batches, starts, byte_count)
  shortcuts = Shortcuts.of(serial_totals)
  Streets { directory, shapes, serial_totals, shortcuts, records, starts, buckets }
}

inline fn bucket_of(hash: u64, bucket_count: Size) -> Size { Int(hash.mul_high(u64(bucket_count))) }

// A street with many addresses is asked about more often. So a bucket is filled from the front with
// the records that have more addresses to the byte than usual, and from the back with the others.
fn choose_starts(batches: [Batch], buckets: Packed, serial_totals: Packed) -> Packed {
  var free = List.filled_by(buckets.size - 1, bucket => buckets.range(bucket))
  byte_count = buckets.at(buckets.size - 1)
  address_count = serial_totals.at(serial_totals.size - 1)

  var starts = List<Int>()
  starts.reserve_exact(serial_totals.size)
  for batch in batches {
    for entry in batch.entries {
      (first, end) = serial_totals.range(starts.size)
      is_dense = i128(end - first) * byte_count > i128(address_count) * entry.size
      edit room = free[bucket_of(entry.hash, free.size)]
      starts.push(if is_dense { room.0 } else { room.1 - entry.size })
      room.0 += entry.size * Int(is_dense)
      room.1 -= entry.size * Int(not is_dense)
    }
  }

  Packed.of(starts)
}

fn gather(batches: [Batch], starts: Packed, byte_count: Size) -> List<u8> {
  var all = List.filled(byte_count + records.padding, u8(0)), street = 0
  for batch in batches {
    var at = 0
    for entry in batch.entries {
      if street + lookahead < starts.size { prefetch(all, starts.at(street + lookahead), 2) }
      start = starts.at(street)
      all[start..start + entry.size].copy_from(batch.bytes[at..at + entry.size])
      at += entry.size
      street += 1
    }
  }

  all
}

inline fn prefetch(bytes: [u8], start: Size, line_count: Size) {
  for line in 0..line_count { bytes.prefetch(start + line * cache_line_size) }
}

pub inline fn Streets.address_count(self) -> Size { @serial_totals.at(@directory.size()) }

pub inline fn Streets.find(self, name: StreetName) -> Record? {
  from self

  // Another street is never taken for this one, whatever the hashes are.
  claim if result is some(record) {
    if record.name(@directory) returns stored { stored == name }
  }

  hash = name.hash()
  (start, end) = @buckets.range(bucket_of(hash, @buckets.size - 1))
  prefetch(@records, start, prefetched_lines)
  var at = start
  while at < end {
    record = Record.at(@records, at)
    if record.has_tag_of(hash) and record.is_named(name, @directory) { return record }
    at += record.size()
  }

  none
}

// Returns the street that has a serial number, which has to be less than `address_count`.
pub inline fn Streets.find_serial(self, serial: Size) -> Record {
  (first, last) = @shortcuts.range(serial)
  @starts.prefetch(first)
  @starts.prefetch(last)
  start = @starts.at(@serial_totals.find_range(first, last + 1, serial))
  prefetch(@records, start + cache_line_size, 2)
  Record.at(@records, start)
}

// Visits the plan of each street in a range of the directory, in order.
pub fn Streets.each_plan(self, first_street: Size, end_street: Size, visit: fn(Plan)) {
  var plan = Plan {}
  for street in first_street..end_street {
    if street + lookahead < end_street { prefetch(@records, @starts.at(street + lookahead), 2) }
    (first, end) = @serial_totals.range(street)
    Record.at(@records, @starts.at(street)).read_plan(end - first, @shapes, edit plan)
    visit(plan)
  }
}
