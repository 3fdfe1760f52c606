// The streets as a register holds them while it answers questions.
//
// Waiting for memory takes most of a lookup's time, so a lookup by name waits just once. All that's
// needed of a street is in one record, and the records lie end to end, grouped into buckets by the
// hashes of their names. The table of buckets is small enough to stay in the processor's cache, and
// a bucket's cache lines are all fetched together.

part proofs/streets

import ./bits { Packed, Shortcuts }
import ./buckets { all_stored, bucket_of, cache_line_size, lookahead, prefetch, prefetched_lines }
import ./directory { Directory }
import ./marks { Plan }
import ./order
import ./records { Batch, Record, Stored }
import ./shapes { Shapes }
import ./shares
import ./street_names { StreetName }

pub type Streets {
  pub readonly directory: Directory,
  pub readonly shapes: Shapes,

  // For each street and then for the end, how many addresses come before.
  pub readonly serial_totals: Packed,
  shortcuts: Shortcuts,
  records: List<u8>,
  starts: Packed,   // For each street, where its record starts.
  buckets: Packed,  // For each bucket and then for the end, where its first record starts.

  // For each street, its record and what that was made from. Only proofs have these.
  pub readonly stored: ProofOnly<List<Stored>>,
}
  claim agree(@stored, @directory, @serial_totals.values(), @shapes.counts())
  claim buckets.are_placed(@stored, @starts.values(), @buckets.values())
  claim buckets.has_records(@records, @stored, @starts.values(), @starts.size)
  claim @buckets.values().last() == @records.size - records.padding
  claim @shortcuts.are_for(@serial_totals.values())

// Whether there's a sound record for each name, and the totals count each one's addresses.
pub spec fn agree(all: [Stored], directory: Directory, totals: [Int], counts: [Int]) -> Bool {
  directory.is_valid()
    and all.size == directory.size()
    and order.are_totals(totals, all.size)
    and every id, stored in all { is_street(stored, id, directory, totals, counts) }
}

pub spec fn is_street(
  stored: Stored,
  id: Int,
  directory: Directory,
  totals: [Int],
  counts: [Int],
) -> Bool {
  opaque

  stored.id == id
    and stored.is_encoded(directory)
    and stored.plan.is_sound(counts)
    and stored.plan.total > 0
    and totals.get(id) == stored.first_serial
    and totals.get(id + 1) == stored.first_serial + stored.plan.total
}

// The batches have a record for each of the directory's streets, in the same order.
internal fn Streets.of(
  take directory: Directory,
  take shapes: Shapes,
  take serial_totals: Packed,
  take batches: List<Batch>,
) -> Streets {
  proved require agree(all_stored(batches), directory, serial_totals.values(), shapes.counts())
  claim result.stored == all_stored(batches)
    and result.directory == directory
    and result.shapes == shapes
  claim result.serial_totals == serial_totals

  bounds = buckets.measure(batches, directory.size())
  starts = buckets.choose_starts(batches, bounds, serial_totals)
  records = buckets.gather(batches, starts, bounds)
  shortcuts = Shortcuts.of(serial_totals)
  Streets {
    directory,
    shapes,
    serial_totals,
    shortcuts,
    records,
    starts,
    buckets: bounds,
    stored: proof_only(all_stored(batches)),
  }
}

pub inline fn Streets.address_count(self) -> Size {
  claim result == @serial_totals.values()[@stored.size]

  @serial_totals.at(@directory.size())
}

// How many addresses the streets in first..end have.
pub inline fn Streets.addresses_in(self, first: Size, end: Size) -> Size {
  @serial_totals.at(end) - @serial_totals.at(first)
}

// Whether this is the record of the street that has an id.
pub spec fn Streets.has_record(self, id: Int, record: Record) -> Bool {
  0 <= id < @stored.size and record.reads_as(@stored[id], @directory, @shapes.counts())
}

pub inline fn Streets.find(self, name: StreetName) -> Record? {
  from self

  claim never panics
  claim terminates

  // Another street is never taken for this one, whatever the hashes are.
  claim if result is some(record) {
    record.name(@directory) returns _ and record.name(@directory) == name
  }

  // A street is found just if the directory has it, and the record is that street's own.
  claim if @directory.id_of(name) is some(id) {
    result is some(record) and @has_record(id, record)
  } else {
    result is none
  }

  hash = name.hash()
  bucket = bucket_of(hash, @buckets.size - 1)
  (start, end) = @buckets.range(bucket)
  proof name_leads_to_bucket(self, name, bucket)
  prefetch(@records, start, prefetched_lines)
  var at = start
  while at < end {
    invariant buckets.is_edge(@stored, @starts.values(), at)
    invariant if @directory.id_of(name) is some(id) { at <= @starts.values()[id] }

    record = Record.at(@records, at)
    proof record_is_named(
      self,
      buckets.record_from(@stored, @starts.values(), @buckets.values(), at),
      name,
    )
    if record.has_tag_of(hash) and record.is_named(name, @directory) { return record }
    at += record.size()
  }

  none
}

// Returns the street that has a serial number, which has to be less than `address_count`.
internal inline fn Streets.find_serial(self, serial: Size) -> Record {
  proved require serial < @serial_totals.values()[@stored.size]
  claim never panics
  claim terminates
  claim @has_record(order.owner(@serial_totals.values(), serial), result)

  proof bits.shortcuts_surround(@shortcuts, @serial_totals.values(), serial)
  (first, last) = @shortcuts.range(serial)
  @starts.prefetch(first)
  @starts.prefetch(last)
  id = @serial_totals.find_range(first, last + 1, serial)
  proof record_is_at_start(self, id)
  start = @starts.at(id)
  prefetch(@records, start + cache_line_size, 2)
  Record.at(@records, start)
}

// It's quickest to ask for the streets in order.
pub inline fn Streets.record_of(self, id: Size) -> Record {
  require id < @directory.size()
  claim @has_record(id, result)

  if id + lookahead < @starts.size { prefetch(@records, @starts.at(id + lookahead), 2) }
  proof record_is_at_start(self, id)
  Record.at(@records, @starts.at(id))
}

// Makes `plan` a street's own.
pub inline fn Streets.read_plan(self, id: Size, edit plan: Plan) {
  require id < @directory.size()
  claim plan.is_like(@stored[id].plan) and plan.is_sound(@shapes.counts())

  (first, end) = @serial_totals.range(id)
  proof street_is_sound(self, id)
  @record_of(id).read_plan(end - first, @shapes, edit plan)
}
