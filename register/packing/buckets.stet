// Lays records end to end, grouped into buckets by the hashes of their names.

part proofs/buckets

import ./bits { Packed }
import ./order
import ./records { Batch, Stored }

pub const cache_line_size = 64
const usual_bucket_lines = 6
const usual_bucket_size = usual_bucket_lines * cache_line_size

// How many cache lines a lookup fetches at once. Buckets vary in size, and may start in the middle
// of a line, so it takes half as many again as the usual bucket to cover most of them.
pub const prefetched_lines = usual_bucket_lines * 3 / 2

// How many streets ahead a pass over all of them starts to fetch a record.
pub const lookahead = 12

pub inline fn prefetch(bytes: [u8], start: Size, line_count: Size) {
  for line in 0..line_count { bytes.prefetch(start + line * cache_line_size) }
}

pub inline fn bucket_of(hash: u64, bucket_count: Size) -> Size {
  claim never panics
  claim result < max(bucket_count, 1)

  Int(hash.mul_high(u64(bucket_count)))
}

pub spec fn all_stored(batches: [Batch]) -> [Stored] {
  if batches.is_empty() { return [] }
  all_stored(batches[..batches.size - 1]) + batches[batches.size - 1].stored
}

// Whether each record is in its own bucket, and they fill the buckets without overlapping.
pub spec fn are_placed(all: [Stored], starts: [Int], bounds: [Int]) -> Bool {
  opaque

  starts.size == all.size
    and are_apart(all, starts, bounds)
    and every at in 0..bounds[bounds.size - 1] { is_covered(all, starts, at) }
}

spec fn are_apart(all: [Stored], starts: [Int], bounds: [Int]) -> Bool {
  1 < bounds.size <= 1 << 56
    and order.are_totals(bounds, bounds.size - 1)
    and starts.size <= all.size
    and (every id, start in starts {
      bucket = bucket_of(all[id].hash, bounds.size - 1)
      bounds[bucket] <= start and start + all[id].bytes.size <= bounds[bucket + 1]
    })
    and every j in 0..starts.size {
      every i in 0..j {
        starts[i] + all[i].bytes.size <= starts[j] or starts[j] + all[j].bytes.size <= starts[i]
      }
    }
}

spec fn is_covered(all: [Stored], starts: [Int], at: Int) -> Bool {
  opaque

  any id in 0..min(starts.size, all.size) { starts[id] <= at < starts[id] + all[id].bytes.size }
}

// Returns where each bucket starts, and then where the last ends.
pub fn measure(batches: [Batch], street_count: Size) -> Packed {
  claim have_room(all_stored(batches), result.values())

  spec all = all_stored(batches)
  byte_count = batches.sum(batch => batch.bytes.size)
  var sizes = List.filled(min(byte_count / usual_bucket_size, street_count) + 1, 0)
  for _done, batch in batches {
    proof batch_is_stored(batches, _done)
    for _at, summary in batch.summaries {
      invariant every bucket, size in sizes {
        size == bytes_in(all, all_stored(batches[.._done]).size + _at, bucket, sizes.size)
      }

      sizes[bucket_of(summary.hash, sizes.size)] += summary.size
    }
  }

  Packed.totals_of(sizes)
}

// A street with many addresses is asked about more often. So a bucket is filled from the front with
// the records that have more addresses to the byte than usual, and from the back with the others.
internal fn choose_starts(batches: [Batch], bounds: Packed, serial_totals: Packed) -> Packed {
  proved require have_room(all_stored(batches), bounds.values())
  claim are_placed(all_stored(batches), result.values(), bounds.values())

  spec all = all_stored(batches)
  var free = List.filled_by(bounds.size - 1, bucket => bounds.range(bucket))
  byte_count = bounds.at(bounds.size - 1)
  address_count = serial_totals.at(serial_totals.size - 1)

  var starts = List<Int>()
  starts.reserve_exact(serial_totals.size)
  proof all_is_free(all, bounds.values(), free)
  for _done, batch in batches {
    invariant starts.size == all_stored(batches[.._done]).size and free.size == bounds.size - 1

    // Each bucket's free range is just large enough for its records that are still to come.
    invariant leave_free(all, starts, bounds.values(), free)

    proof batch_is_stored(batches, _done)
    for _at, summary in batch.summaries {
      invariant starts.size == all_stored(batches[.._done]).size + _at
        and free.size == bounds.size - 1

      (first, end) = serial_totals.range(starts.size)
      is_dense = i128(end - first) * byte_count > i128(address_count) * summary.size
      spec (earlier_starts, earlier_free) = (starts, free)
      edit room = free[bucket_of(summary.hash, free.size)]
      starts.push(if is_dense { room.0 } else { room.1 - summary.size })
      room.0 += summary.size * Int(is_dense)
      room.1 -= summary.size * Int(not is_dense)
      proof one_more_is_placed(
        all,
        earlier_starts,
        starts[starts.size - 1],
        bounds.values(),
        earlier_free,
        free,
      )
    }
  }

  proof none_is_free(all, starts, bounds.values(), free)
  Packed.of(starts)
}

// Copies each record to its place.
internal fn gather(batches: [Batch], starts: Packed, bounds: Packed) -> List<u8> {
  proved require are_placed(all_stored(batches), starts.values(), bounds.values())
  claim bounds.values().last() == result.size - records.padding
  claim has_records(result, all_stored(batches), starts.values(), starts.size)

  spec all = all_stored(batches)
  var bytes = List.filled(bounds.at(bounds.size - 1) + records.padding, u8(0)), street = 0
  for _done, batch in batches {
    invariant street == all_stored(batches[.._done]).size
      and has_records(bytes, all, starts.values(), street)

    proof batch_is_stored(batches, _done)
    var at = 0
    for _index, summary in batch.summaries {
      invariant street == all_stored(batches[.._done]).size + _index
        and has_records(bytes, all, starts.values(), street)
      invariant at == batch.stored[.._index].flat_map(record => record.bytes).size

      if street + lookahead < starts.size { prefetch(bytes, starts.at(street + lookahead), 2) }
      start = starts.at(street)
      spec earlier = bytes
      bytes[start..start + summary.size].copy_from(batch.bytes[at..at + summary.size])
      proof {
        prove all[street] == batch.stored[_index]
        one_more_is_copied(earlier, bytes, all, starts.values(), bounds.values(), street)
      }

      at += summary.size
      street += 1
    }
  }

  bytes
}

// Whether the first `count` records are in their places.
pub spec fn has_records(bytes: [u8], all: [Stored], starts: [Int], count: Int) -> Bool {
  opaque

  count <= min(all.size, starts.size)
    and every id in 0..count { appears_at(bytes, all[id].bytes, starts[id]) }
}
