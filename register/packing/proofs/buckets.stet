part of buckets

pub proof fn batch_is_stored(batches: [Batch], index: Int) {
  spec first = all_stored(batches[..index]).size

  require 0 <= index < batches.size

  claim all_stored(batches[..index + 1]).size == first + batches[index].stored.size
  claim first + batches[index].stored.size <= all_stored(batches).size
  claim every at, record in batches[index].stored { all_stored(batches)[first + at] == record }

  if index < batches.size - 1 { batch_is_stored(batches[..batches.size - 1], index) }
}

// How many bytes of the first `count` records belong in a bucket.
spec fn bytes_in(all: [Stored], count: Int, bucket: Int, bucket_count: Size) -> Int {
  decreases count
  claim result >= 0

  record = all.get(count - 1) else return 0
  bytes_in(all, count - 1, bucket, bucket_count)
    + if bucket_of(record.hash, bucket_count) == bucket { record.bytes.size } else { 0 }
}

proof fn bytes_grow(all: [Stored], count: Int, bucket: Int, bucket_count: Size) {
  require 0 <= count <= all.size
  decreases all.size - count
  claim bytes_in(all, count, bucket, bucket_count) <= bytes_in(all, all.size, bucket, bucket_count)

  if count < all.size { bytes_grow(all, count + 1, bucket, bucket_count) }
}

// Whether each bucket has just the room that its records need.
pub spec fn have_room(all: [Stored], bounds: [Int]) -> Bool {
  1 < bounds.size <= 1 << 56 and bounds[0] == 0 and every bucket in 0..bounds.size - 1 {
    bounds[bucket + 1] == bounds[bucket] + bytes_in(all, all.size, bucket, bounds.size - 1)
  }
}

// Whether the records so far fill all but each bucket's free range, which the rest will just fill.
spec fn leave_free(all: [Stored], starts: [Int], bounds: [Int], free: [(Int, Int)]) -> Bool {
  opaque

  are_apart(all, starts, bounds)
    and free.size == bounds.size - 1
    and is_room_for_rest(all, starts.size, bounds, free)
    and avoid(all, starts, free)
    and cover_all_but(all, starts, bounds, free)
}

spec fn is_room_for_rest(all: [Stored], done: Int, bounds: [Int], free: [(Int, Int)]) -> Bool {
  require free.size == bounds.size - 1, free.size <= 1 << 56

  every bucket, room in free {
    bounds[bucket] <= room.0
      and room.1 <= bounds[bucket + 1]
      and room.1 - room.0
        == bytes_in(all, all.size, bucket, free.size) - bytes_in(all, done, bucket, free.size)
  }
}

spec fn avoid(all: [Stored], starts: [Int], free: [(Int, Int)]) -> Bool {
  require starts.size <= all.size, 0 < free.size <= 1 << 56

  every id, start in starts {
    room = free[bucket_of(all[id].hash, free.size)]
    start + all[id].bytes.size <= room.0 or room.1 <= start
  }
}

spec fn cover_all_but(all: [Stored], starts: [Int], bounds: [Int], free: [(Int, Int)]) -> Bool {
  require free.size == bounds.size - 1

  every bucket, room in free {
    every at in bounds[bucket]..bounds[bucket + 1] {
      room.0 <= at < room.1 or is_covered(all, starts, at)
    }
  }
}

proof fn all_is_free(all: [Stored], bounds: [Int], free: [(Int, Int)]) {
  require have_room(all, bounds), free.size == bounds.size - 1
  require every bucket, room in free { room.0 == bounds[bucket] and room.1 == bounds[bucket + 1] }
  claim leave_free(all, [], bounds, free)

  order.sorted_step_by_step(bounds)
}

proof fn more_is_covered(all: [Stored], starts: [Int], start: Int, at: Int) {
  require starts.size < all.size
  claim if is_covered(all, starts, at) or start <= at < start + all[starts.size].bytes.size {
    is_covered(all, starts + [start], at)
  }
}

proof fn one_more_is_placed(
  all: [Stored],
  starts: [Int],
  start: Int,
  bounds: [Int],
  earlier: [(Int, Int)],
  free: [(Int, Int)],
) {
  spec bucket = bucket_of(all[starts.size].hash, earlier.size)
  spec end = start + all[starts.size].bytes.size

  require leave_free(all, starts, bounds, earlier), starts.size < all.size
  require 0 < earlier.size <= 1 << 56, free.size == earlier.size
  require every other, room in free { other == bucket or room == earlier[other] }
  require (start == earlier[bucket].0 and free[bucket] == (end, earlier[bucket].1))
    or (end == earlier[bucket].1 and free[bucket] == (earlier[bucket].0, start))

  claim leave_free(all, starts + [start], bounds, free)

  own = bucket_of(all[starts.size].hash, earlier.size)
  unfold leave_free(all, starts, bounds, earlier)
  bytes_grow(all, starts.size + 1, own, free.size)
  prove every id in 0..starts.size {
    starts[id] + all[id].bytes.size <= start or start + all[starts.size].bytes.size <= starts[id]
  }

  prove every other, room in free {
    every at in bounds[other]..bounds[other + 1] {
      room.0 <= at < room.1 or is_covered(all, starts + [start], at)
    }
  } by {
    more_is_covered(all, starts, start, at)
  }
}

proof fn none_is_free(all: [Stored], starts: [Int], bounds: [Int], free: [(Int, Int)]) {
  require leave_free(all, starts, bounds, free), starts.size == all.size
  claim are_placed(all, starts, bounds)
}

proof fn one_more_is_copied(
  earlier: [u8],
  bytes: [u8],
  all: [Stored],
  starts: [Int],
  bounds: [Int],
  id: Int,
) {
  require are_placed(all, starts, bounds),
    has_records(earlier, all, starts, id),
    0 <= id < min(all.size, starts.size)
  require bytes.size == earlier.size, appears_at(bytes, all[id].bytes, starts[id])
  require every at in 0..bytes.size {
    starts[id] <= at < starts[id] + all[id].bytes.size or bytes[at] == earlier[at]
  }

  claim has_records(bytes, all, starts, id + 1)
}

// Whether no record runs across this byte's start.
pub spec fn is_edge(all: [Stored], starts: [Int], at: Int) -> Bool {
  opaque

  every id in 0..min(all.size, starts.size) {
    at <= starts[id] or starts[id] + all[id].bytes.size <= at
  }
}

pub proof fn bucket_has(all: [Stored], starts: [Int], bounds: [Int], bucket: Int) {
  require are_placed(all, starts, bounds)
  claim starts.size == all.size and 1 < bounds.size <= 1 << 56
  claim if 0 <= bucket < bounds.size - 1 {
    is_edge(all, starts, bounds[bucket])
      and bounds[bucket] <= bounds[bucket + 1] <= bounds[bounds.size - 1]
      and every id, start in starts {
        if bucket_of(all[id].hash, bounds.size - 1) == bucket {
          bounds[bucket] <= start <= bounds[bucket + 1] - all[id].bytes.size
        }
      }
  }
}

// The record that starts at an edge. Its end is the next edge.
pub spec fn record_from(all: [Stored], starts: [Int], bounds: [Int], at: Int) -> Int {
  opaque

  require are_placed(all, starts, bounds),
    is_edge(all, starts, at),
    bounds.last() is some(end) and 0 <= at < end
  claim 0 <= result < min(all.size, starts.size) and starts[result] == at
  claim is_edge(all, starts, at + all[result].bytes.size)
  claim every id in 0..min(all.size, starts.size) {
    id == result
      or all[id].bytes.is_empty()
      or starts[id] < at
      or at + all[result].bytes.size <= starts[id]
  }

  proof {
    unfold are_placed(all, starts, bounds)
    prove is_covered(all, starts, at)
    unfold is_covered(all, starts, at)
    unfold is_edge(all, starts, at)
  }

  for id, start in starts {
    if start <= at < start + all[id].bytes.size { return id }
  }

  0
}
