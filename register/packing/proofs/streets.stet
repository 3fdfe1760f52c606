part of streets

pub proof fn street_is_sound(streets: Streets, id: Int) {
  spec stored = streets.stored[id]
  spec totals = streets.serial_totals.values()

  require 0 <= id < streets.stored.size

  claim stored.id == id and stored.is_encoded(streets.directory) and stored.plan.total > 0
  claim stored.plan.is_sound(streets.shapes.counts())
  claim totals[id] == stored.first_serial
    and totals[id + 1] == stored.first_serial + stored.plan.total
}

proof fn record_is_at_start(streets: Streets, id: Int) {
  require 0 <= id < streets.stored.size
  claim id < streets.starts.size
    and streets.starts.values()[id] + records.padding <= streets.records.size
  claim streets.has_record(id, Record.at(streets.records, streets.starts.values()[id]))

  (stored, starts, bounds) = (streets.stored[id], streets.starts.values(), streets.buckets.values())
  buckets.bucket_has(streets.stored, starts, bounds, bucket_of(stored.hash, bounds.size - 1))
  record = Record.at(streets.records, starts[id])
  records.reads_back(record, stored, streets.directory, streets.shapes.counts())
}

proof fn record_is_named(streets: Streets, id: Int, name: StreetName) {
  require 0 <= id < streets.stored.size
  claim id < streets.starts.size
    and streets.starts.values()[id] + records.padding <= streets.records.size
  claim streets.has_record(id, Record.at(streets.records, streets.starts.values()[id]))
  claim streets.stored[id].id == id
  claim (streets.directory.id_of(name) == id) == (streets.directory.name_of(id) == name)

  record_is_at_start(streets, id)
  directory.names_are_distinct(streets.directory, id, name)
}

proof fn name_leads_to_bucket(streets: Streets, name: StreetName, bucket: Int) {
  spec starts = streets.starts.values()
  spec bounds = streets.buckets.values()

  require streets.buckets.size > 0, bucket == bucket_of(name.hash(), streets.buckets.size - 1)

  claim starts.size == streets.stored.size
    and bucket + 1 < bounds.size
    and bounds[bucket + 1] <= bounds[bounds.size - 1]
  claim buckets.is_edge(streets.stored, starts, bounds[bucket])
  claim if streets.directory.id_of(name) is some(id) {
    streets.stored[id].hash == name.hash()
      and streets.stored[id].bytes.size > 0
      and bounds[bucket] <= starts[id] < bounds[bucket + 1]
  }

  buckets.bucket_has(streets.stored, streets.starts.values(), streets.buckets.values(), bucket)
  if streets.directory.id_of(name) is some(id) {
    street_is_sound(streets, id)
    directory.has_a_name(streets.directory, id)
    records.has_bytes_and_hash(streets.stored[id], streets.directory)
  }
}

// Whether a batch has a sound record for each street in a share.
pub spec fn has_streets(
  batch: Batch,
  start: Int,
  end: Int,
  directory: Directory,
  totals: [Int],
  counts: [Int],
) -> Bool {
  batch.stored.size == end - start and every at, stored in batch.stored {
    is_street(stored, start + at, directory, totals, counts)
  }
}

proof fn batches_start_at_cuts(batches: [Batch], count: Size, end: Int) {
  require batches.size == shares.count_of(count), 0 <= end <= batches.size
  require every at, batch in batches {
    batch.stored.size == shares.cut(count, at + 1) - shares.cut(count, at)
  }

  decreases end
  claim all_stored(batches[..end]).size == shares.cut(count, end)

  if end > 0 { batches_start_at_cuts(batches, count, end - 1) }
}

// With a batch for each share, a street's record is in its share's batch.
pub proof fn batches_have_all(batches: [Batch], count: Size) {
  require batches.size == shares.count_of(count)
  require every at, batch in batches {
    batch.stored.size == shares.cut(count, at + 1) - shares.cut(count, at)
  }

  claim all_stored(batches).size == count
  claim every id in 0..count {
    share = shares.share_with(count, id)
    batches[share].stored.get(id - shares.cut(count, share)) == all_stored(batches)[id]
  } by {
    batches_start_at_cuts(batches, count, shares.share_with(count, id))
    buckets.batch_is_stored(batches, shares.share_with(count, id))
  }
}

pub proof fn batches_agree(batches: [Batch], directory: Directory, totals: [Int], counts: [Int]) {
  spec count = directory.size()

  require directory.is_valid(),
    order.are_totals(totals, count),
    batches.size == shares.count_of(count)
  require every at, batch in batches {
    has_streets(batch, shares.cut(count, at), shares.cut(count, at + 1), directory, totals, counts)
  }

  claim agree(all_stored(batches), directory, totals, counts)

  batches_have_all(batches, directory.size())
}
