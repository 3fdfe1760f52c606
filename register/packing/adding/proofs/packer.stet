part of packer

// How many addresses some stretches have.
spec fn size_of(stretches: [Stretch], log: RowLog) -> Int {
  last = stretches.last() else return 0
  size_of(stretches[..stretches.size - 1], log) + last.length * units_in(log.kinds, last.plot).size
}

spec fn Nation.sizes(self, start: Int, end: Int) -> [Int] {
  range_list(start, end).map(street => size_of(@row(street).stretches, @log))
}

spec fn are_among(stretches: [Stretch], kinds: [Size]) -> Bool {
  every stretch in stretches { kinds.has(stretch.plot) }
}

spec fn is_cataloged(kind: Int, log: RowLog, plots: Plots, plot_ids: [Size]) -> Bool {
  opaque

  plot_ids.get(kind) is some(id)
    and id < plots.size()
    and plots.expanded(id) == units_in(log.kinds, kind)
}

spec fn Nation.is_cataloged(self, plots: Plots, plot_ids: [Size]) -> Bool {
  every street in 0..@starts.size {
    every stretch in @row(street).stretches { is_cataloged(stretch.plot, @log, plots, plot_ids) }
  }
}

spec fn renumbered(kinds: [Int], plot_ids: [Size]) -> [Int] {
  kinds.map(kind => Int(plot_ids.get(kind) else 0))
}

proof fn stretches_are_renumbered(earlier: [Stretch], stretches: [Stretch], plot_ids: [Size]) {
  require earlier.size == stretches.size
  require every at, stretch in stretches {
    stretch.length == earlier[at].length and plot_ids.get(earlier[at].plot) == stretch.plot
  }

  claim unrolled(stretches) == renumbered(unrolled(earlier), plot_ids)

  if earlier.size > 0 {
    stretches_are_renumbered(earlier[..earlier.size - 1], stretches[..earlier.size - 1], plot_ids)
  }
}

proof fn sizes_join(nation: Nation, counts: [Census], end: Int) {
  spec count = nation.starts.size

  require counts.size == shares.count_of(count), 0 <= end <= counts.size
  require every at, census in counts {
    census.street_sizes == nation.sizes(shares.cut(count, at), shares.cut(count, at + 1))
  }

  decreases end

  claim counts[..end].flat_map(census => census.street_sizes)
    == nation.sizes(0, shares.cut(count, end))

  if end > 0 {
    sizes_join(nation, counts, end - 1)
    shares.cuts_rise(nation.starts.size, end - 1)
  }
}

proof fn censuses_cover_nation(nation: Nation, counts: [Census], plots: Plots, plot_ids: [Size]) {
  spec count = nation.starts.size

  require counts.size == shares.count_of(count)
  require every at, census in counts {
    (start, end) = (shares.cut(count, at), shares.cut(count, at + 1))
    census.street_sizes == nation.sizes(start, end)
      and (every street in start..end { are_among(nation.row(street).stretches, census.kinds) })
      and every kind in census.kinds { is_cataloged(kind, nation.log, plots, plot_ids) }
  }

  claim counts.flat_map(census => census.street_sizes) == nation.sizes(0, count)
  claim nation.is_cataloged(plots, plot_ids)

  sizes_join(nation, counts, counts.size)
  prove every street in 0..nation.starts.size {
    are_among(
      nation.row(street).stretches,
      counts[shares.share_with(nation.starts.size, street)].kinds,
    )
  }
}

spec fn is_planned(
  stored: Stored,
  id: Int,
  row: Row,
  plot_ids: [Size],
  shapes: Shapes,
  totals: [Int],
  directory: Directory,
) -> Bool {
  opaque

  plan = stored.plan
  stored.id == id
    and totals.get(id) == stored.first_serial
    and plan.is_sound(shapes.counts())
    and plan.sides == row.sides
    and plan.row() == renumbered(row.plots(), plot_ids)
    and (plan.total == 0 or stored.is_encoded(directory))
}

// Counting a row by its kinds gives the same total as counting it by their plots.
proof fn counts_agree(row: Row, log: RowLog, plot_ids: [Size], shapes: Shapes, count: Int) {
  spec end = unrolled(row.stretches[..count]).size

  require every stretch in row.stretches { is_cataloged(stretch.plot, log, shapes.plots, plot_ids) }
  require 0 <= count <= row.stretches.size
  decreases count

  claim tallies.count_before(renumbered(row.plots(), plot_ids), shapes.counts(), end)
    == size_of(row.stretches[..count], log)
  claim end <= row.plots().size
    and every at in 0..end { is_cataloged(row.plots()[at], log, shapes.plots, plot_ids) }

  if count > 0 {
    (start, last) = (unrolled(row.stretches[..count - 1]).size, row.stretches[count - 1])
    counts_agree(row, log, plot_ids, shapes, count - 1)
    stretch_is_unrolled(row.stretches, count - 1)
    tallies.count_stretch(
      renumbered(row.plots(), plot_ids),
      shapes.counts(),
      start,
      start + last.length,
      plot_ids[last.plot],
    )
  }
}

// Whether a plan has the row's units at every number.
spec fn matches(plan: Plan, plots: Plots, row: Row, log: RowLog) -> Bool {
  opaque

  every number: u32 {
    listing.units_of(plan, plots, number) == units_in(log.kinds, row.plot_of(number))
  }
}

proof fn record_matches_row(
  nation: Nation,
  stored: Stored,
  id: Int,
  plot_ids: [Size],
  shapes: Shapes,
  totals: [Int],
  directory: Directory,
) {
  require 0 <= id < nation.starts.size, nation.is_cataloged(shapes.plots, plot_ids)
  require order.add_up(totals, nation.sizes(0, nation.starts.size))
  require is_planned(stored, id, nation.row(id), plot_ids, shapes, totals, directory)
  claim is_street(stored, id, directory, totals, shapes.counts()) and totals[id] < totals[id + 1]
  claim matches(stored.plan, shapes.plots, nation.row(id), nation.log)

  row = nation.row(id)
  logged_row_is_valid(nation.log, nation.starts[id])
  counts_agree(row, nation.log, plot_ids, shapes, row.stretches.size)

  prove every number: u32 {
    listing.units_of(stored.plan, shapes.plots, number)
      == units_in(nation.log.kinds, row.plot_of(number))
  } by {
    if row.sides.position_of(number) is some(at) {
      unfold is_cataloged(row.plots()[at], nation.log, shapes.plots, plot_ids)
    }
  }
}

proof fn batches_match_rows(
  nation: Nation,
  batches: [Batch],
  plot_ids: [Size],
  shapes: Shapes,
  totals: [Int],
  directory: Directory,
) {
  spec count = nation.starts.size

  require directory.is_valid(), directory.size() == count, batches.size == shares.count_of(count)
  require nation.is_cataloged(shapes.plots, plot_ids), order.add_up(totals, nation.sizes(0, count))
  require every share, batch in batches {
    start = shares.cut(count, share)
    batch.stored.size == max(shares.cut(count, share + 1) - start, 0)
      and every at, stored in batch.stored {
        is_planned(stored, start + at, nation.row(start + at), plot_ids, shapes, totals, directory)
      }
  }

  claim streets.agree(all_stored(batches), directory, totals, shapes.counts())
  claim every id, stored in all_stored(batches) {
    matches(stored.plan, shapes.plots, nation.row(id), nation.log)
  }

  size = nation.starts.size

  batches_have_all(batches, size)
  prove every id in 0..size {
    stored = all_stored(batches)[id]
    is_street(stored, id, directory, totals, shapes.counts())
      and totals[id] < totals[id + 1]
      and matches(stored.plan, shapes.plots, nation.row(id), nation.log)
  } by {
    share = shares.share_with(size, id)
    record_matches_row(
      nation,
      batches[share].stored[id - shares.cut(size, share)],
      id,
      plot_ids,
      shapes,
      totals,
      directory,
    )
  }
}

proof fn listing_matches_rows(nation: Nation, packed: Streets) {
  require packed.stored.size == nation.starts.size
  require every id, stored in packed.stored {
    matches(stored.plan, packed.shapes.plots, nation.row(id), nation.log)
  }

  claim every name: StreetName {
    every entry: Entry {
      listing.units_at(packed, name, entry.number).has(entry.unit)
        == (packed.directory.id_of(name) is some(id) and nation.log.has(nation.starts[id], entry))
    }
  }
}
