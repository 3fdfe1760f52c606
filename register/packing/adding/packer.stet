// Catalogs the plots of the rows that an Intake has gathered, and plans each street.

part proofs/packer

import ../bits { Packed }
import ../buckets { all_stored }
import ../directory { Directory }
import ../hasher { Hasher }
import ../looking_up/listing
import ../marks { Plan }
import ../order
import ../plots { Catalog, Plots, Unit, codes_of, vacant }
import ../records { Batch, Stored }
import ../shapes { Shapes }
import ../shares
import ../street_names { StreetName }
import ../streets { Streets, batches_have_all, is_street }
import ../tallies
import ./log { Entry, RowLog, logged_row_is_valid, units_in }
import ./planner { Planner }
import ./rows { Row, Stretch, stretch_is_unrolled, unrolled }

// `starts` says where each of the directory's streets has its row in `log`.
internal fn pack(take directory: Directory, take log: RowLog, take starts: List<Size>) -> Streets {
  proved require directory.is_valid() and directory.size() == starts.size
  proved require every start in starts { log.rows.has(start) }

  // Each street has just the addresses of its row.
  claim every name: StreetName {
    every entry: Entry {
      listing.units_at(result, name, entry.number).has(entry.unit)
        == (directory.id_of(name) is some(id) and log.has(starts[id], entry))
    }
  }

  count = starts.size
  nation = Nation { log, starts }
  counts = shares.map_shares(count, (start, end) => Census.of(nation, start, end))
  serial_totals = Packed.totals_of(counts.flat_map(census => census.street_sizes))
  (plots, plot_ids) = catalog(nation.log, counts)
  proof censuses_cover_nation(nation, counts, plots, plot_ids)

  // Each `_ = take` frees a large value before the next is made, which lowers the peak of memory.
  _ = take counts
  shapes = Shapes.of(plots)

  hasher = Hasher.of(directory)
  batches = shares.map_shares(
    count,
    (start, end) => nation.plan(start, end, plot_ids, shapes, serial_totals, hasher),
  )
  spec whole = nation
  proof batches_match_rows(nation, batches, plot_ids, shapes, serial_totals.values(), directory)
  _ = take nation
  packed = Streets.of(directory, shapes, serial_totals, batches)
  proof listing_matches_rows(whole, packed)
  packed
}

// A row for each street.
type Nation { log: RowLog, starts: List<Size> }
  claim every start in @starts { @log.rows.has(start) }

spec fn Nation.row(self, street: Int) -> Row {
  opaque

  @log.rows.get(@starts.get(street) else -1) else Row {}
}

inline fn Nation.read(self, street: Size, edit row: Row) {
  claim row == @row(street) and row.is_whole()

  @log.read(@starts[street], edit row)
}

fn Nation.plan(
  self,
  start: Size,
  end: Size,
  plot_ids: [Size],
  shapes: Shapes,
  serial_totals: Packed,
  hasher: Hasher,
) -> Batch {
  claim result.stored.size == max(end - start, 0)
  claim every at, stored in result.stored {
    is_planned(
      stored,
      start + at,
      @row(start + at),
      plot_ids,
      shapes,
      serial_totals.values(),
      hasher.directory,
    )
  }

  var planner = Planner.new(shapes.size()), row = Row {}, plan = Plan {}, batch = Batch.new()
  for street in start..end {
    invariant batch.stored.size == street - start

    @read(street, edit row)
    renumber(plot_ids, edit row.stretches)
    planner.plan(row, shapes, edit plan)
    proof if plan.total > 0 { marks.sound_plan_is_in_range(plan, shapes.counts()) }
    batch.push(plan, serial_totals.at(street), street, hasher)
  }

  batch
}

// Replaces each kind with its plot's id.
inline fn renumber(plot_ids: [Size], edit stretches: List<Stretch>) {
  claim stretches.size == old stretches.size
    and unrolled(stretches) == renumbered(unrolled(old stretches), plot_ids)
  claim every at, stretch in stretches { stretch.length == (old stretches)[at].length }

  for edit stretch in stretches { stretch.plot = plot_ids[stretch.plot] }
  proof stretches_are_renumbered(old stretches, stretches, plot_ids)
}

// How often each kind of plot is used, and those that are used in order of their first use.
type Uses { counts: List<Size>, kinds: List<Size> }
  claim every kind, count in @counts { count == 0 or @kinds.has(kind) }

fn Uses.new(kind_count: Size) -> Uses { Uses { counts: List.filled(kind_count, 0), kinds: [] } }

inline fn Uses.add(edit self, kind: Size, count: Size) {
  claim @kinds.has(kind) and every other: Size {
    if (old @kinds).has(other) { @kinds.has(other) }
  }

  if @counts[kind] == 0 { @kinds.push(kind) }
  @counts[kind] += count
}

// What a share of streets has in it.
type Census {
  kinds: List<Size>,  // In order of their first use.
  use_counts: List<Size>,
  street_sizes: List<Int>,
}

fn Census.of(nation: Nation, start: Size, end: Size) -> Census {
  claim result.street_sizes == nation.sizes(start, end)
  claim every street in start..end { are_among(nation.row(street).stretches, result.kinds) }

  var uses = Uses.new(nation.log.kinds.size), street_sizes = List<Int>(), row = Row {}
  for street in start..end {
    nation.read(street, edit row)
    street_sizes.push(count_uses(row.stretches, nation.log, edit uses))
  }

  Census { use_counts: uses.kinds.map(kind => uses.counts[kind]), kinds: uses.kinds, street_sizes }
}

// Returns how many addresses the stretches have.
inline fn count_uses(stretches: [Stretch], log: RowLog, edit uses: Uses) -> Int {
  claim result == size_of(stretches, log) and are_among(stretches, uses.kinds)
  claim every kind: Size {
    if (old uses.kinds).has(kind) { uses.kinds.has(kind) }
  }

  var size = 0
  for stretch in stretches {
    uses.add(stretch.plot, stretch.length)
    size += stretch.length * log.kinds.key_at(stretch.plot).size
  }

  size
}

fn total_uses(kind_count: Size, counts: [Census]) -> Uses {
  claim every census in counts {
    every kind in census.kinds { result.kinds.has(kind) }
  }

  var uses = Uses.new(kind_count)
  for census in counts {
    for index, used in census.kinds { uses.add(used, census.use_counts[index]) }
  }

  uses
}

// Returns the plots, and the id of each kind. They're cataloged in the order that the streets use
// them, so that their ids don't depend on the order that addresses came in. A kind that was only
// ever part of a plot is left out.
fn catalog(log: RowLog, counts: [Census]) -> (Plots, List<Size>) {
  claim result.0.is_valid()
  claim every census in counts {
    every kind in census.kinds { is_cataloged(kind, log, result.0, result.1) }
  }

  uses = total_uses(log.kinds.size, counts)
  var drafts = Catalog.new(), ids: List<Size> = List.filled(log.kinds.size, 0)
  for _done, kind in uses.kinds {
    invariant drafts.drafts().size > 1 and drafts.drafts()[vacant] == []
    invariant every at in 0.._done {
      uses.kinds[at] < ids.size
        and drafts.drafts().get(ids[uses.kinds[at]]) == units_in(log.kinds, uses.kinds[at])
    }

    units = log.kinds.key_at(kind).map(Unit.of)
    ids[kind] = drafts.add(units, uses.counts[kind])
  }

  (plots, final_ids) = drafts.finish()
  (plots, ids.map(draft_id => final_ids[draft_id]))
}
