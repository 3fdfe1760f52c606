// Catalogs the plots of the rows that an Intake has gathered, and plans each street.

import ./bits { Packed }
import ./directory { Directory }
import ./log { RowLog }
import ./marks { Plan }
import ./planner { Planner }
import ./plots { Catalog, Plots, Unit, UnitCode }
import ./ranges
import ./records { Batch }
import ./rows { Row }
import ./shapes { Shapes }
import ./streets { Streets }

// `starts` says where each of the directory's streets has its row in `log`.
pub fn pack(take directory: Directory, take log: RowLog, take starts: List<Size>) -> Streets {
  counts = ranges.map_ranges(starts.size, (start, end) => Census.of(log, starts[start..end]))
  serial_totals = Packed.totals_of(counts.flat_map(census => census.street_sizes))
  (plots, plot_ids) = catalog(log.kinds, counts)
  _ = take counts
  if not plots.is_sound() { panic("a catalog makes sound plots") }
  shapes = Shapes.of(plots)

  batches = ranges.map_ranges(starts.size, (start, end) => {
    var planner = Planner.new(shapes.size()), row = Row {}, plan = Plan {}, batch = Batch.new()
    for street in start..end {
      log.read(starts[street], edit row)
      for edit stretch in row.stretches { stretch.plot = plot_ids[stretch.plot] }
      planner.plan(row, shapes, edit plan)
      batch.push(plan, serial_totals.at(street), street, directory)
    }

    batch
  })

  _ = take log
  _ = take starts
  Streets.of(directory, shapes, serial_totals, batches)
}

// What a range of streets has in it.
type Census {
  uses: List<(Size, Size)>,  // Each kind that's used, in order of its first use, and how often.
  street_sizes: List<Int>,
}

fn Census.of(log: RowLog, starts: [Size]) -> Census {
  kinds = log.kinds
  var uses: List<Size> = List.filled(kinds.size, 0), used = List<Size>(), row = Row {}
  street_sizes = starts.map(start => {
    log.read(start, edit row)
    var size = 0
    for stretch in row.stretches {
      if uses[stretch.plot] == 0 { used.push(stretch.plot) }
      uses[stretch.plot] += stretch.length
      size += stretch.length * kinds.key_at(stretch.plot).size
    }

    size
  })

  Census { uses: used.map(kind => (kind, uses[kind])), street_sizes }
}

// Returns the plots, and the id of each kind. They're cataloged in the order that the streets use
// them, so that their ids don't depend on the order that addresses came in. A kind that was only
// ever part of a plot is left out.
fn catalog(kinds: Set<List<UnitCode>>, counts: [Census]) -> (Plots, List<Size>) {
  var uses: List<Size> = List.filled(kinds.size, 0), used = List<Size>()
  for census in counts {
    for (kind, count) in census.uses {
      if uses[kind] == 0 { used.push(kind) }
      uses[kind] += count
    }
  }

  var drafts = Catalog.new(), ids: List<Size> = List.filled(kinds.size, 0)
  for kind in used {
    ids[kind] = drafts.add(kinds.key_at(kind).map(Unit.of), uses[kind])
  }

  (plots, final_ids) = drafts.finish()
  (plots, ids.map(draft_id => final_ids[draft_id]))
}
