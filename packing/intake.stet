// Holds addresses until they're packed.
//
// Registers usually come a street at a time. So only the open street's addresses are kept loose.
// When an address in another street comes, they're squeezed into a row, which is called a visit. If
// a street gets several visits, those are merged at the end.

import ./bits { Packed }
import ./directory { Directory, Names }
import ./marks { Plan }
import ./planner { Planner }
import ./plots { Catalog, Plots, Unit, UnitCode }
import ./records { Batch }
import ./rows { Row }
import ./shapes { Shapes }
import ./streets { Streets }

// An address within a street.
type Entry { number: u32, unit: UnitCode }

// `name` is an id in `street_names`, and `start` is where the visit's row is in `log`.
type Visit { name: Size, start: Size }

pub type Intake {
  open_town: Text,
  open_street: Text,
  loose: [List<Entry>; 2],  // The open street's even side, and its odd side.
  towns: Map<Text, List<Visit>>,
  street_names: Set<Text>,
  kinds: Set<List<UnitCode>>,  // A row's plots are positions in this.
  log: List<u8>,
  row: Row,               // Scratch space.
  units: List<UnitCode>,  // Scratch space.
}

pub fn Intake.new() -> Intake {
  var kinds = Set<List<UnitCode>>()
  kinds.put([])
  kinds.put([plots.front_door.code()])
  Intake {
    open_town: "",
    open_street: "",
    loose: [[], []],
    towns: Map(),
    street_names: Set(),
    kinds,
    log: [],
    row: Row {},
    units: [],
  }
}

pub inline fn Intake.add(edit self, town: Str, street: Str, number: u32, unit: Unit) {
  if street != @open_street or town != @open_town { @open(town, street) }
  @loose[number % 2].push(Entry { number, unit: unit.code() })
}

fn Intake.open(edit self, town: Str, street: Str) {
  @close()
  @open_town.clear()
  @open_town.add(town)
  @open_street.clear()
  @open_street.add(street)
}

fn Intake.close(edit self) {
  if @loose[0].is_empty() and @loose[1].is_empty() { return }

  visit = Visit { name: id_in(edit @street_names, @open_street), start: @squeeze() }
  @towns.get_or_insert(@open_town, []).push(visit)
}

inline fn id_in<K: Key + Copy + Owned>(edit set: Set<K>, key: read K) -> Size {
  set.position(key) else {
    set.add(key)
    set.size - 1
  }
}

// Moves the loose addresses to the log as one row, and returns where that starts.
fn Intake.squeeze(edit self) -> Size {
  @row.clear()
  for edit entries in @loose {
    if not is_rising(entries) {
      entries.sort_with(is_before)
      entries.dedup()
    }

    push_plots(entries, edit @row, edit @kinds, edit @units)
    entries.clear()
  }

  start = @log.size
  @row.save(edit @log)
  start
}

inline fn is_before(a: Entry, b: Entry) -> Bool {
  (a.number < b.number) | ((a.number == b.number) & (a.unit < b.unit))
}

fn is_rising(entries: [Entry]) -> Bool {
  var rises = true
  for at in 1..entries.size { rises = rises & is_before(entries[at - 1], entries[at]) }
  rises
}

fn push_plots(
  entries: [Entry],
  edit row: Row,
  edit kinds: Set<List<UnitCode>>,
  edit units: List<UnitCode>,
) {
  var start = 0
  while start < entries.size {
    first = entries[start]
    var end = start + 1
    while end < entries.size and entries[end].number == first.number { end += 1 }
    if end == start + 1 and first.unit == plots.front_door.code() {
      row.push(first.number, plots.lone_house)
    } else {
      units.clear()
      for entry in entries[start..end] { units.push(entry.unit) }
      row.push(first.number, id_in(edit kinds, units))
    }

    start = end
  }
}

pub fn Intake.finish(take self) -> Streets {
  var intake = take self
  intake.close()

  (towns, town_ranks) = Names.of(intake.towns.keys())
  (streets, street_ranks) = Names.of(intake.street_names.keys())
  var town_order: List<Size> = List.filled(town_ranks.size, 0)
  for town, rank in town_ranks { town_order[rank] = town }

  var town_ids = List<Int>(), street_ids = List<Int>(), starts = List<Size>()
  for rank, town in town_order {
    var visits = intake.towns.value_at(town).take()
    for edit visit in visits { visit.name = street_ranks[visit.name] }
    visits.sort_by_int(visit => visit.name)
    for street in visits.chunks_by(visit => visit.name) {
      town_ids.push(rank)
      street_ids.push(street[0].name)
      starts.push(intake.merge(street))
    }
  }

  (plots, plot_ids) = intake.catalog(starts)
  directory = Directory.of(towns, streets, town_ids, street_ids)
  shapes = Shapes.of(plots)
  var planner = Planner.new(shapes.size()), row = Row {}, plan = Plan {}
  var batch = Batch.new(), totals: List<Int> = [0]
  for street, start in starts {
    row.restore(intake.log, start)
    for edit stretch in row.stretches { stretch.plot = plot_ids[stretch.plot] }
    planner.plan(row, shapes, edit plan)
    batch.push(plan, totals[street], street, directory)
    totals.push(totals[street] + plan.total)
  }

  Streets.of(directory, shapes, Packed.of(totals), [batch])
}

// Returns the start of a row that has all the addresses of these visits to one street.
fn Intake.merge(edit self, visits: [Visit]) -> Size {
  if visits is [only] { return only.start }

  for visit in visits {
    @row.restore(@log, visit.start)
    @row.each_plot((number, kind) => {
      for unit in @kinds.key_at(kind) { @loose[number % 2].push(Entry { number, unit }) }
    })
  }

  @squeeze()
}

// Catalogs the kinds in the order that these rows use them, so that their ids don't depend on the
// order that addresses came in. A kind that was only part of a plot is left out.
fn Intake.catalog(edit self, starts: [Size]) -> (Plots, List<Size>) {
  var uses = List.filled(@kinds.size, 0), used = List<Size>()
  for start in starts {
    @row.restore(@log, start)
    for stretch in @row.stretches {
      if uses[stretch.plot] == 0 { used.push(stretch.plot) }
      uses[stretch.plot] += stretch.length
    }
  }

  var catalog = Catalog.new(), ids: List<Size> = List.filled(@kinds.size, 0)
  for kind in used {
    ids[kind] = catalog.add(@kinds.key_at(kind).map(Unit.of), uses[kind])
  }

  (plots, final_ids) = catalog.finish()
  (plots, ids.map(draft_id => final_ids[draft_id]))
}
