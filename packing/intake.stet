// Holds addresses until they're packed.
//
// Registers usually come a street at a time. So only the open street's addresses are kept loose.
// When an address in another street comes, they're squeezed into a row, which is called a visit. If
// a street gets several visits, those are merged at the end.

import ./directory { Directory, Names }
import ./packer
import ./plots { Unit, UnitCode }
import ./rows { Row }
import ./streets { Streets }

// An address within a street.
type Entry { number: u32, unit: UnitCode }

// `name` is an id in `street_names`, and `start` is where the visit's row is in `log`.
type Visit { name: Size, start: Size }

pub type Intake {
  open_town: Text,
  open_street: Text,
  loose: [List<Entry>; 2],  // The open street's even side, and its odd side.
  towns: Map<Text, List<Visit>>,
  street_names: Set<Text>,
  kinds: Set<List<UnitCode>>,  // A row's plots are positions in this.
  log: List<u8>,
  row: Row,               // Scratch space.
  units: List<UnitCode>,  // Scratch space.
}

pub fn Intake.new() -> Intake {
  var kinds = Set<List<UnitCode>>()
  kinds.put([])
  kinds.put([plots.front_door.code()])
  Intake {
    open_town: "",
    open_street: "",
    loose: [[], []],
    towns: Map(),
    street_names: Set(),
    kinds,
    log: [],
    row: Row {},
    units: [],
  }
}

pub inline fn Intake.add(edit self, town: Str, street: Str, number: u32, unit: Unit) {
  if street != @open_street or town != @open_town { @open(town, street) }
  @loose[number % 2].push(Entry { number, unit: unit.code() })
}

fn Intake.open(edit self, town: Str, street: Str) {
  @close()
  @open_town.clear()
  @open_town.add(town)
  @open_street.clear()
  @open_street.add(street)
}

fn Intake.close(edit self) {
  if @loose[0].is_empty() and @loose[1].is_empty() { return }

  visit = Visit { name: id_in(edit @street_names, @open_street), start: @squeeze() }
  @towns.get_or_insert(@open_town, []).push(visit)
}

inline fn id_in<K: Key + Copy + Owned>(edit set: Set<K>, key: read K) -> Size {
  set.position(key) else {
    set.add(key)
    set.size - 1
  }
}

// Moves the loose addresses to the log as one row, and returns where that starts.
fn Intake.squeeze(edit self) -> Size {
  @row.clear()
  for edit entries in @loose {
    if not is_rising(entries) {
      entries.sort_with(is_before)
      entries.dedup()
    }

    push_plots(entries, edit @row, edit @kinds, edit @units)
    entries.clear()
  }

  start = @log.size
  @row.save(edit @log)
  start
}

inline fn is_before(a: Entry, b: Entry) -> Bool {
  (a.number < b.number) | ((a.number == b.number) & (a.unit < b.unit))
}

fn is_rising(entries: [Entry]) -> Bool {
  var rises = true
  for at in 1..entries.size { rises = rises & is_before(entries[at - 1], entries[at]) }
  rises
}

fn push_plots(
  entries: [Entry],
  edit row: Row,
  edit kinds: Set<List<UnitCode>>,
  edit units: List<UnitCode>,
) {
  var start = 0
  while start < entries.size {
    first = entries[start]
    var end = start + 1
    while end < entries.size and entries[end].number == first.number { end += 1 }
    if end == start + 1 and first.unit == plots.front_door.code() {
      row.push(first.number, plots.lone_house)
    } else {
      units.clear()
      for entry in entries[start..end] { units.push(entry.unit) }
      row.push(first.number, id_in(edit kinds, units))
    }

    start = end
  }
}

pub fn Intake.finish(take self) -> Streets {
  var intake = take self
  intake.close()
  (directory, starts) = intake.sort()
  packer.pack(directory, take intake.kinds, take intake.log, starts)
}

// Returns every street once, in order of town and then name, and where each one's row starts.
fn Intake.sort(edit self) -> (Directory, List<Size>) {
  (towns, town_ranks) = Names.of(@towns.keys())
  (streets, street_ranks) = Names.of(@street_names.keys())
  var town_order: List<Size> = List.filled(town_ranks.size, 0)
  for town, rank in town_ranks { town_order[rank] = town }

  var town_ids = List<Int>(), street_ids = List<Int>(), starts = List<Size>()
  for rank, town in town_order {
    var visits = @towns.value_at(town).take()
    for edit visit in visits { visit.name = street_ranks[visit.name] }
    visits.sort_by_int(visit => visit.name)
    for street in visits.chunks_by(visit => visit.name) {
      town_ids.push(rank)
      street_ids.push(street[0].name)
      starts.push(@merge(street))
    }
  }

  (Directory.of(towns, streets, town_ids, street_ids), starts)
}

// Returns the start of a row that has all the addresses of these visits to one street.
fn Intake.merge(edit self, visits: [Visit]) -> Size {
  if visits is [only] { return only.start }

  for visit in visits {
    @row.restore(@log, visit.start)
    @row.each_plot((number, kind) => {
      for unit in @kinds.key_at(kind) { @loose[number % 2].push(Entry { number, unit }) }
    })
  }

  @squeeze()
}
