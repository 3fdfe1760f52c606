// Turns one street's addresses into a row of plots, and keeps each kind of plot that it has seen.

import ./plots { UnitCode, lone_house }
import ./rows { Row }

// An address within a street.
type Entry { number: u32, unit: UnitCode }

pub type Sketch {
  kinds: Set<List<UnitCode>>,  // A row's plots are positions in this.
  latest_kind: Size,
  halves: [Row; 2],       // The finished plots of the even side, and of the odd side.
  number: u32,            // The open plot, which comes after the others on its side.
  units: List<UnitCode>,  // Its units, or none before the first address.
  loose: List<Entry>,     // The addresses that came out of order.
}

pub fn Sketch.new() -> Sketch {
  var kinds = Set<List<UnitCode>>()
  kinds.put([])
  kinds.put([plots.front_door.code()])
  Sketch {
    kinds,
    latest_kind: lone_house,
    halves: [Row {}, Row {}],
    number: 0,
    units: [],
    loose: [],
  }
}

pub fn Sketch.into_kinds(take self) -> Set<List<UnitCode>> { take @kinds }

pub fn Sketch.is_empty(self) -> Bool { @units.is_empty() }

pub inline fn Sketch.add(edit self, number: u32, unit: UnitCode) {
  if @units.last() is some(last) {
    if number == @number and unit > last { return @units.push(unit) }
    if not @is_later(number) { return @loose.push(Entry { number, unit }) }
    @close_plot()
  }

  @number = number
  @units.push(unit)
}

// Whether a number comes after all the others on its side.
inline fn Sketch.is_later(self, number: u32) -> Bool {
  if number % 2 == @number % 2 {
    number > @number
  } else {
    @halves[number % 2].sides.position_of(number) is none
  }
}

inline fn Sketch.close_plot(edit self) {
  is_lone_house = @units.size == 1 and @units[0] == plots.front_door.code()
  kind = if is_lone_house { lone_house } else { @find_kind() }
  @halves[@number % 2].push(@number, kind)
  @units.clear()
}

// Neighboring blocks are often alike, which saves hashing them.
fn Sketch.find_kind(edit self) -> Size {
  if @kinds.key_at(@latest_kind) != @units { @latest_kind = id_in(edit @kinds, @units) }
  @latest_kind
}

// Returns a key's position, adding it if it's new.
pub inline fn id_in<K: Key + Copy + Owned>(edit set: Set<K>, key: read K) -> Size {
  set.position(key) else {
    set.add(key)
    set.size - 1
  }
}

// Adds all the addresses of a row that this sketch made.
pub fn Sketch.add_row(edit self, row: Row) { spread(row, @kinds, edit @loose) }

fn spread(row: Row, kinds: Set<List<UnitCode>>, edit entries: List<Entry>) {
  row.each_plot((number, kind) => {
    for unit in kinds.key_at(kind) { entries.push(Entry { number, unit }) }
  })
}

// Appends the street's row to the log, and starts again. There has to be an address.
pub fn Sketch.move_to(edit self, edit log: List<u8>) {
  if not @loose.is_empty() { @sort() }
  @close_plot()
  @halves.edit_two(0, 1, (edit even, edit odd) => {
    even.append(odd)
    even.save(edit log)
    even.clear()
    odd.clear()
  })
}

// Takes all the addresses apart, and adds them again in order.
fn Sketch.sort(edit self) {
  var entries = @loose.take()
  for unit in @units { entries.push(Entry { number: @number, unit }) }
  @units.clear()
  for edit half in @halves {
    spread(half, @kinds, edit entries)
    half.clear()
  }

  entries.sort_with((a, b) => (a.number < b.number) | ((a.number == b.number) & (a.unit < b.unit)))
  entries.dedup()
  for entry in entries { @add(entry.number, entry.unit) }
}
