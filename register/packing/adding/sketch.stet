// Turns one street's addresses into a row of plots, and moves that to a log.

import ../order
import ../plots { UnitCode, lone_house, vacant }
import ./log { Entry, RowLog, row_keeps_addresses, spread_plot, units_in }
import ./rows { Row }

pub type Sketch {
  pub readonly log: RowLog,
  latest_kind: Size,
  halves: [Row; 2],       // The finished plots of the even side, and of the odd side.
  number: u32,            // The open plot, which comes after the others on its side.
  units: List<UnitCode>,  // Its units, or none before the first address.
  loose: List<Entry>,     // The addresses that came out of order.
}

pub spec fn Sketch.has(self, entry: Entry) -> Bool {
  @has_finished(entry) or (entry.number == @number and @units.has(entry.unit)) or @loose.has(entry)
}

spec fn Sketch.has_finished(self, entry: Entry) -> Bool {
  @log.row_has(@halves[entry.number % 2], entry)
}

pub spec fn Sketch.is_valid(self) -> Bool {
  @has_valid_halves()
    and order.is_rising(@units)
    and if @units.is_empty() {
      @halves[0] == Row {} and @halves[1] == Row {}
    } else {
      @halves[@number % 2].sides.position_of(@number) is none
    }
}

spec fn Sketch.has_valid_halves(self) -> Bool {
  @halves[0].is_valid(@log.kinds.size)
    and @halves[0].sides.odd == 0
    and @halves[1].is_valid(@log.kinds.size)
    and @halves[1].sides.even == 0
}

pub spec fn Sketch.is_blank(self) -> Bool { @units.is_empty() and @loose.is_empty() }

// Whether it's between streets.
pub spec fn Sketch.is_ready(self) -> Bool {
  opaque

  @is_valid() and @is_blank()
}

pub proof fn blank_has_nothing(sketch: Sketch) {
  require sketch.is_valid(), sketch.is_blank()
  claim every entry: Entry { not sketch.has(entry) }
}

pub fn Sketch.new() -> Sketch {
  claim result.is_valid() and result.is_blank()

  Sketch {
    log: RowLog.new(),
    latest_kind: lone_house,
    halves: [Row {}, Row {}],
    number: 0,
    units: [],
    loose: [],
  }
}

pub fn Sketch.into_log(take self) -> RowLog { take @log }

pub fn Sketch.is_empty(self) -> Bool { @units.is_empty() and @loose.is_empty() }

internal inline fn Sketch.add(edit self, number: u32, unit: UnitCode) {
  spec added = Entry { number, unit }

  proved require @is_valid()
  claim @is_valid() and not @units.is_empty() and @log.extends(old @log)
  claim every entry: Entry { @has(entry) == ((old self).has(entry) or entry == added) }
  claim if (old self).is_all_before(added) {
    @is_in_order() and @number == number and @units.last() == unit
  }

  if @units.last() is some(last) {
    if number == @number and unit > last { return @units.push(unit) }
    if not @is_later(number) { return @loose.push(Entry { number, unit }) }
    @close_plot()
  }

  @number = number
  @units.push(unit)
}

// Whether nothing is loose, and the open plot has the highest number on either side.
spec fn Sketch.is_in_order(self) -> Bool {
  @loose.is_empty()
    and 2 * @halves[0].sides.even - 2 < @number
    and 2 * @halves[1].sides.odd - 1 < @number
}

spec fn Sketch.is_all_before(self, entry: Entry) -> Bool {
  last = @units.last() else return @loose.is_empty()
  @is_in_order() and is_before(Entry { number: @number, unit: last }, entry)
}

// Whether a number comes after all the others on its side.
inline fn Sketch.is_later(self, number: u32) -> Bool {
  if number % 2 == @number % 2 {
    number > @number
  } else {
    @halves[number % 2].sides.position_of(number) is none
  }
}

inline fn Sketch.close_plot(edit self) {
  spec side = old @number % 2

  proved require @is_valid() and not @units.is_empty()
  claim @has_valid_halves()
    and @units.is_empty()
    and @loose == old @loose
    and @log.extends(old @log)
  claim @halves[side].sides == (old @halves)[side].sides.reaching(old @number)
  claim @halves[1 - side] == (old @halves)[1 - side]
  claim every entry: Entry { @has(entry) == (old self).has(entry) } by {
    cases entry.number % 2, entry.number == old @number
  }

  is_lone_house = @units.size == 1 and @units[0] == plots.front_door.code()
  kind = if is_lone_house { lone_house } else { @find_kind() }
  proof {
    prove units_in(@log.kinds, kind) == @units
    row_keeps_addresses(@log, old @log, @halves[0])
    row_keeps_addresses(@log, old @log, @halves[1])
  }

  @halves[@number % 2].push(@number, kind)
  @units.clear()
}

// Neighboring blocks are often alike, which saves hashing them.
fn Sketch.find_kind(edit self) -> Size {
  proved require not @units.is_empty() and order.is_rising(@units)
  claim @log.extends(old @log) and units_in(@log.kinds, result) == @units

  if @log.kinds.key_at(@latest_kind) != @units { @latest_kind = @log.kind_of(@units) }
  @latest_kind
}

// Adds all the addresses of a row that's in the log. `row` is scratch space.
internal fn Sketch.add_logged(edit self, start: Size, edit row: Row) {
  proved require @is_valid() and @log.rows.has(start)
  claim @is_valid() and not @is_blank() and identical(@log, old @log)
  claim every entry: Entry {
    @has(entry) == ((old self).has(entry) or @log.has(start, entry))
  }

  @log.read(start, edit row)
  @log.spread(row, edit @loose)
  prove @loose.has(@log.last_entry(row))
}

// Moves the street's row to the log, and returns where it starts.
internal fn Sketch.move_to_log(edit self) -> Size {
  proved require @is_valid() and not @is_blank()
  claim @is_valid() and @is_blank() and @log.extends(old @log) and @log.rows.has(result)
  claim every entry: Entry { @log.has(result, entry) == (old self).has(entry) }

  if not @loose.is_empty() { @sort() }
  @close_plot()
  @halves.edit_two(0, 1, (edit even, edit odd) => even.append(odd))

  start = @log.push(@halves[0])
  @halves[0].clear()
  @halves[1].clear()
  start
}

// Takes all the addresses apart, and adds them again in order.
fn Sketch.sort(edit self) {
  proved require @is_valid() and not @loose.is_empty()
  claim @is_valid() and @loose.is_empty() and not @units.is_empty() and @log.extends(old @log)
  claim every entry: Entry { @has(entry) == (old self).has(entry) }

  entries = in_order(@take_apart())

  for _done, next in entries {
    invariant _done == entries.size or @is_all_before(entries[_done])
    invariant every entry: Entry { @has(entry) == entries[.._done].has(entry) }

    @add(next.number, next.unit)
  }
}

fn Sketch.take_apart(edit self) -> List<Entry> {
  proved require @is_valid()
  claim @is_valid() and @is_blank() and identical(@log, old @log)
  claim every entry: Entry { result.has(entry) == (old self).has(entry) }

  var entries = @loose.take()
  spread_plot(@number, @units, edit entries)
  @units.clear()
  @log.spread(@halves[0], edit entries)
  @log.spread(@halves[1], edit entries)
  @halves[0].clear()
  @halves[1].clear()
  entries
}

// Sorts the entries, and drops any repeats.
fn in_order(take given: List<Entry>) -> List<Entry> {
  claim every entry: Entry { result.has(entry) == given.has(entry) }
  claim every at in 1..result.size { is_before(result[at - 1], result[at]) }

  var entries = take given
  entries.sort_with((a, b) => is_before(a, b))
  entries.dedup()
  entries
}

inline fn is_before(a: Entry, b: Entry) -> Bool {
  (a.number < b.number) | ((a.number == b.number) & (a.unit < b.unit))
}
