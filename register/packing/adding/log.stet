// Keeps streets as compact rows until they're packed, along with each kind of plot that they have.

part proofs/log

import ../ids { id_in }
import ../order
import ../plots { UnitCode, lone_house, vacant }
import ./rows { Row }

// An address within a street.
pub data Entry { number: u32, unit: UnitCode }

pub type RowLog {
  pub readonly kinds: Set<List<UnitCode>>,  // A row's plots are positions in this.
  bytes: List<u8>,
  pub readonly rows: ProofOnly<SpecMap<Int, Row>>,  // The row that starts at each byte.
}
  claim are_kinds(@kinds)
  claim every start, row in @rows { is_logged(row, start, @bytes, @kinds.size) }

spec fn are_kinds(kinds: Set<List<UnitCode>>) -> Bool {
  kinds.size > lone_house
    and units_in(kinds, vacant) == []
    and units_in(kinds, lone_house) == [0]
    and every kind in 1..kinds.size {
      units_in(kinds, kind).size > 0 and order.is_rising(units_in(kinds, kind))
    }
}

spec fn is_logged(row: Row, start: Int, bytes: [u8], kind_count: Int) -> Bool {
  opaque

  appears_at(bytes, row.encoding(), start) and row.is_valid(kind_count) and row.sides.size() > 0
}

pub spec fn units_in(kinds: Set<List<UnitCode>>, kind: Int) -> [Int] {
  if 0 <= kind < kinds.size { kinds.key_at(kind) } else { [] }
}

pub spec fn RowLog.row_has(self, row: Row, entry: Entry) -> Bool {
  units_in(@kinds, row.plot_of(entry.number)).has(entry.unit)
}

// Whether a row starts here, and has this address.
pub spec fn RowLog.has(self, start: Int, entry: Entry) -> Bool {
  opaque

  @rows.get(start) is some(row) and @row_has(row, entry)
}

// Whether it has all the kinds and rows that it had earlier.
pub spec fn RowLog.extends(self, earlier: RowLog) -> Bool {
  earlier.kinds.size <= @kinds.size
    and (every kind in 0..earlier.kinds.size {
      units_in(@kinds, kind) == units_in(earlier.kinds, kind)
    })
    and every start, row in earlier.rows { @rows.get(start) == row }
}

pub fn RowLog.new() -> RowLog {
  var kinds = Set<List<UnitCode>>()
  kinds.put([])
  kinds.put([plots.front_door.code()])
  RowLog { kinds, bytes: [], rows: proof_only(SpecMap<Int, Row>()) }
}

// Returns the kind of plot that has these units, adding it if it's new.
internal inline fn RowLog.kind_of(edit self, units: List<UnitCode>) -> Size {
  proved require units.size > 0 and order.is_rising(units)
  claim @extends(old self) and units_in(@kinds, result) == units

  id_in(edit @kinds, units)
}

// Returns where the row starts.
internal inline fn RowLog.push(edit self, row: Row) -> Size {
  proved require row.is_valid(@kinds.size) and row.sides.size() > 0
  claim @extends(old self) and identical(@kinds, old @kinds) and @rows.get(result) == row

  start = @bytes.size
  row.save(edit @bytes)
  prove every at, earlier in @rows { is_logged(earlier, at, @bytes, @kinds.size) and at < start }

  @rows = proof_only(@rows.with_entry(start, row))
  start
}

pub inline fn RowLog.prefetch(self, start: Size) { @bytes.prefetch(start) }

// Makes `row` the one that starts here.
internal inline fn RowLog.read(self, start: Size, edit row: Row) {
  proved require @rows.has(start)
  claim @rows.get(start) == row and row.is_valid(@kinds.size) and row.sides.size() > 0

  row.restore(@bytes, start, proof_only(@rows[start]))
}

// Appends each of a row's addresses.
internal fn RowLog.spread(self, row: Row, edit entries: List<Entry>) {
  proved require row.is_valid(@kinds.size)
  claim every entry: Entry {
    entries.has(entry) == ((old entries).has(entry) or @row_has(row, entry))
  }

  var position = 0
  for _index, stretch in row.stretches {
    invariant position == rows.unrolled(row.stretches[.._index]).size

    proof rows.stretch_is_unrolled(row.stretches, _index)
    if stretch.plot != vacant {
      for step in 0..stretch.length {
        invariant @has_spread(row, position + step, old entries, entries)

        spread_plot(row.sides.number_at(position + step), @kinds.key_at(stretch.plot), edit entries)
      }
    } else {
      // A vacant stretch may be very long, so it's skipped at once.
      proof vacant_plots_add_nothing(
        self,
        row,
        position,
        position + stretch.length,
        old entries,
        entries,
      )
    }

    position += stretch.length
  }
}

pub inline fn spread_plot(number: u32, units: [UnitCode], edit entries: List<Entry>) {
  claim every entry: Entry {
    entries.has(entry)
      == ((old entries).has(entry) or (entry.number == number and units.has(entry.unit)))
  }

  for unit in units { entries.push(Entry { number, unit }) }
}
