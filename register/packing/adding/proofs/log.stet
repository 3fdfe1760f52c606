part of log

pub proof fn row_keeps_addresses(log: RowLog, earlier: RowLog, row: Row) {
  require log.extends(earlier), row.is_valid(earlier.kinds.size)
  claim every entry: Entry { log.row_has(row, entry) == earlier.row_has(row, entry) }

  rows.plots_are_known(row.stretches, earlier.kinds.size)
}

pub proof fn logged_row_is_valid(log: RowLog, start: Int) {
  require log.rows.has(start)
  claim log.rows[start].is_valid(log.kinds.size) and log.rows[start].sides.size() > 0
}

pub proof fn rows_keep_addresses(log: RowLog, earlier: RowLog) {
  require log.extends(earlier)
  claim every start: Size {
    if earlier.rows.has(start) {
      log.rows.has(start)
        and every entry: Entry { log.has(start, entry) == earlier.has(start, entry) }
    }
  } by {
    row_keeps_addresses(log, earlier, earlier.rows[start])
  }
}

// Whether `entries` has just those in `first`, and the row's up to a position.
spec fn RowLog.has_spread(self, row: Row, end: Int, first: [Entry], entries: [Entry]) -> Bool {
  opaque

  every entry: Entry {
    entries.has(entry)
      == (first.has(entry)
        or (@row_has(row, entry) and (row.sides.position_of(entry.number) else end) < end))
  }
}

proof fn vacant_plots_add_nothing(
  log: RowLog,
  row: Row,
  start: Int,
  end: Int,
  first: [Entry],
  entries: [Entry],
) {
  require log.has_spread(row, start, first, entries), 0 <= start <= end <= row.plots().size
  require every at in start..end { row.plots()[at] == vacant }
  claim log.has_spread(row, end, first, entries)
}

// A row that isn't empty has an address at its last position.
pub spec fn RowLog.last_entry(self, row: Row) -> Entry {
  opaque

  require row.is_valid(@kinds.size), row.sides.size() > 0
  claim @row_has(row, result)

  number = row.sides.number_at(row.sides.size() - 1)
  kind = row.plots()[row.sides.size() - 1]
  proof {
    rows.plots_are_known(row.stretches, @kinds.size)
    prove row.plot_of(number) == kind
    prove units_in(@kinds, kind).size > 0
  }

  Entry { number, unit: @kinds.key_at(kind)[0] }
}
