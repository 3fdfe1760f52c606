// The streets as a register holds them while it answers questions.
//
// Waiting for memory takes most of a lookup's time, so all that's needed of a street is in one
// record. The records lie end to end in order of their serial numbers, and a street is known by the
// byte that its record starts at. records.stet describes them.

import ./bits { Packed }
import ./directory { Directory }
import ./index { Index }
import ./marks { Plan }
import ./names { StreetName }
import ./records { Record }
import ./shapes { Shapes }

pub type Streets {
  pub readonly directory: Directory,
  pub readonly shapes: Shapes,
  pub readonly address_count: Size,
  records: List<u8>,
  index: Index,
  shortcuts: Packed,  // The street that has every (1 << shortcut_shift)th serial number.
  shortcut_shift: bits.Width,
}

// `bytes` has a record for each of the directory's streets.
pub fn Streets.of(
  take directory: Directory,
  take shapes: Shapes,
  take bytes: List<u8>,
  address_count: Size,
) -> Streets {
  var all = take bytes
  largest = all.size / records.alignment
  records.write_end(address_count, edit all)

  // There are one or two shortcuts for each street, so a search seldom steps past more than one.
  shortcut_shift = bits.width_of(address_count / max(directory.size(), 1) / 2)
  var index = Index.new(directory.size(), largest), shortcuts = Packed.new(largest)
  shortcuts.grow_to((address_count >> shortcut_shift) + 1)

  var record = Record.at(all, 0), shortcut: Size = 0
  for _ in 0..directory.size() {
    place = record.start / records.alignment
    index.insert(record.name(directory).hash(), place)
    record = record.next(all)
    while shortcut << shortcut_shift < record.first_serial() {
      shortcuts.set(shortcut, place)
      shortcut += 1
    }
  }

  Streets { directory, shapes, address_count, records: all, index, shortcuts, shortcut_shift }
}

inline fn Streets.record(self, place: Size) -> Record {
  Record.at(@records, place * records.alignment)
}

pub inline fn Streets.find(self, name: StreetName) -> Record? {
  from self

  // Another street is never taken for this one, whatever the hashes are.
  tested claim if result is some(record) { record.name(@directory) == name }

  @record(try @index.find(name.hash(), place => @record(place).is_named(name, @directory)))
}

// Returns the street that has a serial number.
pub inline fn Streets.find_serial(self, serial: Size) -> Record {
  require serial < @address_count

  var record = @record(@shortcuts.at(serial >> @shortcut_shift))
  @records.prefetch(record.start + 64)
  @records.prefetch(record.start + 128)
  loop {
    next = record.next(@records)
    if next.first_serial() > serial { return record }
    record = next
  }
}

// Visits each street's plan in order.
pub fn Streets.each_plan(self, visit: fn(Plan)) {
  var record = @record(0), plan = Plan {}
  for _ in 0..@directory.size() {
    next = record.next(@records)
    record.read_plan(next.first_serial() - record.first_serial(), @shapes, edit plan)
    visit(plan)
    record = next
  }
}
