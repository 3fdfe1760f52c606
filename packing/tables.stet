// All of a register's packed data, and how it's made from loose addresses.

import bytes { Bytes }
import ./bits { Packed, Writer }
import ./directory { Directory, StreetName }
import ./plots { Catalog, Plots, Unit }
import ./runs { Occupied, Runs }
import ./sides

// An address within a street.
pub data Entry { number: u32, unit: Unit }

// Puts a street's entries in the order of their serial numbers, and drops any repeats.
pub fn sort(edit entries: List<Entry>) {
  entries.sort_by(entry => (sides.order_of(entry.number), entry.unit.letter, entry.unit.door))
  entries.dedup()
}

pub data LooseStreet { name: StreetName, entries: [Entry] }

pub data Tables {
  directory: Directory,
  plots: Plots,
  serial_totals: Packed,  // For each street and then for the end, how many addresses come before.
  bit_totals: Packed,     // The same for the bits of `streets`.
  streets: List<u8>,
}

pub Tables is Bytes { is_saved = true }

// The streets have to be in order of their names, and each one's entries sorted.
pub fn Tables.of(streets: [LooseStreet]) -> Tables {
  var catalog = Catalog.new()
  var drafts = streets.map(street => catalog_plots(street.entries, edit catalog))
  (plots, final_ids) = catalog.finish()

  var writer = Writer.new(), sizes = List<Int>(), bit_totals: List<Int> = [0]
  for edit street in drafts {
    for edit occupied in street { occupied.plot = final_ids[occupied.plot] }
    sizes.push(runs.write(street, plots, edit writer))
    bit_totals.push(writer.bit_count)
  }

  Tables {
    directory: Directory.of(streets.map(street => street.name)),
    plots,
    serial_totals: Packed.totals_of(sizes),
    bit_totals: Packed.of(bit_totals),
    streets: writer.bytes,
  }
}

fn catalog_plots(entries: [Entry], edit catalog: Catalog) -> List<Occupied> {
  entries.chunks_by(entry => entry.number).map(plot => {
    Occupied { number: plot[0].number, plot: catalog.add(plot.map(entry => entry.unit)) }
  })
}

pub fn Tables.address_count(self) -> Size { @serial_totals.at(@directory.size()) }

pub inline fn Tables.runs(self, street: Size) -> Runs {
  (start, end) = @serial_totals.range(street)
  Runs.read(@streets, @bit_totals.at(street), end - start)
}

// Whether the tables, which may have come from a file, give every address one serial number and
// every serial number one address.
pub fn Tables.is_sound(self) -> Bool {
  if not @directory.is_sound() or not @plots.is_sound() { return false }
  if @serial_totals.checked_total(@directory.size()) is none { return false }
  bit_count = @bit_totals.checked_total(@directory.size()) else return false
  if @streets.size != bits.padded_size(bit_count) { return false }

  for street in 0..@directory.size() {
    (first_bit, end_bit) = @bit_totals.range(street)
    (start, end) = @serial_totals.range(street)
    if not runs.is_sound(@streets, first_bit, end_bit, end - start, @plots) { return false }
  }

  true
}
