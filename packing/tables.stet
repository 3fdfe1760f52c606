// A register as it's saved, with every number packed into as few bits as it needs.

import bytes { Bytes }
import ./bits { Packed, Writer }
import ./directory { Directory }
import ./marks { Plan }
import ./plots { Plots }
import ./records { Batch }
import ./runs
import ./shapes { Shapes }
import ./streets { Streets }

pub data Tables {
  directory: Directory,
  plots: Plots,
  serial_totals: Packed,  // For each street and then for the end, how many addresses come before.
  bit_totals: Packed,     // The same for the bits of `streets`.
  streets: List<u8>,
}

pub Tables is Bytes { is_saved = true }

pub fn Tables.of(streets: Streets) -> Tables {
  var writer = Writer.new(), bit_totals: List<Int> = [0]
  streets.each_plan(plan => {
    runs.write(plan, edit writer)
    bit_totals.push(writer.bit_count)
  })

  Tables {
    directory: streets.directory,
    plots: streets.shapes.plots,
    serial_totals: streets.serial_totals,
    bit_totals: Packed.of(bit_totals),
    streets: writer.bytes,
  }
}

// Returns none unless the tables, which may have come from a file, give every address one serial
// number and every serial number one address.
pub fn Tables.into_streets(take self) -> Streets? {
  if not @directory.is_sound() or not @plots.is_sound() { return none }
  _ = try @serial_totals.checked_total(@directory.size())
  bit_count = try @bit_totals.checked_total(@directory.size())
  if @streets.size != bits.padded_size(bit_count) { return none }

  shapes = Shapes.of(take @plots)
  var plan = Plan {}, batch = Batch.new()
  for street in 0..@directory.size() {
    (first_bit, end_bit) = @bit_totals.range(street)
    (start, end) = @serial_totals.range(street)
    if not runs.read_plan(@streets, first_bit, end_bit, end - start, shapes, edit plan) {
      return none
    }

    batch.push(plan, start, street, @directory)
  }

  Streets.of(take @directory, shapes, take @serial_totals, [batch])
}
