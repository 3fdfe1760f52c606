// All of a register's packed data, and how it's made from loose addresses.

import bytes { Bytes }
import ./bits { Packed, Writer }
import ./directory { Directory }
import ./intake { Survey }
import ./marks { Plan }
import ./planner { Planner }
import ./plots { Plots }
import ./rows { Row }
import ./runs { Runs }
import ./shapes { Shapes }

pub data Tables {
  directory: Directory,
  plots: Plots,
  serial_totals: Packed,  // For each street and then for the end, how many addresses come before.
  bit_totals: Packed,     // The same for the bits of `streets`.
  streets: List<u8>,
}

pub Tables is Bytes { is_saved = true }

pub fn Tables.of(take survey: Survey) -> Tables {
  shapes = Shapes.of(survey.plots)
  var writer = Writer.new(), row = Row {}, sizes = List<Int>(), bit_totals: List<Int> = [0]
  var planner = Planner.new(shapes.size()), plan = Plan {}
  for street in 0..survey.directory.size() {
    survey.read(street, edit row)
    planner.plan(row, shapes, edit plan)
    runs.write(plan, edit writer)
    sizes.push(plan.total)
    bit_totals.push(writer.bit_count)
  }

  Tables {
    directory: take survey.directory,
    plots: take survey.plots,
    serial_totals: Packed.totals_of(sizes),
    bit_totals: Packed.of(bit_totals),
    streets: writer.bytes,
  }
}

pub fn Tables.address_count(self) -> Size { @serial_totals.at(@directory.size()) }

pub inline fn Tables.runs(self, street: Size) -> Runs {
  (start, end) = @serial_totals.range(street)
  Runs.read(@streets, @bit_totals.at(street), end - start)
}

// Whether the tables, which may have come from a file, give every address one serial number and
// every serial number one address.
pub fn Tables.is_sound(self) -> Bool {
  if not @directory.is_sound() or not @plots.is_sound() { return false }
  if @serial_totals.checked_total(@directory.size()) is none { return false }
  bit_count = @bit_totals.checked_total(@directory.size()) else return false
  if @streets.size != bits.padded_size(bit_count) { return false }

  shapes = Shapes.of(@plots)
  var plan = Plan {}
  for street in 0..@directory.size() {
    (first_bit, end_bit) = @bit_totals.range(street)
    (start, end) = @serial_totals.range(street)
    if not runs.read_plan(@streets, first_bit, end_bit, end - start, shapes, edit plan) {
      return false
    }
  }

  true
}
