// A register as it's saved, with every number packed into as few bits as it needs.

import bytes { Bytes }
import ./bits { Packed, Writer }
import ./directory { Directory }
import ./marks { Plan }
import ./order
import ./plots { Plots }
import ./ranges
import ./records { Batch }
import ./runs
import ./shapes { Shapes }
import ./streets { Streets }

pub data Tables {
  directory: Directory,
  plots: Plots,
  serial_totals: Packed,  // For each street and then for the end, how many addresses come before.
  bit_totals: Packed,     // The same for the bits of `streets`.
  streets: List<u8>,
}

pub Tables is Bytes { is_saved = true }

pub fn Tables.of(streets: Streets) -> Tables {
  parts =
    ranges.map_ranges(streets.directory.size(), (start, end) => write_part(streets, start, end))
  var writer = Writer.new(), bit_totals: List<Int> = [0]
  for (part, ends) in take parts {
    for end in ends { bit_totals.push(writer.bit_count + end) }
    writer.append(part)
  }

  Tables {
    directory: streets.directory,
    plots: streets.shapes.plots,
    serial_totals: streets.serial_totals,
    bit_totals: Packed.of(bit_totals),
    streets: writer.bytes,
  }
}

// Returns the bits of a range of streets, and where each street's end.
fn write_part(streets: Streets, start: Size, end: Size) -> (Writer, List<Int>) {
  var part = Writer.new(), ends = List<Int>()
  streets.each_plan(start, end, plan => {
    runs.write(plan, edit part)
    ends.push(part.bit_count)
  })

  (part, ends)
}

// Returns none unless the tables, which may have come from a file, give every address one serial
// number and every serial number one address.
pub fn Tables.into_streets(take self) -> Streets? {
  if not @directory.is_sound() or not @plots.is_sound() { return none }
  _ = try @serial_totals.checked_total(@directory.size())
  bit_count = try @bit_totals.checked_total(@directory.size())
  if @streets.size != bits.padded_size(bit_count) { return none }

  shapes = Shapes.of(@plots)
  var batches = List<Batch>()
  found = ranges.map_ranges(@directory.size(), (start, end) => @read_batch(start, end, shapes))
  spec all_found = found
  for _done, batch in take found {
    invariant batches.size == _done and every at in 0.._done { all_found[at] == batches[at] }

    batches.push(try batch)
  }

  proof streets.batches_agree(batches, @directory, @serial_totals.values(), shapes.counts())
  _ = take @streets
  _ = take @bit_totals
  Streets.of(take @directory, shapes, take @serial_totals, batches)
}

// Returns none unless every street in the range is sound.
fn Tables.read_batch(self, start: Size, end: Size, shapes: Shapes) -> Batch? {
  claim if result is some(found) and start <= end and order.is_rising(@serial_totals.values()) {
    streets.has_streets(found, start, end, @directory, @serial_totals.values(), shapes.counts())
  }

  var plan = Plan {}, batch = Batch.new()
  for street in start..end {
    invariant if order.is_rising(@serial_totals.values()) {
      streets.has_streets(
        batch,
        start,
        street,
        @directory,
        @serial_totals.values(),
        shapes.counts(),
      )
    }

    (first_bit, end_bit) = @bit_totals.range(street)
    (first_serial, end_serial) = @serial_totals.range(street)
    total = end_serial - first_serial
    if not runs.read_plan(@streets, first_bit, end_bit, total, shapes, edit plan) { return none }
    proof if total > 0 { marks.sound_plan_is_in_range(plan, shapes.counts()) }
    batch.push(plan, first_serial, street, @directory)
  }

  batch
}
