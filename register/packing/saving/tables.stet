// A register as it's saved, with every number packed into as few bits as it needs.

part proofs/tables

import bytes { Bytes }
import ../bits { Packed, Writer }
import ../buckets { all_stored }
import ../directory { Directory }
import ../hasher { Hasher }
import ../looking_up/listing
import ../marks { Plan }
import ../order
import ../plots { Plots }
import ../records { Batch }
import ../runs { Runs }
import ../shapes { Shapes }
import ../shares
import ../street_names { StreetName }
import ../streets { Streets, batches_have_all, street_is_sound }

pub data Tables {
  directory: Directory,
  plots: Plots,
  serial_totals: Packed,  // For each street and then for the end, how many addresses come before.
  bit_totals: Packed,     // The same for the bits of `streets`.
  streets: List<u8>,
}

pub Tables is Bytes { is_saved = true }

// Whether the tables have the same names and plots, and bits that stand for each of these streets.
pub spec fn Tables.describe(self, loaded: Streets) -> Bool {
  @directory == loaded.directory
    and @plots == loaded.shapes.plots
    and @serial_totals == loaded.serial_totals
    and every id, stored in loaded.stored { @has_street(id, stored.plan) }
}

spec fn Tables.has_street(self, id: Int, plan: Plan) -> Bool {
  opaque

  @street(id) is some(saved) and saved.sides == plan.sides and saved.row() == plan.row()
}

spec fn Tables.street(self, id: Int) -> Runs? {
  first_bit = @bit_totals.values().get(id) else return none
  total = (@serial_totals.values().get(id + 1) else 0) - (@serial_totals.values().get(id) else 0)
  if not (0 <= total < 1 << bits.max_width and runs.has_header(@streets, first_bit)) { return none }
  Runs.read(@streets, first_bit, total)
}

pub fn Tables.of(loaded: Streets) -> Tables {
  claim result.describe(loaded)

  count = loaded.directory.size()
  parts = shares.map_shares(count, (start, end) => Part.of(loaded, start, end))

  // Each part has the streets of its own share. An importer's proof can't find that in the loop.
  prove every at, part in parts {
    part.has_streets(loaded, shares.cut(count, at), shares.cut(count, at + 1))
  }

  var whole = Part { writer: Writer.new(), totals: [0] }
  for _done, part in take parts {
    // Each street of the shares so far can be read from where its total says.
    invariant whole.has_streets(loaded, 0, shares.cut(count, _done))

    spec earlier = whole
    whole.append(part)
    proof parts_join(
      earlier,
      part,
      whole,
      loaded,
      shares.cut(count, _done),
      shares.cut(count, _done + 1),
    )
  }

  spec written = whole
  tables = Tables {
    directory: loaded.directory,
    plots: loaded.shapes.plots,
    serial_totals: loaded.serial_totals,
    bit_totals: Packed.of(whole.totals),
    streets: whole.writer.bytes,
  }

  prove every id, stored in loaded.stored { tables.has_street(id, stored.plan) } by {
    saved_street_reads_back(tables, written, loaded, id)
  }

  tables
}

// The bits of a share of streets. `totals` has where each starts, and then where the last ends.
type Part { writer: Writer, totals: List<Int> }

fn Part.of(loaded: Streets, start: Size, end: Size) -> Part {
  require start <= end
  claim result.has_streets(loaded, start, end)

  var part = Part { writer: Writer.new(), totals: [0] }, plan = Plan {}
  for street in start..end {
    spec earlier = part
    loaded.read_plan(street, edit plan)
    runs.write(plan, edit part.writer)
    part.totals.push(part.writer.bit_count)
    proof one_more_is_saved(earlier, part, plan, loaded, start, street)
  }

  part
}

fn Part.append(edit self, other: Part) {
  require other.totals.size > 0
  claim @is_join_of(old self, other)

  @totals.append(other.totals[1..].map(end => @writer.bit_count + end))
  @writer.append(other.writer)
}

// Returns none unless the tables, which may have come from a file, give every address one serial
// number and every serial number one address.
pub fn Tables.into_streets(take self) -> Streets? {
  claim if result is some(loaded) { @describe(loaded) }

  if not @directory.is_sound() or not @plots.is_sound() { return none }
  _ = try @serial_totals.checked_total(@directory.size())
  bit_count = try @bit_totals.checked_total(@directory.size())
  if @streets.size != bits.padded_size(bit_count) { return none }

  shapes = Shapes.of(@plots)
  hasher = Hasher.of(@directory)
  var batches = List<Batch>()
  found =
    shares.map_shares(@directory.size(), (start, end) => @read_batch(start, end, shapes, hasher))
  spec all_found = found
  for _done, batch in take found {
    invariant batches.size == _done and every at in 0.._done { all_found[at] == batches[at] }

    batches.push(try batch)
  }

  proof streets.batches_agree(batches, @directory, @serial_totals.values(), shapes.counts())
  proof batches_have_all(batches, @directory.size())
  prove every id, stored in all_stored(batches) { @has_street(id, stored.plan) } by {
    share = shares.share_with(@directory.size(), id)
    prove batches[share].stored[id - shares.cut(@directory.size(), share)] == stored
  }

  // The saved bits are freed before the records are gathered, which lowers the peak of memory.
  _ = take @streets
  _ = take @bit_totals
  Streets.of(take @directory, shapes, take @serial_totals, batches)
}

// Returns none unless every street in the share has an address, and is sound.
fn Tables.read_batch(self, start: Size, end: Size, shapes: Shapes, hasher: Hasher) -> Batch? {
  spec totals = @serial_totals.values()

  claim if result is some(found) and start <= end {
    streets.has_streets(found, start, end, hasher.directory, totals, shapes.counts())
  }

  claim if result is some(found) {
    every at, stored in found.stored { @has_street(start + at, stored.plan) }
  }

  var plan = Plan {}, batch = Batch.new()
  for street in start..end {
    // The batch has a sound record for each street so far.
    invariant streets.has_streets(batch, start, street, hasher.directory, totals, shapes.counts())
    invariant batch.stored.size == street - start

    (first_bit, end_bit) = @bit_totals.range(street)
    (first_serial, end_serial) = @serial_totals.range(street)
    total = end_serial - first_serial
    if total == 0 { return none }
    if not runs.read_plan(@streets, first_bit, end_bit, total, shapes, edit plan) { return none }
    proof marks.sound_plan_is_in_range(plan, shapes.counts())
    prove @has_street(street, plan) by {
      runs.rows_agree(Runs.read(@streets, first_bit, total), plan, shapes.counts())
    }

    batch.push(plan, first_serial, street, hasher)
  }

  batch
}
