part of tables

spec fn has_plan(bytes: [u8], first_bit: Int, end_bit: Int, plan: Plan) -> Bool {
  runs.has_widths(plan)
    and bits.has_sections(bytes, first_bit, runs.sections_of(plan))
    and first_bit + bits.bit_size(runs.sections_of(plan)) <= end_bit
}

// Whether a sound plan for a street starts at this bit, and ends within what's been written.
spec fn has_saved(writer: Writer, first_bit: Int, loaded: Streets, id: Int) -> Bool {
  opaque

  0 <= first_bit and 0 <= id < loaded.stored.size and any plan: Plan {
    plan.is_like(loaded.stored[id].plan)
      and plan.is_sound(loaded.shapes.counts())
      and has_plan(writer.bytes, first_bit, writer.bit_count, plan)
  }
}

spec fn Part.has_streets(self, loaded: Streets, start: Int, end: Int) -> Bool {
  start <= end
    and @totals.size == end - start + 1
    and @totals[0] == 0
    and @totals[end - start] == @writer.bit_count
    and every id in start..end { has_saved(@writer, @totals[id - start], loaded, id) }
}

spec fn Part.is_join_of(self, first: Part, second: Part) -> Bool {
  offset = first.writer.bit_count
  second.totals.size > 0
    and @totals == first.totals + second.totals[1..].map(end => offset + end)
    and @writer.bit_count == offset + second.writer.bit_count
    and bits.has_bits(@writer.bytes, 0, first.writer.bytes, offset)
    and bits.has_bits(@writer.bytes, offset, second.writer.bytes, second.writer.bit_count)
}

proof fn copy_has_saved(
  writer: Writer,
  offset: Size,
  source: Writer,
  first_bit: Int,
  loaded: Streets,
  id: Int,
) {
  require has_saved(source, first_bit, loaded, id), offset + source.bit_count <= writer.bit_count
  require bits.has_bits(writer.bytes, offset, source.bytes, source.bit_count)
  claim has_saved(writer, offset + first_bit, loaded, id)

  prove every plan: Plan {
    if has_plan(source.bytes, first_bit, source.bit_count, plan) {
      has_plan(writer.bytes, offset + first_bit, writer.bit_count, plan)
    }
  } by {
    bits.sections_are_kept(
      writer.bytes,
      offset,
      source.bytes,
      source.bit_count,
      first_bit,
      runs.sections_of(plan),
    )
  }
}

proof fn one_more_is_saved(
  earlier: Part,
  part: Part,
  plan: Plan,
  loaded: Streets,
  start: Int,
  id: Int,
) {
  require earlier.has_streets(loaded, start, id), 0 <= id < loaded.stored.size
  require plan.is_like(loaded.stored[id].plan),
    plan.is_sound(loaded.shapes.counts()),
    runs.has_widths(plan)
  require part.writer.has_written(earlier.writer, runs.sections_of(plan))
  require part.totals == earlier.totals + [part.writer.bit_count]
  claim part.has_streets(loaded, start, id + 1)

  prove every other in start..id {
    has_saved(part.writer, part.totals[other - start], loaded, other)
  } by {
    copy_has_saved(part.writer, 0, earlier.writer, earlier.totals[other - start], loaded, other)
  }
}

proof fn parts_join(
  first: Part,
  second: Part,
  whole: Part,
  loaded: Streets,
  middle: Int,
  end: Int,
) {
  require first.has_streets(loaded, 0, middle), second.has_streets(loaded, middle, end)
  require whole.is_join_of(first, second)
  claim whole.has_streets(loaded, 0, end)

  prove every id in 0..end { has_saved(whole.writer, whole.totals[id], loaded, id) } by {
    if id < middle {
      copy_has_saved(whole.writer, 0, first.writer, first.totals[id], loaded, id)
    } else {
      copy_has_saved(
        whole.writer,
        first.writer.bit_count,
        second.writer,
        second.totals[id - middle],
        loaded,
        id,
      )
    }
  }
}

proof fn saved_street_reads_back(saved: Tables, whole: Part, loaded: Streets, id: Int) {
  require whole.has_streets(loaded, 0, loaded.stored.size), 0 <= id < loaded.stored.size
  require saved.streets == whole.writer.bytes, saved.bit_totals.values() == whole.totals
  require saved.serial_totals == loaded.serial_totals
  claim saved.has_street(id, loaded.stored[id].plan)

  prove every plan: Plan {
    if plan.is_like(loaded.stored[id].plan)
        and plan.is_sound(loaded.shapes.counts())
        and has_plan(saved.streets, whole.totals[id], whole.writer.bit_count, plan) {
      saved.has_street(id, loaded.stored[id].plan)
    }
  } by {
    runs.reads_back(saved.streets, whole.totals[id], plan, loaded.shapes.counts())
  }
}

proof fn tables_settle_number(
  saved: Tables,
  first: Streets,
  second: Streets,
  name: StreetName,
  number: u32,
) {
  require saved.describe(first), saved.describe(second)
  claim listing.units_at(first, name, number) == listing.units_at(second, name, number)
  claim listing.serials_before(first, name, number) == listing.serials_before(second, name, number)

  if saved.directory.id_of(name) is some(id) {
    prove saved.has_street(id, first.stored[id].plan)
      and saved.has_street(id, second.stored[id].plan)
    prove first.stored[id].plan.sides == second.stored[id].plan.sides
    prove first.stored[id].plan.row() == second.stored[id].plan.row()
  }
}

// Saving makes tables that describe a register, and loading makes a register that they describe. So
// the two have the same addresses, with the same serial numbers.
pub proof fn tables_settle_listing(saved: Tables, first: Streets, second: Streets) {
  require saved.describe(first), saved.describe(second)
  claim listing.are_same(first, second)

  prove every name: StreetName {
    every number: u32 { listing.are_same_at(first, second, name, number) }
  } by {
    tables_settle_number(saved, first, second, name, number)
  }
}
