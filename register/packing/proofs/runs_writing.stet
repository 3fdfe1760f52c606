part of runs

// Whether the plan's numbers are small enough for any field to hold them.
pub spec fn has_widths(plan: Plan) -> Bool {
  max(plan.total, highest_plot_of(plan.marks)) < 1 << bits.max_width
}

proof fn only_picks(all: [Mark], kind: Kind) {
  claim bits.present(all.map(mark => only(mark.kind == kind, mark.position)))
    == of_kind(all, kind).map(mark => Int(mark.position))
  claim bits.present(all.map(mark => only(mark.kind == kind, mark.plot)))
    == of_kind(all, kind).map(mark => Int(mark.plot))
  claim bits.present(all.map(mark => only(mark.kind == kind, mark.before)))
    == of_kind(all, kind).map(mark => Int(mark.before))

  if all.size > 0 { only_picks(all[..all.size - 1], kind) }
}

// `stages` has the writer at first, and then after each column.
proof fn columns_make_spots(spots: [Mark], widths: Widths, stages: [Writer]) {
  require stages.size == 4
  require stages[1].has_added(stages[0], spots.map(mark => Int(mark.position)), widths.position)
  require stages[2].has_added(stages[1], spots.map(mark => Int(mark.plot)), widths.plot)
  require stages[3].has_added(stages[2], spots.map(mark => Int(mark.before)), widths.total)
  claim stages[3].has_written(stages[0], spot_sections(spots, widths))

  sections = spot_sections(spots, widths)
  bits.one_more_section(stages[0], stages[1], stages[2], [sections[0]], sections[1])
  bits.one_more_section(stages[0], stages[2], stages[3], [sections[0], sections[1]], sections[2])
}

spec fn has_spots(later: Writer, earlier: Writer, spots: [Mark], widths: Widths) -> Bool {
  if spots.is_empty() {
    later == earlier
  } else {
    later.has_written(earlier, spot_sections(spots, widths))
  }
}

proof fn empty_spots_take_no_bits(later: Writer, earlier: Writer, spots: [Mark], widths: Widths) {
  require has_spots(later, earlier, spots, widths)
  claim later.has_written(earlier, spot_sections(spots, widths))
}

// `stages` has the writer at first, and then after each part.
proof fn parts_make_whole(plan: Plan, stages: [Writer]) {
  require stages.size == 6, has_widths(plan)
  require stages[1].has_added(stages[0], header_sections(plan)[0].fields, width_bits)
  require stages[2].has_added(stages[1], header_sections(plan)[1].fields, widths_of(plan).position)
  require has_spots(stages[3], stages[2], of_kind(plan.marks, :run), widths_of(plan))
  require has_spots(stages[4], stages[3], of_kind(plan.marks, :exception), widths_of(plan))
  require stages[5].has_added(
    stages[4],
    of_kind(plan.marks, :gap).map(mark => Int(mark.position)),
    widths_of(plan).position,
  )
  claim stages[5].has_written(stages[0], sections_of(plan))

  (header, widths) = (header_sections(plan), widths_of(plan))
  runs = spot_sections(of_kind(plan.marks, :run), widths)
  exceptions = spot_sections(of_kind(plan.marks, :exception), widths)

  bits.one_more_section(stages[0], stages[1], stages[2], [header[0]], header[1])
  empty_spots_take_no_bits(stages[3], stages[2], of_kind(plan.marks, :run), widths)
  bits.more_sections(stages[0], stages[3], stages[4], header + runs, exceptions)
}

spec fn Spots.is_readable(self) -> Bool {
  @positions.is_readable()
    and @plots.is_readable()
    and @totals.is_readable()
    and @plots.size == @positions.size
    and @totals.size == @positions.size
}

proof fn spots_read_back(bytes: [u8], first_bit: Size, spots: [Mark], widths: Widths) {
  spec end_bit = first_bit + bits.bit_size(spot_sections(spots, widths))
  spec found = Spots.read(bytes, first_bit, spots.size, widths)

  require bits.has_sections(bytes, first_bit, spot_sections(spots, widths))
  require end_bit / 8 + bits.padding <= bytes.size <= 1 << 48, spots.size <= max_spot_count

  claim Spots.read(bytes, first_bit, spots.size, widths) returns _
  claim found.is_readable()
    and found.positions.size == spots.size
    and found.has_first(spots, spots.size)
  claim found.totals.first_bit + found.totals.size * found.totals.width == end_bit

  unfold bits.bit_size(spot_sections(spots, widths)) 4
  unfold bits.has_sections(bytes, first_bit, spot_sections(spots, widths)) 4
}

proof fn header_reads_back(bytes: [u8], first_bit: Size, plan: Plan) {
  require has_widths(plan), bits.has_sections(bytes, first_bit, header_sections(plan))
  claim bits.bit_size(header_sections(plan))
    == 2 * width_bits + header_fields * widths_of(plan).position
  claim low_bits.number_at(bytes, first_bit, width_bits) == widths_of(plan).position
  claim low_bits.number_at(bytes, first_bit + width_bits, width_bits) == widths_of(plan).plot
  claim bits.fields_at(bytes, first_bit + 2 * width_bits, widths_of(plan).position, header_fields)
    == header_sections(plan)[1].fields

  unfold bits.has_sections(bytes, first_bit, header_sections(plan)) 3
  prove bits.fields_at(bytes, first_bit, width_bits, 2)[0] == widths_of(plan).position
}

proof fn columns_read_back(bytes: [u8], first_bit: Size, plan: Plan) {
  spec end_bit = first_bit + bits.bit_size(sections_of(plan))
  spec found = Runs.read(bytes, first_bit, plan.total)

  require has_widths(plan), bits.has_sections(bytes, first_bit, sections_of(plan))
  require end_bit / 8 + bits.padding <= bytes.size <= 1 << 48

  claim has_header(bytes, first_bit)
  claim found.runs.is_readable() and found.exceptions.is_readable() and found.gaps.is_readable()
  claim found.holds(plan)

  (header, widths) = (header_sections(plan), widths_of(plan))
  runs = spot_sections(of_kind(plan.marks, :run), widths)
  exceptions = spot_sections(of_kind(plan.marks, :exception), widths)
  gaps = Section {
    width: widths.position,
    fields: of_kind(plan.marks, :gap).map(mark => Int(mark.position)),
  }

  prove sections_of(plan) == header + runs + exceptions + [gaps]
  bits.sections_join(bytes, first_bit, header + runs + exceptions, [gaps])
  bits.sections_join(bytes, first_bit, header + runs, exceptions)
  bits.sections_join(bytes, first_bit, header, runs)
  header_reads_back(bytes, first_bit, plan)
  bits.column_reads(Column {
    bytes,
    first_bit: first_bit + 2 * width_bits,
    width: widths.position,
    size: header_fields,
  })

  spots_read_back(bytes, first_bit + bits.bit_size(header), of_kind(plan.marks, :run), widths)
  spots_read_back(
    bytes,
    first_bit + bits.bit_size(header + runs),
    of_kind(plan.marks, :exception),
    widths,
  )
  prove bits.bit_size([gaps]) == gaps.fields.size * widths.position
  prove bits.fields_at(
    bytes,
    first_bit + bits.bit_size(header + runs + exceptions),
    widths.position,
    gaps.fields.size,
  ) == gaps.fields
}

spec fn Runs.positions_of(self, kind: Kind) -> [Int] {
  match kind {
    :run => @runs.positions.values()
    :gap => @gaps.values()
    :exception => @exceptions.positions.values()
  }
}

proof fn positions_rise(street: Runs, plan: Plan, counts: [Int], kind: Kind) {
  spec positions = street.positions_of(kind)

  require street.holds(plan), plan.is_sound(counts)

  claim positions == of_kind(plan.marks, kind).map(mark => Int(mark.position))
  claim order.is_rising(positions)

  spots = of_kind(plan.marks, kind)
  prove every j in 0..spots.size {
    every i in 0..j { spots[i].position < spots[j].position }
  } by {
    marks.places_rise(plan.marks, kind, i, j)
  }
}

// Of the marks of one kind, the last that's no later than a position is the only one that may give
// its plot.
proof fn last_of_kind(street: Runs, plan: Plan, counts: [Int], kind: Kind, position: Int) {
  spec rank = count_up_to(street.positions_of(kind), position) - 1
  spec place = marks.last_covering(plan.marks, position)
  spec spots = of_kind(plan.marks, kind)

  require street.holds(plan), plan.is_sound(counts)

  claim rank < spots.size
  claim if rank >= 0 {
    spots[rank].kind == kind and street.positions_of(kind)[rank] == spots[rank].position
  }

  claim if place >= 0 and plan.marks[place].kind == kind {
    rank >= 0 and spots[rank] == plan.marks[place]
  }

  claim if rank >= 0 and spots[rank].covers(position) {
    place >= 0 and (spots[rank] == plan.marks[place] or spots[rank].is_before(plan.marks[place]))
  }

  positions_rise(street, plan, counts, kind)
  last = count_up_to(street.positions_of(kind), position) - 1
  giver = marks.last_covering(plan.marks, position)
  if last >= 0 {
    prove plan.marks[marks.place_of(plan.marks, kind, last)] == of_kind(plan.marks, kind)[last]
  }

  if giver >= 0 and plan.marks[giver].kind == kind {
    prove street.positions_of(kind)[marks.rank_of(plan.marks, giver)] == plan.marks[giver].position
  }
}

proof fn plots_agree(street: Runs, plan: Plan, counts: [Int], position: Int) {
  require street.holds(plan), plan.is_sound(counts)
  claim street.plot_at(position) == marks.plot_at(plan.marks, position)

  last_of_kind(street, plan, counts, :run, position)
  last_of_kind(street, plan, counts, :gap, position)
  last_of_kind(street, plan, counts, :exception, position)
  positions_rise(street, plan, counts, :gap)
}

proof fn spots_are_tallied(spots: Spots, plan: Plan, counts: [Int], kind: Kind) {
  require spots.is_readable(), spots.has_first(of_kind(plan.marks, kind), spots.positions.size)
  require plan.is_sound(counts), order.is_rising(spots.positions.values())
  claim spots.are_tallied(plan.row(), counts)

  prove every at in 0..spots.positions.size {
    spots.positions.values()[at] < plan.row().size
      and spots.plots.values()[at] < counts.size
      and spots.totals.values()[at]
        == count_before(plan.row(), counts, spots.positions.values()[at])
  } by {
    prove spots.has_at(at, plan.marks[marks.place_of(plan.marks, kind, at)])
  }
}

pub proof fn rows_agree(street: Runs, plan: Plan, counts: [Int]) {
  require street.holds(plan), plan.is_sound(counts)
  claim street.row() == plan.row()

  prove every at in 0..street.sides.size() { street.row()[at] == plan.row()[at] } by {
    plots_agree(street, plan, counts, at)
  }
}

// What `write` wrote of a sound plan can be searched, and stands for the same expanded street.
pub proof fn reads_back(bytes: [u8], first_bit: Size, plan: Plan, counts: [Int]) {
  spec found = Runs.read(bytes, first_bit, plan.total)

  require has_widths(plan),
    bits.has_sections(bytes, first_bit, sections_of(plan)),
    plan.is_sound(counts)
  require (first_bit + bits.bit_size(sections_of(plan))) / 8 + bits.padding <= bytes.size <= 1 << 48

  claim has_header(bytes, first_bit)
  claim found.sides == plan.sides and found.row() == plan.row() and found.is_sound(counts)

  columns_read_back(bytes, first_bit, plan)
  street = Runs.read(bytes, first_bit, plan.total)
  rows_agree(street, plan, counts)
  positions_rise(street, plan, counts, :run)
  positions_rise(street, plan, counts, :gap)
  positions_rise(street, plan, counts, :exception)
  spots_are_tallied(street.runs, plan, counts, :run)
  spots_are_tallied(street.exceptions, plan, counts, :exception)
}
