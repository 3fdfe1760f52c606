// Writes a plan as a street's saved bits.

part of runs

// The format that's described at the top of runs.stet.
pub spec fn sections_of(plan: Plan) -> [Section] {
  opaque

  widths = widths_of(plan)
  gaps = of_kind(plan.marks, :gap).map(mark => Int(mark.position))
  header_sections(plan)
    + spot_sections(of_kind(plan.marks, :run), widths)
    + spot_sections(of_kind(plan.marks, :exception), widths)
    + [Section { width: widths.position, fields: gaps }]
}

spec fn header_sections(plan: Plan) -> [Section] {
  widths = widths_of(plan)
  sizes = [
    Int(plan.sides.even),
    Int(plan.sides.odd),
    of_kind(plan.marks, :run).size,
    of_kind(plan.marks, :exception).size,
    of_kind(plan.marks, :gap).size,
  ]

  [
    Section { width: width_bits, fields: [widths.position, widths.plot] },
    Section { width: widths.position, fields: sizes },
  ]
}

spec fn spot_sections(marks: [Mark], widths: Widths) -> [Section] {
  [
    Section { width: widths.position, fields: marks.map(mark => Int(mark.position)) },
    Section { width: widths.plot, fields: marks.map(mark => Int(mark.plot)) },
    Section { width: widths.total, fields: marks.map(mark => Int(mark.before)) },
  ]
}

spec fn widths_of(plan: Plan) -> Widths {
  largest = (1 << bits.max_width) - 1
  Widths {
    position: bits.width_of(plan.sides.size()),
    plot: bits.width_of(min(highest_plot_of(plan.marks), largest)),
    total: bits.width_of(min(plan.total, largest)),
  }
}

spec fn highest_plot_of(marks: [Mark]) -> Size {
  last = marks.last() else return 0
  max(highest_plot_of(marks[..marks.size - 1]), last.plot)
}

pub fn write(plan: Plan, edit writer: Writer) {
  claim writer.has_written(old writer, sections_of(plan)) and has_widths(plan)

  var runs = 0, gaps = 0, highest_plot: Size = 0
  for _at, mark in plan.marks {
    invariant runs == of_kind(plan.marks[.._at], :run).size
      and gaps == of_kind(plan.marks[.._at], :gap).size
    invariant _at - runs - gaps == of_kind(plan.marks[.._at], :exception).size
    invariant highest_plot == highest_plot_of(plan.marks[.._at])

    runs += Int(mark.kind is :run)
    gaps += Int(mark.kind is :gap)
    highest_plot = max(highest_plot, mark.plot)
  }

  widths = Widths {
    position: bits.width_of(plan.sides.size()),
    plot: bits.width_of(highest_plot),
    total: bits.width_of(plan.total),
  }

  exceptions = plan.marks.size - runs - gaps
  header = [plan.sides.even, plan.sides.odd, runs, exceptions, gaps]
  writer.put_each([widths.position, widths.plot], width_bits, width => width)
  spec after_widths = writer
  writer.put_each(header, widths.position, count => count)
  spec after_header = writer
  if runs > 0 { write_spots(plan.marks, :run, widths, edit writer) }
  spec after_runs = writer
  if exceptions > 0 { write_spots(plan.marks, :exception, widths, edit writer) }
  spec after_exceptions = writer
  writer.put_each(plan.marks, widths.position, mark => only(mark.kind is :gap, mark.position))
  proof {
    bits.all_are_present([widths.position, widths.plot])
    bits.all_are_present(header)
    only_picks(plan.marks, :gap)
    prove plan.marks.map(mark => only(mark.kind is :gap, mark.position))
      == plan.marks.map(mark => only(mark.kind == :gap, mark.position))
    parts_make_whole(plan, [
      old writer,
      after_widths,
      after_header,
      after_runs,
      after_exceptions,
      writer,
    ])
  }
}

inline fn write_spots(marks: [Mark], kind: Kind, widths: Widths, edit writer: Writer) {
  claim writer.has_written(old writer, spot_sections(of_kind(marks, kind), widths))

  writer.put_each(marks, widths.position, mark => only(mark.kind == kind, mark.position))
  spec after_positions = writer
  writer.put_each(marks, widths.plot, mark => only(mark.kind == kind, mark.plot))
  spec after_plots = writer
  writer.put_each(marks, widths.total, mark => only(mark.kind == kind, mark.before))
  proof {
    only_picks(marks, kind)
    columns_make_spots(of_kind(marks, kind), widths, [
      old writer,
      after_positions,
      after_plots,
      writer,
    ])
  }
}

inline fn only(is_wanted: Bool, value: Size) -> Size? {
  if is_wanted { value } else { none }
}
