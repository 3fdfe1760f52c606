part of bits

// A copy of some bits has the same sections.
pub proof fn sections_are_kept(
  bytes: [u8],
  offset: Int,
  part: [u8],
  bit_count: Int,
  first_bit: Int,
  sections: [Section],
) {
  require has_bits(bytes, offset, part, bit_count), has_sections(part, first_bit, sections)
  require 0 <= first_bit, first_bit + bit_size(sections) <= bit_count
  claim has_sections(bytes, offset + first_bit, sections)

  if sections.last() is some(last) {
    earlier = sections[..sections.size - 1]
    sections_are_kept(bytes, offset, part, bit_count, first_bit, earlier)
    fields_are_kept(
      bytes,
      offset,
      part,
      bit_count,
      first_bit + bit_size(earlier),
      last.width,
      last.fields.size,
    )
  }
}

pub proof fn one_more_section(
  first: Writer,
  middle: Writer,
  last: Writer,
  sections: [Section],
  added: Section,
) {
  require middle.has_written(first, sections), added.width >= 0
  require last.has_added(middle, added.fields, added.width)
  claim last.has_written(first, sections + [added])

  sections_are_kept(last.bytes, 0, middle.bytes, middle.bit_count, first.bit_count, sections)
}

pub proof fn sections_join(bytes: [u8], first_bit: Int, earlier: [Section], later: [Section]) {
  claim bit_size(earlier + later) == bit_size(earlier) + bit_size(later)
  claim has_sections(bytes, first_bit, earlier + later)
    == (has_sections(bytes, first_bit, earlier)
      and has_sections(bytes, first_bit + bit_size(earlier), later))

  if later.size > 0 {
    sections_join(bytes, first_bit, earlier, later[..later.size - 1])
  }
}

pub proof fn more_sections(
  first: Writer,
  middle: Writer,
  last: Writer,
  sections: [Section],
  added: [Section],
) {
  require middle.has_written(first, sections), last.has_written(middle, added)
  claim last.has_written(first, sections + added)

  sections_are_kept(last.bytes, 0, middle.bytes, middle.bit_count, first.bit_count, sections)
  sections_join(last.bytes, first.bit_count, sections, added)
}
