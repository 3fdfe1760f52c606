part of bits

pub proof fn column_reads(column: Column) {
  claim if column.is_readable() {
    every i in 0..column.size {
      column.at(i) returns _ and column.at(i) == column.values()[i]
    }
  }
}

pub proof fn all_are_present(values: [Int]) {
  claim present(values.map(value => some(value))) == values
}

proof fn prefix_has_bits(bytes: [u8], part: [u8], count: Int) {
  require 0 <= count, count / 8 < bytes.size, count / 8 < part.size
  require every i in 0..count / 8 + 1 { bytes[i] == part[i] }
  claim has_bits(bytes, 0, part, count)
}

pub proof fn bits_are_kept(last: [u8], middle: [u8], middle_count: Int, first: [u8], count: Int) {
  require has_bits(last, 0, middle, middle_count), has_bits(middle, 0, first, count)
  require count <= middle_count
  claim has_bits(last, 0, first, count)
}

// A copy of some bits has the same fields.
pub proof fn fields_are_kept(
  bytes: [u8],
  offset: Int,
  part: [u8],
  bit_count: Int,
  first_bit: Int,
  width: Int,
  count: Int,
) {
  require has_bits(bytes, offset, part, bit_count)
  require 0 <= first_bit, 0 <= width, first_bit + count * width <= bit_count
  claim fields_at(bytes, offset + first_bit, width, count)
    == fields_at(part, first_bit, width, count)

  prove every i in 0..count {
    number_at(bytes, offset + first_bit + i * width, width)
      == number_at(part, first_bit + i * width, width)
  } by {
    number_is_kept(bytes, offset, part, bit_count, first_bit + i * width, width)
  }
}

pub proof fn number_is_kept(
  bytes: [u8],
  offset: Int,
  part: [u8],
  bit_count: Int,
  first_bit: Int,
  width: Int,
) {
  require has_bits(bytes, offset, part, bit_count), 0 <= first_bit, first_bit + width <= bit_count
  claim number_at(bytes, offset + first_bit, width) == number_at(part, first_bit, width)
}

proof fn one_more_field(bytes: [u8], first_bit: Int, width: Int, count: Int) {
  require count >= 0
  claim fields_at(bytes, first_bit, width, count + 1)
    == fields_at(bytes, first_bit, width, count)
      + [number_at(bytes, first_bit + count * width, width)]
}

// Storing a value above the `used` bits of the byte at `at` adds a field, and keeps the others.
proof fn store_adds_field(
  earlier: [u8],
  bytes: [u8],
  at: Size,
  used: Int,
  value: u64,
  width: Width,
) {
  spec word = u64(earlier[at]) | value <<% used
  spec end = used + width

  require 0 <= used < 8, at + 8 <= bytes.size, bytes.size == earlier.size
  require u64(earlier[at]) >> used == 0, value >> width == 0
  require bytes[..at] == earlier[..at], bytes.load_le64(at) == word

  claim has_bits(bytes, 0, earlier, 8 * at + used)
  claim number_at(bytes, 8 * at + used, width) == value
  claim word >> (end / 8 * 8) == bytes[at + end / 8]
  claim (word >> (end / 8 * 8)) >> (end % 8) == 0

  low_bits.load_matches(bytes, at)
  byte_of_load(bytes, at, end / 8)
  low_bits.field_is_number(word, bytes, 8 * at, used, width)
  prove (word >> used) & low_bits.low_mask(width) == value by bits
  prove every i in 0..used { bit_at(bytes, 8 * at + i) == bit_at(earlier, 8 * at + i) }
}

proof fn byte_of_load(bytes: [u8], at: Size, index: Int) {
  require at + 8 <= bytes.size, 0 <= index < 8
  claim bytes[at + index] == (bytes.load_le64(at) >> (index * 8)) & 255
}

pub proof fn shortcuts_surround(shortcuts: Shortcuts, totals: [Int], value: Size) {
  require shortcuts.are_for(totals),
    order.are_totals(totals, totals.size - 1),
    value < totals[totals.size - 1]
  claim shortcuts.range(value) returns _
  claim shortcuts.range(value).0
    <= order.owner(totals, value)
    <= shortcuts.range(value).1
    < totals.size - 1
}

pub proof fn fields_fit(bytes: [u8], first_bit: Int, width: Width, count: Int, widest: Width) {
  require width <= widest
  claim every value in fields_at(bytes, first_bit, width, count) { value <= 1 << widest }

  pow2_grows(width, widest)
}

proof fn number_gives_bit(a: [u8], a_first: Int, b: [u8], b_first: Int, width: Int, bit: Int) {
  require number_at(a, a_first, width) == number_at(b, b_first, width), 0 <= bit < width
  decreases bit
  claim bit_at(a, a_first + bit) == bit_at(b, b_first + bit)

  if bit > 0 {
    number_gives_bit(a, a_first + 1, b, b_first + 1, width - 1, bit - 1)
  }
}

// Copying `whole` of the widest fields, and then one of `rest` bits, copies every bit.
proof fn fields_give_bits(bytes: [u8], first_bit: Int, part: [u8], whole: Size, rest: Width) {
  require fields_at(bytes, first_bit, max_width, whole) == fields_at(part, 0, max_width, whole)
  require number_at(bytes, first_bit + whole * max_width, rest)
    == number_at(part, whole * max_width, rest)
  claim has_bits(bytes, first_bit, part, whole * max_width + rest)

  prove every i in 0..whole * max_width + rest {
    bit_at(bytes, first_bit + i) == bit_at(part, i)
  } by {
    at = i / max_width
    if at < whole {
      prove fields_at(bytes, first_bit, max_width, whole)[at]
        == fields_at(part, 0, max_width, whole)[at]
    }

    number_gives_bit(
      bytes,
      first_bit + at * max_width,
      part,
      at * max_width,
      if at < whole { max_width } else { rest },
      i % max_width,
    )
  }
}
