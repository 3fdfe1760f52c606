// Columns of numbers that take only as many bits as their largest needs, and are read and searched
// in place. Bits are stored lowest first.

import bytes { Bytes }

// Any field of this width can be read with one 64-bit load, whichever bit it starts at.
pub const max_width = 56

// Eight zeros follow the last whole byte of fields, so that the load never runs off the end.
const padding = 8

pub type Width = Int where 0 <= it <= max_width

pub fn width_of(largest: Size) -> Width { u64(largest).bit_width() }

// How many bytes a Writer has once it has written this many bits.
pub fn padded_size(bit_count: Int) -> Int { bit_count / 8 + padding }

pub type Writer { pub readonly bytes: List<u8>, pub readonly bit_count: Size }

pub fn Writer.new() -> Writer { Writer { bytes: List.filled(padding, u8(0)), bit_count: 0 } }

pub fn Writer.put(edit self, value: Size, width: Width) { @put_all(1, width, _ => value) }

// Appends a field for each item that has one.
pub inline fn Writer.put_each<T>(edit self, items: [T], width: Width, field_of: fn(T) -> Size?) {
  @put_all(items.size, width, index => field_of(items[index]))
}

inline fn Writer.put_all(edit self, count: Size, width: Width, field_at: fn(Size) -> Size?) {
  @bytes.grow_to(padded_size(@bit_count + count * width), 0)
  var at = @bit_count / 8, used = @bit_count % 8, pending = u64(@bytes[at])
  for index in 0..count {
    value = field_at(index)
    if (value else 0) >> width != 0 { panic("a value is too wide for its field") }
    pending |= u64(value else 0) << used
    @bytes.store_le64(at, pending)
    end = used + if value is none { 0 } else { width }
    (at, used, pending) = (at + end / 8, end % 8, pending >> (end / 8 * 8))
  }

  @bit_count = 8 * at + used
  @bytes.truncate(padded_size(@bit_count))
}

// Appends all that another Writer has written.
pub fn Writer.append(edit self, other: Writer) {
  whole = other.bit_count / max_width
  @put_all(whole, max_width, at => field(other.bytes, at * max_width, max_width))
  rest = other.bit_count % max_width
  @put(field(other.bytes, whole * max_width, rest), rest)
}

pub inline fn field(bytes: [u8], first_bit: Int, width: Width) -> Size {
  Int((bytes.load_le64(first_bit >> 3) >> (first_bit & 7)) & ((u64(1) << width) - 1))
}

// A view of fields that have the same width and lie end to end.
pub data Column { bytes: [u8], first_bit: Size, width: Width, size: Size }

pub inline fn Column.at(self, index: Int) -> Size {
  require 0 <= index < @size

  field(@bytes, @first_bit + index * @width, @width)
}

pub inline fn Column.end_bit(self) -> Size { @first_bit + @size * @width }

// In a sorted column, how many fields are at most `limit`.
pub inline fn Column.count_up_to(self, limit: Int) -> Size {
  partition_point(0, @size, index => @at(index) <= limit)
}

// Returns the first index in start..end that isn't early, or `end` if they all are. The early ones
// have to come first. Each step is a conditional move, since a branch would be hard to predict.
pub inline fn partition_point(start: Size, end: Size, is_early: fn(Int) -> Bool) -> Size {
  var first = start, left = end - start
  while left > 0 {
    half = left >> 1
    first += (left - half) & -Int(is_early(first + half))
    left = half
  }

  first
}

// A column that owns its bytes.
pub type Packed { bytes: List<u8>, width: Width, pub readonly size: Size }
  where bytes.size == padded_size(size * width)

pub Packed is Bytes

pub fn Packed.of(values: [Int]) -> Packed {
  width = width_of(values.max() else 0)
  var writer = Writer.new()
  writer.put_each(values, width, value => value)
  Packed { bytes: writer.bytes, width, size: values.size }
}

pub inline fn Packed.prefetch(self, index: Size) { @bytes.prefetch(index * @width / 8) }

// Returns running totals: for each item and then for the end, the sum of the sizes before it.
pub fn Packed.totals_of(sizes: [Int]) -> Packed {
  var totals: List<Int> = [0]
  for index, size in sizes { totals.push(totals[index] + size) }
  Packed.of(totals)
}

pub inline fn Packed.column(self) -> Column {
  Column { bytes: @bytes, first_bit: 0, width: @width, size: @size }
}

pub inline fn Packed.at(self, index: Int) -> Size { @column().at(index) }

// In a column of running totals, the range that belongs to one item.
pub inline fn Packed.range(self, index: Int) -> (Size, Size) { (@at(index), @at(index + 1)) }

// In a column of running totals, the item in start..end whose range has `value`.
pub inline fn Packed.find_range(self, start: Size, end: Size, value: Int) -> Size {
  partition_point(start + 1, end, index => @at(index) <= value) - 1
}

// Narrows a search of a long column of running totals to a few items, which saves most of its cache
// misses. It notes which item has every (1 << shift)th value, about once for every four items.
pub type Shortcuts { shift: Int, items: Packed }

pub fn Shortcuts.of(totals: Packed) -> Shortcuts {
  count = totals.size - 1
  grand_total = totals.at(count)
  shift = width_of(grand_total / max(count, 1)) + 1
  var items = List<Int>(), item = 0
  for sample in 0..=(grand_total >> shift) + 1 {
    while item + 1 < count and totals.at(item + 1) <= sample << shift { item += 1 }
    items.push(item)
  }

  Shortcuts { shift, items: Packed.of(items) }
}

// The first and last items that may have `value`, which has to be less than the grand total.
pub inline fn Shortcuts.range(self, value: Size) -> (Size, Size) { @items.range(value >> @shift) }

// If these are running totals for `count` items, returns the grand total. No item may be empty,
// apart from the first if that's allowed, which also keeps a forged `count` from taking long.
pub fn Packed.checked_total(self, count: Int, first_may_be_empty: Bool = false) -> Size? {
  if count < 0 or @size != count + 1 or @at(0) != 0 { return none }
  for index in Int(first_may_be_empty)..count {
    if @at(index) >= @at(index + 1) { return none }
  }

  @at(count)
}
