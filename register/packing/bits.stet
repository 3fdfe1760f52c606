// Columns of numbers that take only as many bits as their largest needs, and are read and searched
// in place. Bits are stored lowest first.

part proofs/bits, proofs/sections

import bytes { Bytes }
import cursor/low_bits { bit_at, number_at }
import ./order

// Any field of this width can be read with one 64-bit load, whichever bit it starts at.
pub const max_width = 56

// Eight zeros follow the last whole byte of fields, so that the load never runs off the end.
pub const padding = 8

pub type Width = Int where 0 <= it <= max_width

pub fn width_of(largest: Size) -> Width { u64(largest).bit_width() }

// How many bytes a Writer has once it has written this many bits.
pub fn padded_size(bit_count: Int) -> Int { bit_count / 8 + padding }

pub type Writer { pub readonly bytes: List<u8>, pub readonly bit_count: Size }
  claim @bytes.size == @bit_count / 8 + padding and @bytes[@bit_count / 8] >> (@bit_count % 8) == 0

pub fn Writer.new() -> Writer { Writer { bytes: List.filled(padding, u8(0)), bit_count: 0 } }

// Whether the first `count` bits of `part` are in `bytes`, from `first_bit` on.
pub spec fn has_bits(bytes: [u8], first_bit: Int, part: [u8], count: Int) -> Bool {
  opaque

  every i in 0..count { bit_at(bytes, first_bit + i) == bit_at(part, i) }
}

// Fields that have the same width and lie end to end.
pub spec data Section { width: Int, fields: List<Int> }

pub spec fn bit_size(sections: [Section]) -> Int {
  claim result >= 0

  last = sections.last() else return 0
  bit_size(sections[..sections.size - 1]) + last.fields.size * max(last.width, 0)
}

// Whether the sections lie end to end, from `first_bit` on.
pub spec fn has_sections(bytes: [u8], first_bit: Int, sections: [Section]) -> Bool {
  last = sections.last() else return true
  earlier = sections[..sections.size - 1]
  has_sections(bytes, first_bit, earlier)
    and last.width >= 0
    and fields_at(bytes, first_bit + bit_size(earlier), last.width, last.fields.size) == last.fields
}

// Whether it has all that `earlier` had, and then just these sections.
pub spec fn Writer.has_written(self, earlier: Writer, sections: [Section]) -> Bool {
  opaque

  @bit_count == earlier.bit_count + bit_size(sections)
    and has_bits(@bytes, 0, earlier.bytes, earlier.bit_count)
    and has_sections(@bytes, earlier.bit_count, sections)
}

// Whether it has all that `earlier` had, and then just these fields.
pub spec fn Writer.has_added(self, earlier: Writer, fields: [Int], width: Int) -> Bool {
  @bit_count == earlier.bit_count + fields.size * width
    and has_bits(@bytes, 0, earlier.bytes, earlier.bit_count)
    and fields_at(@bytes, earlier.bit_count, width, fields.size) == fields
}

// The values that aren't none.
pub spec fn present(values: [Int?]) -> [Int] {
  claim result.size <= values.size

  if values.is_empty() { return [] }
  earlier = present(values[..values.size - 1])
  if values[values.size - 1] is some(value) { earlier + [value] } else { earlier }
}

pub fn Writer.put(edit self, value: Size, width: Width) {
  claim @has_added(old self, [value], width)

  @put_all(1, width, _ => value)
}

// Appends a field for each item that has one.
pub inline fn Writer.put_each<T>(edit self, items: [T], width: Width, field_of: fn(T) -> Size?) {
  claim @has_added(old self, present(items.map(item => field_of(item))), width)

  prove range_list(0, items.size).map(index => field_of(items[index]))
    == items.map(item => field_of(item))
  @put_all(items.size, width, index => field_of(items[index]))
}

inline fn Writer.put_all(edit self, count: Size, width: Width, field_at: fn(Size) -> Size?) {
  claim @has_added(old self, present(range_list(0, count).map(i => field_at(i))), width)

  @bytes.grow_to(padded_size(@bit_count + count * width), 0)
  proof prefix_has_bits(@bytes, old @bytes, old @bit_count)
  var at = @bit_count / 8, used = @bit_count % 8, pending = u64(@bytes[at])
  spec var done: List<Int> = []
  for index in 0..count {
    invariant done == present(range_list(0, index).map(i => field_at(i))) and done.size <= index
    invariant 0 <= used < 8 and 0 <= at and 8 * at + used == @bit_count + done.size * width
    invariant @bytes.size == (@bit_count + count * width) / 8 + padding
    invariant at + padding <= @bytes.size and pending == @bytes[at] and pending >> used == 0
    invariant has_bits(@bytes, 0, old @bytes, @bit_count)
    invariant fields_at(@bytes, @bit_count, width, done.size) == done

    value = field_at(index)
    if (value else 0) >> width != 0 { panic("a value is too wide for its field") }
    spec earlier = @bytes
    pending |= u64(value else 0) << used
    @bytes.store_le64(at, pending)
    end = used + if value is none { 0 } else { width }
    proof {
      store_adds_field(earlier, @bytes, at, used, u64(value else 0), end - used)
      bits_are_kept(@bytes, earlier, 8 * at + used, old @bytes, @bit_count)
      fields_are_kept(@bytes, 0, earlier, 8 * at + used, @bit_count, width, done.size)
      one_more_field(@bytes, @bit_count, width, done.size)
      prove range_list(0, index + 1).map(i => field_at(i))[..index]
        == range_list(0, index).map(i => field_at(i))
      mul_monotonic(done.size + 1, count, width)
    }

    spec done = if value is some(added) { done + [added] } else { done }
    (at, used, pending) = (at + end / 8, end % 8, pending >> (end / 8 * 8))
  }

  @bit_count = 8 * at + used
  spec whole = @bytes
  @bytes.truncate(padded_size(@bit_count))
  proof {
    fields_are_kept(@bytes, 0, whole, @bit_count, old @bit_count, width, done.size)
  }
}

// Appends all that another Writer has written.
pub fn Writer.append(edit self, other: Writer) {
  claim @bit_count == old @bit_count + other.bit_count
    and has_bits(@bytes, 0, old @bytes, old @bit_count)
  claim has_bits(@bytes, old @bit_count, other.bytes, other.bit_count)

  whole = other.bit_count / max_width
  @put_all(whole, max_width, at => other.field(at * max_width, max_width))
  spec middle = self
  proof {
    fields = fields_at(other.bytes, 0, max_width, whole)
    all_are_present(fields)
    prove @has_added(old self, fields, max_width)
  }

  rest = other.bit_count % max_width
  @put(other.field(whole * max_width, rest), rest)
  proof {
    fields_are_kept(@bytes, 0, middle.bytes, middle.bit_count, old @bit_count, max_width, whole)
    prove fields_at(@bytes, middle.bit_count, rest, 1)[0]
      == number_at(@bytes, middle.bit_count, rest)
    fields_give_bits(@bytes, old @bit_count, other.bytes, whole, rest)
  }
}

inline fn Writer.field(self, first_bit: Size, width: Width) -> Size {
  require first_bit <= @bit_count

  field(@bytes, first_bit, width)
}

internal inline fn field(bytes: [u8], first_bit: Int, width: Width) -> Size {
  proved require 0 <= first_bit and first_bit / 8 + padding <= bytes.size
  claim never panics
  claim result == number_at(bytes, first_bit, width) by {
    word = bytes.load_le64(first_bit >> 3)
    low_bits.field_is_number(word, bytes, 8 * (first_bit >> 3), first_bit & 7, width)
  }

  Int((bytes.load_le64(first_bit >> 3) >> (first_bit & 7)) & ((u64(1) << width) - 1))
}

// A view of fields that have the same width and lie end to end.
pub data Column { bytes: [u8], first_bit: Size, width: Width, size: Size }

// The numbers in `count` fields that lie end to end.
pub spec fn fields_at(bytes: [u8], first_bit: Int, width: Int, count: Int) -> [Int] {
  opaque

  claim result.size == max(count, 0)
  claim every value in result { value >= 0 }

  range_list(0, count).map(index => number_at(bytes, first_bit + index * width, width))
}

pub spec fn Column.values(self) -> [Int] { fields_at(@bytes, @first_bit, @width, @size) }

// Whether there are enough bytes to load each field.
pub spec fn Column.is_readable(self) -> Bool {
  (@first_bit + @size * @width) / 8 + padding <= @bytes.size
}

internal inline fn Column.at(self, index: Int) -> Size {
  require 0 <= index < @size
  proved require @is_readable()
  claim never panics
  claim result == @values()[index]

  field(@bytes, @first_bit + index * @width, @width)
}

pub inline fn Column.end_bit(self) -> Size { @first_bit + @size * @width }

// In a sorted column, how many fields are at most `limit`.
internal inline fn Column.count_up_to(self, limit: Int) -> Size {
  proved require @is_readable() and order.is_sorted(@values())
  claim never panics
  claim terminates
  claim result == order.count_up_to(@values(), limit)

  partition_point(0, @size, index => @at(index) <= limit)
}

// Returns the first index in start..end that isn't early, or `end` if they all are. The early ones
// have to come first. Each step is a conditional move, since a branch would be hard to predict.
pub inline fn partition_point(start: Size, end: Size, is_early: fn(Int) -> Bool) -> Size {
  spec is_split = every j in start..end {
    every i in start..j { is_early(i) or not is_early(j) }
  }

  claim start <= result <= max(start, end)
  claim if is_split {
    (result == start or is_early(result - 1)) and (result >= end or not is_early(result))
  }

  var first = start, left = end - start
  while left > 0 {
    invariant start <= first <= max(start, end) and first + left <= end
    invariant if is_split { first == start or is_early(first - 1) }
    invariant first + left == end or not is_early(first + left)

    half = left >> 1
    first += (left - half) & -Int(is_early(first + half))
    left = half
  }

  first
}

// A column that owns its bytes.
pub type Packed { bytes: List<u8>, width: Width, pub readonly size: Size }
  where bytes.size == padded_size(size * width)

pub Packed is Bytes

pub fn Packed.of(values: [Int]) -> Packed {
  claim result.values() == values

  width = width_of(values.max() else 0)
  var writer = Writer.new()
  writer.put_each(values, width, value => value)
  Packed { bytes: writer.bytes, width, size: values.size }
}

pub inline fn Packed.prefetch(self, index: Size) { @bytes.prefetch(index * @width / 8) }

// Returns running totals: for each item and then for the end, the sum of the sizes before it.
pub fn Packed.totals_of(sizes: [Int]) -> Packed {
  claim order.add_up(result.values(), sizes)

  var totals: List<Int> = [0]
  for index, size in sizes { totals.push(totals[index] + size) }

  Packed.of(totals)
}

pub inline fn Packed.column(self) -> Column {
  Column { bytes: @bytes, first_bit: 0, width: @width, size: @size }
}

pub spec fn Packed.values(self) -> [Int] {
  opaque

  claim result.size == @size
  claim every value in result { 0 <= value <= 1 << max_width } by {
    fields_fit(@bytes, 0, @width, @size, max_width)
  }

  fields_at(@bytes, 0, @width, @size)
}

pub inline fn Packed.at(self, index: Int) -> Size {
  require 0 <= index < @size
  claim never panics
  claim result == @values()[index]

  @column().at(index)
}

// In a column of running totals, the range that belongs to one item.
pub inline fn Packed.range(self, index: Int) -> (Size, Size) { (@at(index), @at(index + 1)) }

// In a column of running totals, the item in start..end whose range has `value`.
internal inline fn Packed.find_range(self, start: Size, end: Size, value: Int) -> Size {
  proved require start < end and order.is_sorted_within(@values(), start, end)
  claim never panics
  claim terminates
  claim start <= result < end and (result == start or @values()[result] <= value)
  claim result + 1 == end or value < @values()[result + 1]

  partition_point(start + 1, end, index => @at(index) <= value) - 1
}

// Narrows a search of a long column of running totals to a few items, which saves most of its cache
// misses. It notes which item has every (1 << shift)th value, about once for every four items.
pub type Shortcuts { shift: Int, items: Packed }

// Whether each note is the item that has its value, or the last item if none does.
pub spec fn Shortcuts.are_for(self, totals: [Int]) -> Bool {
  opaque

  0 <= @shift < 63
    and totals.size > 0
    and @items.size == (totals[totals.size - 1] >> @shift) + 2
    and every sample, item in @items.values() { is_nearest(totals, item, sample << @shift) }
}

spec fn is_nearest(totals: [Int], item: Int, value: Int) -> Bool {
  0 <= item < max(totals.size - 1, 1)
    and (item == 0 or totals[item] <= value)
    and (item + 2 >= totals.size or value < totals[item + 1])
}

pub fn Shortcuts.of(totals: Packed) -> Shortcuts {
  claim result.are_for(totals.values())

  count = totals.size - 1
  grand_total = totals.at(count)
  shift = width_of(grand_total / max(count, 1)) + 1
  var items = List<Int>(), item = 0
  for sample in 0..(grand_total >> shift) + 2 {
    invariant items.size == sample and 0 <= item < max(count, 1)
    invariant every done, noted in items { is_nearest(totals.values(), noted, done << shift) }

    while item + 1 < count and totals.at(item + 1) <= sample << shift {
      invariant 0 <= item < max(count, 1)
        and (item == 0 or totals.values()[item] <= sample << shift)

      item += 1
    }

    items.push(item)
  }

  Shortcuts { shift, items: Packed.of(items) }
}

// The first and last items that may have `value`, which has to be less than the grand total.
pub inline fn Shortcuts.range(self, value: Size) -> (Size, Size) { @items.range(value >> @shift) }

// If these are running totals for `count` items, returns the grand total. No item may be empty,
// apart from the first if that's allowed, which also keeps a forged `count` from taking long.
pub fn Packed.checked_total(self, count: Int, first_may_be_empty: Bool = false) -> Size? {
  claim if result is some(total) {
    order.are_totals(@values(), count)
      and total == @values()[count]
      and (first_may_be_empty or order.is_rising(@values()))
  }

  if count < 0 or @size != count + 1 or @at(0) != 0 { return none }
  for index in Int(first_may_be_empty)..count {
    invariant every j in 0..min(index, count) + 1 {
      every i in Int(first_may_be_empty)..j { @values()[i] < @values()[j] }
    }

    if @at(index) >= @at(index + 1) { return none }
  }

  @at(count)
}
