// A street's record, which has its names, its first serial number and its marks. It's never saved.
//
// A narrow record is two 64-bit numbers with the fields below, and then the marks as words.stet
// writes them. A street that doesn't fit those gets a wide record, which has no limits. That has a
// 64-bit number for each WideField, and then the marks as runs.stet saves them.

part proofs/records

import ../offers { Offers, View }
import ./bits { Writer }
import ./directory { Directory }
import ./hasher { Hasher }
import ./marks { Plan, Spot }
import ./names { Span }
import ./runs { Runs }
import ./shapes { Shapes }
import ./sides { Sides }
import ./street_names { StreetName }
import ./tallies { count_all, position_with }
import ./words { Words }

type FieldWidth = Int where 0 < it < 32

// `at` is the byte where the field's 64-bit number starts. The tag is the low bits of the name's
// hash, so that a search seldom reads another street's name.
table Field    | at: Int | shift: Int | width: FieldWidth {
  mark_count   | 0       | 0          | 6
  tag          | 0       | 6          | 7
  total_width  | 0       | 13         | 4
  even         | 0       | 17         | 12
  odd          | 0       | 29         | 12
  street_start | 0       | 41         | 23
  street_size  | 8       | 0          | 7
  town_size    | 8       | 7          | 6
  town_start   | 8       | 13         | 20
  first_serial | 8       | 33         | 31
}

// `tag` is laid out like a narrow record's first number, with its other fields 0.
type WideField = tag | first_serial | total | id | bit_count

const narrow_header_size = 16
const wide_header_size = 8 * WideField.all.size

// This many bytes have to follow the last record, since reading one may run past its end.
pub const padding = narrow_header_size + words.reach

inline fn tag_of(hash: u64) -> Size { Int(hash % (1 << Field.tag.width)) }

// The hash of a record's name, and its size in bytes.
pub data Summary { hash: u64, size: Size }

// What the proofs remember of a record: its own bytes, and what it was made from.
pub spec data Stored { plan: Plan, first_serial: Size, id: Size, hash: u64, bytes: List<u8> }

// Whether the bytes are laid out as the top of this file says.
pub spec fn Stored.is_encoded(self, directory: Directory) -> Bool {
  opaque

  directory.name_of(@id) returns _
    and @hash == directory.name_of(@id).hash()
    and (@is_narrow(directory) or @is_wide())
}

spec fn Stored.is_narrow(self, directory: Directory) -> Bool {
  opaque

  @plan.total < 1 << 31
    and @bytes.size == narrow_header_size + 4 * @plan.marks.size
    and words.has_words(@bytes[narrow_header_size..], @plan)
    and every field: Field {
      field.within(@bytes.load_le64(field.at))
        == field.value(@plan, @first_serial, directory.spans_of(@id), @hash)
    }
}

spec fn Stored.is_wide(self) -> Bool {
  opaque

  bit_count = bits.bit_size(runs.sections_of(@plan))
  fields = [tag_of(@hash) << Field.tag.shift, @first_serial, @plan.total, @id, bit_count]
  runs.has_widths(@plan)
    and @bytes.size == wide_header_size + (bit_count + 7) / 8
    and bits.has_sections(@bytes, 8 * wide_header_size, runs.sections_of(@plan))
    and every at, number in fields { @bytes.load_le64(8 * at) == number }
}

// Records that lie end to end, and a summary for each.
pub type Batch {
  pub readonly bytes: List<u8>,
  pub readonly summaries: List<Summary>,
  pub readonly stored: ProofOnly<List<Stored>>,
}
  claim @bytes == @stored.flat_map(record => record.bytes) and @summaries.size == @stored.size
  claim every at, summary in @summaries {
    summary.hash == @stored[at].hash and summary.size == @stored[at].bytes.size
  }

pub fn Batch.new() -> Batch { Batch { bytes: [], summaries: [], stored: proof_only([]) } }

// Appends the record of the street that has this id in the hasher's directory.
pub fn Batch.push(edit self, plan: Plan, first_serial: Size, id: Size, hasher: Hasher) {
  claim @stored.size == old @stored.size + 1 and @stored[..old @stored.size] == old @stored
  claim @stored.last() is some(added)
    and added.plan == plan
    and added.first_serial == first_serial
    and added.id == id
    and (not plan.is_in_range() or added.is_encoded(hasher.directory))

  start = @bytes.size
  spans = hasher.directory.spans_of(id)
  hash = hasher.hash_of(id)
  if narrow_header(plan, first_serial, spans, hash) is some(header) and words.fits(plan) {
    write_narrow(header, plan, edit @bytes)
    prove if plan.is_in_range() {
      Stored { plan, first_serial, id, hash, bytes: @bytes[start..] }.is_narrow(hasher.directory)
    }
  } else {
    write_wide(plan, first_serial, id, hash, edit @bytes)
  }

  @summaries.push(Summary { hash, size: @bytes.size - start })
  @stored = proof_only(@stored + [Stored { plan, first_serial, id, hash, bytes: @bytes[start..] }])
}

inline fn Field.value(
  self,
  plan: Plan,
  first_serial: Size,
  spans: (Span, Span),
  hash: u64,
) -> Size {
  (town, street) = spans
  match self {
    :mark_count => plan.marks.size
    :tag => tag_of(hash)
    :total_width => bits.width_of(plan.total)
    :even => plan.sides.even
    :odd => plan.sides.odd
    :street_start => street.start
    :street_size => street.size
    :town_size => town.size
    :town_start => town.start
    :first_serial => first_serial
  }
}

inline fn Field.within(self, number: u64) -> u32 {
  u32.wrap(number >> @shift) & ((u32(1) << @width) - 1)
}

// Returns none if a value is too wide for its field.
inline fn narrow_header(
  plan: Plan,
  first_serial: Size,
  spans: (Span, Span),
  hash: u64,
) -> [u64; 2]? {
  claim if result is some(numbers) {
    every field: Field {
      field.within(numbers[field.at / 8]) == field.value(plan, first_serial, spans, hash)
    }
  }

  var header = [u64(0); 2], excess = 0
  for _done, field in Field.all {
    invariant excess != 0 or every other: Field {
      other.within(header[other.at / 8])
        == if Int(other) < _done { other.value(plan, first_serial, spans, hash) } else { 0 }
    }

    value = field.value(plan, first_serial, spans, hash)
    proof one_more_field(header[field.at / 8], field, value)
    excess |= value >> field.width
    header[field.at / 8] |= u64(value) <<% field.shift
  }

  if excess == 0 { header } else { none }
}

inline fn write_narrow(header: [u64; 2], plan: Plan, edit bytes: List<u8>) {
  spec start = old bytes.size

  claim bytes.size == start + narrow_header_size + 4 * plan.marks.size
    and bytes[..start] == old bytes
  claim bytes[start..].load_le64(0) == header[0] and bytes[start..].load_le64(8) == header[1]
  claim if words.is_small(plan) and plan.is_in_range() {
    words.has_words(bytes[start..][narrow_header_size..], plan)
  }

  write_numbers(header, edit bytes)
  words.write(plan, edit bytes)
}

fn write_wide(plan: Plan, first_serial: Size, id: Size, hash: u64, edit bytes: List<u8>) {
  claim bytes.size >= old bytes.size and bytes[..old bytes.size] == old bytes
  claim Stored { plan, first_serial, id, hash, bytes: bytes[old bytes.size..] }.is_wide()

  var writer = Writer.new()
  runs.write(plan, edit writer)
  fields = [
    u64(tag_of(hash) << Field.tag.shift),
    u64(first_serial),
    u64(plan.total),
    u64(id),
    u64(writer.bit_count),
  ]
  write_numbers(fields, edit bytes)
  bytes.extend(writer.bytes[..writer.bit_count.ceil_div(8)])
  proof {
    own = bytes[old bytes.size..]
    bits.sections_are_kept(
      own,
      8 * wide_header_size,
      writer.bytes,
      writer.bit_count,
      0,
      runs.sections_of(plan),
    )
  }
}

inline fn write_numbers(numbers: [u64], edit bytes: List<u8>) {
  claim bytes.size == old bytes.size + 8 * numbers.size and bytes[..old bytes.size] == old bytes
  claim every at, number in numbers { bytes.load_le64(old bytes.size + 8 * at) == number }

  for number in numbers { bytes.put_le64(number) }
}

// A view of a record, and of the bytes that follow it.
pub type Record { bytes: [u8] } where bytes.size >= padding

pub inline fn Record.at(all: [u8], start: Size) -> Record { Record { bytes: all[start..] } }

inline fn Record.field(self, field: Field) -> u32 { field.within(@bytes.load_le64(field.at)) }

pub inline fn Record.has_tag_of(self, hash: u64) -> Bool { @field(:tag) == tag_of(hash) }

inline fn Record.wide_field(self, field: WideField) -> Size {
  Int(@bytes.load_le64(8 * Int(field)))
}

// Every street has at least one mark.
inline fn Record.is_wide(self) -> Bool { @field(:mark_count) == 0 }

inline fn Record.words(self) -> Words {
  proved require @has_words()
  claim never panics

  sides = Sides { even: @field(:even), odd: @field(:odd) }
  Words.read(@bytes[narrow_header_size..], @field(:mark_count), sides, @field(:total_width))
}

spec fn Record.has_words(self) -> Bool { not @is_wide() and @field(:even) + @field(:odd) > 0 }

inline fn Record.runs(self) -> Runs {
  proved require @has_runs()
  claim never panics

  Runs.read(@bytes, 8 * wide_header_size, @wide_field(:total))
}

spec fn Record.has_runs(self) -> Bool {
  @is_wide()
    and @bytes.load_le64(8 * Int(WideField.total)) < 1 << bits.max_width
    and runs.has_header(@bytes, 8 * wide_header_size)
}

pub spec fn Record.sides(self) -> Sides {
  opaque

  if @has_runs() {
    @runs().sides
  } else if @has_words() {
    @words().sides
  } else {
    Sides { even: 0, odd: 0 }
  }
}

// The expanded street that the record stands for.
pub spec fn Record.row(self) -> [Int] {
  opaque

  if @has_runs() { @runs().row() } else if @has_words() { @words().row() } else { [] }
}

pub spec fn Record.is_sound(self, counts: [Int]) -> Bool {
  opaque

  (@has_runs()
      and @runs().is_sound(counts)
      and @wide_field(:total) == count_all(@runs().row(), counts))
    or (@has_words() and @words().is_sound(counts))
}

// Whether this is the expanded street's spot for a number, or is none and the street has no such
// spot.
pub spec fn Record.has_at(self, number: u32, found: Spot?, counts: [Int]) -> Bool {
  position = @sides().position_of(number) else return found is none
  found is some(spot) and spot.position == position and spot.is_in(@row(), counts)
}

// Whether this is the number and spot of the address that has `index` others before it.
pub spec fn Record.has_after(self, index: Int, found: (u32, Spot), counts: [Int]) -> Bool {
  (number, spot) = found
  0 <= index < count_all(@row(), counts)
    and spot.position == position_with(@row(), counts, index)
    and @has_at(number, spot, counts)
}

pub inline fn Record.size(self) -> Size {
  if @is_wide() {
    wide_header_size + @wide_field(:bit_count).ceil_div(8)
  } else {
    narrow_header_size + words.byte_size(@field(:mark_count))
  }
}

pub inline fn Record.first_serial(self) -> Size {
  if @is_wide() { @wide_field(:first_serial) } else { @field(:first_serial) }
}

inline fn Record.spans(self, directory: Directory) -> (Span, Span) {
  if @is_wide() { return directory.spans_of(@wide_field(:id)) }
  (
    Span { start: @field(:town_start), size: @field(:town_size) },
    Span { start: @field(:street_start), size: @field(:street_size) },
  )
}

pub fn Record.name(self, directory: Directory) -> StreetName {
  from directory

  directory.name_at(@spans(directory))
}

pub inline fn Record.is_named(self, name: StreetName, directory: Directory) -> Bool {
  claim if @name(directory) returns own { result == (own == name) }

  directory.has_name_at(@spans(directory), name)
}

// Makes `plan` the one that was written. `total` is how many addresses the street has.
internal fn Record.read_plan(self, total: Size, shapes: Shapes, edit plan: Plan) {
  proved require @is_sound(shapes.counts())
  proved require total == count_all(@row(), shapes.counts())
  claim plan.sides == @sides() and plan.row() == @row() and plan.is_sound(shapes.counts())

  if not @is_wide() { return @words().read_plan(total, edit plan) }

  first_bit = 8 * wide_header_size
  end_bit = first_bit + @wide_field(:bit_count)
  if not runs.read_plan(@bytes, first_bit, end_bit, total, shapes, edit plan) {
    panic("a record is made from a sound plan")
  }

  proof runs.rows_agree(@runs(), plan, shapes.counts())
}

// Returns none for a number that's past the end of its side.
internal inline fn Record.spot_at(self, number: u32, shapes: Shapes) -> Spot? {
  proved require @is_sound(shapes.counts())
  claim never panics
  claim terminates
  claim @has_at(number, result, shapes.counts())

  if @is_wide() { return @wide_spot_at(number, shapes) }
  marks = @words()
  marks.spot_at(try marks.sides.position_of(number), shapes)
}

// Returns the number and spot of the address that has `index` of the street's addresses before it.
internal inline fn Record.spot_of(self, index: Size, shapes: Shapes) -> (u32, Spot) {
  proved require @is_sound(shapes.counts()) and index < count_all(@row(), shapes.counts())
  claim never panics
  claim terminates
  claim @has_after(index, result, shapes.counts())

  if @is_wide() { return @wide_spot_of(index, shapes) }
  marks = @words()
  spot = marks.spot_of(index, shapes)
  (marks.sides.number_at(spot.position), spot)
}

// Fills `offered` with the closest houses on the typed number's side, or with all that there are.
internal inline fn Record.offer_closest(self, shapes: Shapes, edit offered: Offers) {
  proved require @is_sound(shapes.counts()) and offered.houses.is_empty()
  claim offered.count == old offered.count
  claim offered.are_complete(View {
    typed: old offered.typed,
    sides: @sides(),
    row: @row(),
    shapes,
  })

  if @is_wide() {
    @runs().offer_closest(shapes, edit offered)
  } else {
    @words().offer_closest(shapes, edit offered)
  }
}

// These are functions of their own, to keep the code for narrow records short.
fn Record.wide_spot_at(self, number: u32, shapes: Shapes) -> Spot? {
  proved require @is_wide()
  proved require @is_sound(shapes.counts())
  claim never panics
  claim terminates
  claim @has_at(number, result, shapes.counts())

  marks = @runs()
  marks.spot_at(try marks.sides.position_of(number), shapes)
}

fn Record.wide_spot_of(self, index: Size, shapes: Shapes) -> (u32, Spot) {
  proved require @is_wide()
  proved require @is_sound(shapes.counts()) and index < count_all(@row(), shapes.counts())
  claim never panics
  claim terminates
  claim @has_after(index, result, shapes.counts())

  marks = @runs()
  spot = marks.spot_of(index, shapes)
  (marks.sides.number_at(spot.position), spot)
}
