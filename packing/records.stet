// A street's record, which has its names, its first serial number and its marks. It's never saved.
//
// A narrow record is two 64-bit numbers with the fields below, and then the marks as words.stet
// writes them. A street that doesn't fit those gets a wide record, which has no limits. That's five
// 64-bit numbers, of which the first is 0, and then the marks as runs.stet saves them.

import hint
import ./bits { Writer }
import ./directory { Directory, Span }
import ./marks { Occupied, Plan, Spot }
import ./names { StreetName }
import ./runs { Runs }
import ./shapes { Shapes }
import ./sides { Sides }
import ./words { Words }

// Every record's size is a multiple of this.
pub const alignment = 4

const narrow_header_size = 16

// `at` is the byte where the field's 64-bit number starts.
table Field    | at: Int | shift: Int | width: Int {
  mark_count   | 0       | 0          | 6
  total_width  | 0       | 6          | 5
  even         | 0       | 11         | 13
  odd          | 0       | 24         | 13
  town_size    | 0       | 37         | 7
  town_start   | 0       | 44         | 20
  first_serial | 8       | 0          | 32
  street_size  | 8       | 32         | 8
  street_start | 8       | 40         | 24
}

type WideField = zero | first_serial | total | id | bit_count

const wide_header_size = 40

// Appends the record of the street that has this id in the directory.
pub fn write(plan: Plan, first_serial: Size, id: Size, directory: Directory, edit bytes: List<u8>) {
  (town, street) = directory.spans_of(id)
  values = [
    plan.marks.size,
    bits.width_of(plan.total),
    plan.sides.even,
    plan.sides.odd,
    town.size,
    town.start,
    first_serial,
    street.size,
    street.start,
  ]

  var header = [u64(0); 2], excess = 0
  for field in Field.all {
    value = values[Int(field)]
    excess |= value >> field.width
    header[field.at / 8] |= u64(value) <<% field.shift
  }

  if excess == 0 and words.fits(plan) {
    for number in header { bytes.put_le64(number) }
    words.write(plan, edit bytes)
  } else {
    var writer = Writer.new()
    runs.write(plan, edit writer)
    for number in [0, first_serial, plan.total, id, writer.bit_count] {
      bytes.put_le64(u64(number))
    }

    bytes.extend(writer.bytes[..wide_marks_size(writer.bit_count)])
  }
}

// This takes in up to four of a Writer's bytes of padding. The next record serves for the rest.
inline fn wide_marks_size(bit_count: Size) -> Size { bit_count.ceil_div(8).round_up(alignment) }

// Appends a last, empty record, which gives the end of the serial numbers and pads the others.
pub fn write_end(address_count: Size, edit bytes: List<u8>) {
  for number in [0, address_count] { bytes.put_le64(u64(number)) }
  bytes.grow_by(words.reach, 0)
}

// A view of a record, which starts at byte `start` of them all. `bytes` goes on to their end.
pub type Record { bytes: [u8], pub readonly start: Size }
  where bytes.size >= narrow_header_size + words.reach

pub inline fn Record.at(all: [u8], start: Size) -> Record { Record { bytes: all[start..], start } }

inline fn Record.field(self, field: Field) -> Size {
  Int((@bytes.load_le64(field.at) >> field.shift) & ((u64(1) << field.width) - 1))
}

inline fn Record.wide_field(self, field: WideField) -> Size {
  Int(@bytes.load_le64(8 * Int(field)))
}

// Every street has at least one mark.
inline fn Record.is_wide(self) -> Bool { @field(:mark_count) == 0 }

inline fn Record.words(self) -> Words {
  sides = Sides { even: @field(:even), odd: @field(:odd) }
  Words.read(@bytes[narrow_header_size..], @field(:mark_count), sides, @field(:total_width))
}

inline fn Record.runs(self) -> Runs { Runs.read(@bytes, 8 * wide_header_size, @wide_field(:total)) }

pub inline fn Record.next(self, all: [u8]) -> Record {
  from all

  size = if @is_wide() {
    wide_header_size + wide_marks_size(@wide_field(:bit_count))
  } else {
    narrow_header_size + words.byte_size(@field(:mark_count))
  }

  Record.at(all, @start + size)
}

pub inline fn Record.first_serial(self) -> Size {
  if @is_wide() { @wide_field(:first_serial) } else { @field(:first_serial) }
}

inline fn Record.spans(self, directory: Directory) -> (Span, Span) {
  if @is_wide() { return directory.spans_of(@wide_field(:id)) }
  (
    Span { start: @field(:town_start), size: @field(:town_size) },
    Span { start: @field(:street_start), size: @field(:street_size) },
  )
}

pub inline fn Record.name(self, directory: Directory) -> StreetName {
  from directory

  directory.name_at(@spans(directory))
}

pub inline fn Record.is_named(self, name: StreetName, directory: Directory) -> Bool {
  directory.has_name_at(@spans(directory), name)
}

// Makes `plan` the one that was written. `total` is how many addresses the street has.
pub fn Record.read_plan(self, total: Size, shapes: Shapes, edit plan: Plan) {
  if not @is_wide() { return @words().read_plan(total, edit plan) }

  first_bit = 8 * wide_header_size
  end_bit = first_bit + @wide_field(:bit_count)
  if not runs.read_plan(@bytes, first_bit, end_bit, total, shapes, edit plan) {
    panic("a record is made from a sound plan")
  }
}

// Returns none for a number that's past the end of its side.
pub inline fn Record.spot_at(self, number: u32, shapes: Shapes) -> Spot? {
  if @is_wide() { return @wide_spot_at(number, shapes) }
  marks = @words()
  marks.spot_at(try marks.sides.position_of(number), shapes)
}

// Returns the number and spot of the address that has `index` of the street's addresses before it.
pub inline fn Record.spot_of(self, index: Size, shapes: Shapes) -> (u32, Spot) {
  if @is_wide() { return @wide_spot_of(index, shapes) }
  marks = @words()
  spot = marks.spot_of(index, shapes)
  (marks.sides.number_at(spot.position), spot)
}

// Visits the occupied numbers on the same side as `number`, the closest first and the lower first
// in a tie, for as long as `visit` returns true.
pub inline fn Record.visit_closest(self, number: u32, shapes: Shapes, visit: fn(Occupied) -> Bool) {
  if @is_wide() {
    @runs().visit_closest(number, shapes, visit)
  } else {
    @words().visit_closest(number, visit)
  }
}

// These two aren't inlined, to keep the code for narrow records short.
fn Record.wide_spot_at(self, number: u32, shapes: Shapes) -> Spot? {
  hint.no_inline()
  marks = @runs()
  marks.spot_at(try marks.sides.position_of(number), shapes)
}

fn Record.wide_spot_of(self, index: Size, shapes: Shapes) -> (u32, Spot) {
  hint.no_inline()
  marks = @runs()
  spot = marks.spot_of(index, shapes)
  (marks.sides.number_at(spot.position), spot)
}
