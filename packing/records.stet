// A street's record, which has its names, its first serial number and its marks. It's never saved.
//
// A narrow record is two 64-bit numbers with the fields below, and then the marks as words.stet
// writes them. A street that doesn't fit those gets a wide record, which has no limits. That has a
// 64-bit number for each WideField, and then the marks as runs.stet saves them.

import ./bits { Writer }
import ./directory { Directory, Span }
import ./marks { Occupied, Plan, Spot }
import ./names { StreetName }
import ./runs { Runs }
import ./shapes { Shapes }
import ./sides { Sides }
import ./words { Words }

type FieldWidth = Int where 0 < it < 32

// `at` is the byte where the field's 64-bit number starts. The tag is the low bits of the name's
// hash, so that a search seldom reads another street's name.
table Field    | at: Int | shift: Int | width: FieldWidth {
  mark_count   | 0       | 0          | 6
  tag          | 0       | 6          | 7
  total_width  | 0       | 13         | 4
  even         | 0       | 17         | 12
  odd          | 0       | 29         | 12
  street_start | 0       | 41         | 23
  street_size  | 8       | 0          | 7
  town_size    | 8       | 7          | 6
  town_start   | 8       | 13         | 20
  first_serial | 8       | 33         | 31
}

// `tag` is laid out like a narrow record's first number, with its other fields 0.
type WideField = tag | first_serial | total | id | bit_count

const narrow_header_size = 16
const wide_header_size = 8 * WideField.all.size

// This many bytes have to follow the last record, since reading one may run past its end.
pub const padding = narrow_header_size + words.reach

inline fn tag_of(hash: u64) -> Size { Int(hash % (1 << Field.tag.width)) }

// The hash of a record's name, and its size in bytes.
pub data Entry { hash: u64, size: Size }

// Records that lie end to end, and an entry for each.
pub type Batch { pub readonly bytes: List<u8>, pub readonly entries: List<Entry> }

pub fn Batch.new() -> Batch { Batch { bytes: [], entries: [] } }

// Appends the record of the street that has this id in the directory.
pub fn Batch.push(edit self, plan: Plan, first_serial: Size, id: Size, directory: Directory) {
  start = @bytes.size
  (town, street) = directory.spans_of(id)
  hash = directory.name_at((town, street)).hash()

  var header = [u64(0); 2], excess = 0
  for field in Field.all {
    value = match field {
      :mark_count => plan.marks.size
      :tag => tag_of(hash)
      :total_width => bits.width_of(plan.total)
      :even => plan.sides.even
      :odd => plan.sides.odd
      :street_start => street.start
      :street_size => street.size
      :town_size => town.size
      :town_start => town.start
      :first_serial => first_serial
    }

    excess |= value >> field.width
    header[field.at / 8] |= u64(value) <<% field.shift
  }

  if excess == 0 and words.fits(plan) {
    for number in header { @bytes.put_le64(number) }
    words.write(plan, edit @bytes)
  } else {
    var writer = Writer.new()
    runs.write(plan, edit writer)
    fields = [tag_of(hash) << Field.tag.shift, first_serial, plan.total, id, writer.bit_count]
    for number in fields { @bytes.put_le64(u64(number)) }
    @bytes.extend(writer.bytes[..writer.bit_count.ceil_div(8)])
  }

  @entries.push(Entry { hash, size: @bytes.size - start })
}

// A view of a record, and of the bytes that follow it.
pub type Record { bytes: [u8] } where bytes.size >= padding

pub inline fn Record.at(all: [u8], start: Size) -> Record { Record { bytes: all[start..] } }

inline fn Record.field(self, field: Field) -> u32 {
  u32.wrap(@bytes.load_le64(field.at) >> field.shift) & ((u32(1) << field.width) - 1)
}

pub inline fn Record.has_tag_of(self, hash: u64) -> Bool { @field(:tag) == tag_of(hash) }

inline fn Record.wide_field(self, field: WideField) -> Size {
  Int(@bytes.load_le64(8 * Int(field)))
}

// Every street has at least one mark.
inline fn Record.is_wide(self) -> Bool { @field(:mark_count) == 0 }

inline fn Record.words(self) -> Words {
  sides = Sides { even: @field(:even), odd: @field(:odd) }
  Words.read(@bytes[narrow_header_size..], @field(:mark_count), sides, @field(:total_width))
}

inline fn Record.runs(self) -> Runs { Runs.read(@bytes, 8 * wide_header_size, @wide_field(:total)) }

pub inline fn Record.size(self) -> Size {
  if @is_wide() {
    wide_header_size + @wide_field(:bit_count).ceil_div(8)
  } else {
    narrow_header_size + words.byte_size(@field(:mark_count))
  }
}

pub inline fn Record.first_serial(self) -> Size {
  if @is_wide() { @wide_field(:first_serial) } else { @field(:first_serial) }
}

inline fn Record.spans(self, directory: Directory) -> (Span, Span) {
  if @is_wide() { return directory.spans_of(@wide_field(:id)) }
  (
    Span { start: @field(:town_start), size: @field(:town_size) },
    Span { start: @field(:street_start), size: @field(:street_size) },
  )
}

pub inline fn Record.name(self, directory: Directory) -> StreetName {
  from directory

  directory.name_at(@spans(directory))
}

pub inline fn Record.is_named(self, name: StreetName, directory: Directory) -> Bool {
  directory.has_name_at(@spans(directory), name)
}

// Makes `plan` the one that was written. `total` is how many addresses the street has.
pub fn Record.read_plan(self, total: Size, shapes: Shapes, edit plan: Plan) {
  if not @is_wide() { return @words().read_plan(total, edit plan) }

  first_bit = 8 * wide_header_size
  end_bit = first_bit + @wide_field(:bit_count)
  if not runs.read_plan(@bytes, first_bit, end_bit, total, shapes, edit plan) {
    panic("a record is made from a sound plan")
  }
}

// Returns none for a number that's past the end of its side.
pub inline fn Record.spot_at(self, number: u32, shapes: Shapes) -> Spot? {
  if @is_wide() { return @wide_spot_at(number, shapes) }
  marks = @words()
  marks.spot_at(try marks.sides.position_of(number), shapes)
}

// Returns the number and spot of the address that has `index` of the street's addresses before it.
pub inline fn Record.spot_of(self, index: Size, shapes: Shapes) -> (u32, Spot) {
  if @is_wide() { return @wide_spot_of(index, shapes) }
  marks = @words()
  spot = marks.spot_of(index, shapes)
  (marks.sides.number_at(spot.position), spot)
}

// Visits the occupied numbers on the same side as `number`, the closest first and the lower first
// in a tie, for as long as `visit` returns true.
pub inline fn Record.visit_closest(self, number: u32, shapes: Shapes, visit: fn(Occupied) -> Bool) {
  if @is_wide() {
    @runs().visit_closest(number, shapes, visit)
  } else {
    @words().visit_closest(number, visit)
  }
}

// These are functions of their own, to keep the code for narrow records short.
fn Record.wide_spot_at(self, number: u32, shapes: Shapes) -> Spot? {
  marks = @runs()
  marks.spot_at(try marks.sides.position_of(number), shapes)
}

fn Record.wide_spot_of(self, index: Size, shapes: Shapes) -> (u32, Spot) {
  marks = @runs()
  spot = marks.spot_of(index, shapes)
  (marks.sides.number_at(spot.position), spot)
}
