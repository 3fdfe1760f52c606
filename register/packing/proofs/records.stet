part of records

// Setting a field that was 0 leaves the others alone.
proof fn one_more_field(number: u64, field: Field, value: Size) {
  spec after = number | u64(value) <<% field.shift

  claim every other: Field {
    if value >> field.width == 0 and field.within(number) == 0 and other.at == field.at {
      other.within(after) == if other == field { value } else { other.within(number) }
    }
  } by {
    if value >> field.width == 0 and other.at == field.at {
      fields_are_apart(number, field, other, value)
    }
  }
}

proof fn fields_are_apart(number: u64, field: Field, other: Field, value: Size) {
  spec after = number | u64(value) <<% field.shift

  require value >> field.width == 0, other.at == field.at

  claim if field.within(number) == 0 { field.within(after) == value }
  claim if other != field { other.within(after) == other.within(number) }
}

proof fn number_is_kept(bytes: [u8], earlier: [u8], start: Int, at: Int) {
  require earlier.size <= bytes.size, bytes[..earlier.size] == earlier
  require 0 <= start, 0 <= at, start + at + 8 <= earlier.size
  claim bytes[start..].load_le64(at) == earlier.load_le64(start + at)
}

// Whether the view starts with a stored record's bytes, and has enough after them.
pub spec fn Record.starts_with(self, stored: Stored) -> Bool {
  stored.bytes.size + padding <= @bytes.size and @bytes[..stored.bytes.size] == stored.bytes
}

// Whether all that's read from the view is what the record was made from.
pub spec fn Record.reads_as(self, stored: Stored, directory: Directory, counts: [Int]) -> Bool {
  @size() returns _
    and @size() == stored.bytes.size
    and @first_serial() returns _
    and @first_serial() == stored.first_serial
    and @name(directory) returns _
    and @name(directory) == directory.name_of(stored.id)
    and @has_tag_of(stored.hash)
    and @sides() == stored.plan.sides
    and @row() == stored.plan.row()
    and @is_sound(counts)
}

proof fn narrow_reads_back(record: Record, stored: Stored, directory: Directory, counts: [Int]) {
  require record.starts_with(stored),
    stored.is_narrow(directory),
    directory.name_of(stored.id) returns _
  require stored.plan.is_sound(counts), stored.plan.is_in_range()
  claim record.reads_as(stored, directory, counts)

  (plan, spans) = (stored.plan, directory.spans_of(stored.id))
  unfold stored.is_narrow(directory)
  number_is_kept(record.bytes, stored.bytes, 0, 0)
  number_is_kept(record.bytes, stored.bytes, 0, 8)
  prove every field: Field {
    record.field(field) == field.within(stored.bytes.load_le64(field.at))
  }

  prove record.field(:mark_count) == plan.marks.size
    and record.field(:total_width) == bits.width_of(plan.total)
  prove record.field(:even) == plan.sides.even and record.field(:odd) == plan.sides.odd
  prove record.field(:town_start) == spans.0.start and record.field(:town_size) == spans.0.size
  prove record.field(:street_start) == spans.1.start and record.field(:street_size) == spans.1.size
  prove record.field(:first_serial) == stored.first_serial
    and record.field(:tag) == tag_of(stored.hash)
  prove record.spans(directory) == spans
  words.reads_back(stored.bytes[narrow_header_size..], record.bytes[narrow_header_size..], plan)
  prove record.has_words()
  prove record.words().marks() == plan.marks and record.words().sides == plan.sides
}

proof fn wide_fields_read_back(record: Record, stored: Stored) {
  require record.starts_with(stored), stored.is_wide()

  claim record.is_wide() and record.has_tag_of(stored.hash)
  claim record.bytes.load_le64(8) == stored.first_serial
    and record.bytes.load_le64(16) == stored.plan.total
    and record.bytes.load_le64(24) == stored.id
  claim record.size() returns _ and record.size() == stored.bytes.size
}

// A wide record has its street's id, so it leads to the same name.
proof fn wide_name_reads_back(record: Record, id: Size, directory: Directory) {
  require record.is_wide(), record.bytes.load_le64(24) == id, directory.name_of(id) returns _
  claim record.name(directory) returns _ and record.name(directory) == directory.name_of(id)

  // The street's name can be read, so its spans can be too.
  unfold directory.name_of(id)
}

proof fn wide_marks_read_back(record: Record, stored: Stored, counts: [Int]) {
  require record.starts_with(stored), stored.is_wide(), stored.plan.is_sound(counts)
  require record.is_wide(), record.bytes.load_le64(16) == stored.plan.total

  claim record.sides() == stored.plan.sides and record.row() == stored.plan.row()
  claim record.is_sound(counts)

  bits.sections_are_kept(
    record.bytes,
    0,
    stored.bytes,
    8 * stored.bytes.size,
    8 * wide_header_size,
    runs.sections_of(stored.plan),
  )
  runs.reads_back(record.bytes, 8 * wide_header_size, stored.plan, counts)
}

// This takes three lemmas because as one search it's too long for an importer to repeat.
proof fn wide_reads_back(record: Record, stored: Stored, directory: Directory, counts: [Int]) {
  require record.starts_with(stored), stored.is_wide(), directory.name_of(stored.id) returns _
  require stored.plan.is_sound(counts)
  claim record.reads_as(stored, directory, counts)

  wide_fields_read_back(record, stored)
  wide_name_reads_back(record, stored.id, directory)
  wide_marks_read_back(record, stored, counts)
}

pub proof fn reads_back(record: Record, stored: Stored, directory: Directory, counts: [Int]) {
  require record.starts_with(stored), stored.is_encoded(directory)
  require stored.plan.is_sound(counts), stored.plan.total > 0
  claim record.reads_as(stored, directory, counts)

  marks.sound_plan_is_in_range(stored.plan, counts)
  if stored.is_wide() {
    wide_reads_back(record, stored, directory, counts)
  } else {
    narrow_reads_back(record, stored, directory, counts)
  }
}

pub proof fn has_bytes_and_hash(stored: Stored, directory: Directory) {
  require stored.is_encoded(directory)
  claim stored.bytes.size > 0 and stored.hash == directory.name_of(stored.id).hash()
}
