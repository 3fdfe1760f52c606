// Each street's town and name. Streets are numbered in order of town and then name.

part proofs/directory

import bytes { Bytes }
import ./bits { Packed }
import ./names { Names, Span }
import ./shares
import ./street_names { StreetName }

pub type Directory {
  pub readonly towns: Names,
  pub readonly streets: Names,
  town_ids: Packed,
  street_ids: Packed,
}

pub Directory is Bytes

// Takes the ids of each street's town and name. The streets have to be in order, with no repeats.
internal fn Directory.of(
  take towns: Names,
  take streets: Names,
  town_ids: [Int],
  street_ids: [Int],
) -> Directory {
  proved require towns.are_sorted() and streets.are_sorted()
  proved require are_in_order(town_ids, street_ids, towns.size(), streets.size())
  claim result.is_valid() and result.size() == town_ids.size
  claim every id in 0..town_ids.size {
    result.town(id) == towns.spelling(town_ids[id])
      and result.street(id) == streets.spelling(street_ids[id])
  }

  made = Directory {
    towns,
    streets,
    town_ids: Packed.of(town_ids),
    street_ids: Packed.of(street_ids),
  }

  prove every id in 0..made.size() { made.is_valid_at(id) }
  made
}

pub spec fn are_in_order(
  town_ids: [Int],
  street_ids: [Int],
  town_count: Int,
  street_count: Int,
) -> Bool {
  town_ids.size == street_ids.size and every id, town in town_ids {
    0 <= town < town_count
      and 0 <= street_ids[id] < street_count
      and (id == 0
        or town_ids[id - 1] < town
        or (town_ids[id - 1] == town and street_ids[id - 1] < street_ids[id]))
  }
}

pub fn Directory.size(self) -> Size { @town_ids.size }

// Returns the id of a street's town, and that of its name.
pub inline fn Directory.ids_of(self, id: Size) -> (Size, Size) {
  (@town_ids.at(id), @street_ids.at(id))
}

// Returns the span of a street's town, and that of its name.
pub inline fn Directory.spans_of(self, id: Size) -> (Span, Span) {
  (@towns.span(@town_ids.at(id)), @streets.span(@street_ids.at(id)))
}

pub inline fn Directory.name_at(self, spans: (Span, Span)) -> StreetName {
  StreetName { town: @towns.at(spans.0), street: @streets.at(spans.1) }
}

pub inline fn Directory.has_name_at(self, spans: (Span, Span), name: StreetName) -> Bool {
  @towns.has_at(spans.0, name.town) and @streets.has_at(spans.1, name.street)
}

pub inline fn Directory.name_of(self, id: Size) -> StreetName {
  claim @is_called(id, result)

  @name_at(@spans_of(id))
}

// How many streets are in the towns before this one.
pub fn Directory.start_of_town(self, town: Str) -> Size {
  claim result <= @size()
  claim if @is_valid() {
    every id in 0..@size() { (id < result) == (@town(id) < town) }
  }

  proof if @is_valid() { towns_rise(self) }
  bits.partition_point(0, @size(), id => @name_of(id).town < town)
}

// How many streets are in this town and those before it.
pub fn Directory.end_of_town(self, town: Str) -> Size {
  claim result <= @size()
  claim if @is_valid() {
    every id in 0..@size() { (id < result) == (@town(id) <= town) }
  }

  proof if @is_valid() { towns_rise(self) }
  bits.partition_point(0, @size(), id => @name_of(id).town <= town)
}

// Each street has a name that can be read, and they're in order.
pub spec fn Directory.is_valid(self) -> Bool {
  opaque

  every id in 0..@size() { @is_valid_at(id) }
}

spec fn Directory.is_valid_at(self, id: Size) -> Bool {
  opaque

  @name_of(id) returns _ and (id == 0 or @name_of(id - 1) < @name_of(id))
}

pub spec fn Directory.town(self, id: Int) -> [u8] {
  @towns.spelling(@town_ids.values().get(id) else 0)
}

pub spec fn Directory.street(self, id: Int) -> [u8] {
  @streets.spelling(@street_ids.values().get(id) else 0)
}

pub spec fn Directory.is_called(self, id: Int, name: StreetName) -> Bool {
  @town(id) == name.town and @street(id) == name.street
}

pub spec fn Directory.id_of(self, name: StreetName) -> Int? {
  opaque

  claim if result is some(id) { 0 <= id < @size() and @is_called(id, name) }
  claim if result is none {
    every id in 0..@size() { not @is_called(id, name) }
  }

  for id in 0..@size() {
    if @is_called(id, name) { return id }
  }

  none
}

// Whether the other methods can rely on this directory, which may have come from a file.
pub fn Directory.is_sound(self) -> Bool {
  claim if result { @is_valid() }

  if not @towns.is_sound() or not @streets.is_sound() { return false }
  if @street_ids.size != @size() { return false }

  verdicts = shares.map_shares(@size(), (start, end) => @is_sound_within(start, end))
  prove every id in 0..@size() {
    if verdicts[shares.share_with(@size(), id)] { @is_valid_at(id) }
  }

  verdicts.all(is_sound => is_sound)
}

// This starts with the street before the share, so that shares are in order too. The names are
// sorted, so it compares their ids, and doesn't read a long name again for each street that has it.
fn Directory.is_sound_within(self, start: Size, end: Size) -> Bool {
  claim if result and @towns.are_sorted() and @streets.are_sorted() {
    every id in start..end { @is_valid_at(id) }
  }

  first = max(start - 1, 0)
  for id in first..end {
    if @town_ids.at(id) >= @towns.size() or @street_ids.at(id) >= @streets.size() { return false }

    // Both ids are in range, so the street's name can be read.
    proof if @towns.is_valid() and @streets.is_valid() { name_can_be_read(self, id) }
    if id > first and not (@ids_of(id - 1) < @ids_of(id)) { return false }
  }

  true
}
