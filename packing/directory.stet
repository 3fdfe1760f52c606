// Finds a street's id from its town and name, and those from its id. Streets are numbered in order
// of town and then name.

import bytes { Bytes }
import xxh
import ./bits { Packed }

pub data StreetName { town: Str, street: Str }

pub StreetName is Ordered

// Sorted names, each stored once, since most street names are found in many towns.
pub type Names { text: Text, byte_totals: Packed }

pub Names is Bytes

// Returns the names, which have to be distinct, and the id that each was given.
pub fn Names.of(names: [Text]) -> (Names, List<Size>) {
  order = names.sorted_indexes((a, b) => a < b)
  var text = "", ids: List<Size> = List.filled(names.size, 0)
  for id, at in order {
    text.add(names[at])
    ids[at] = id
  }

  (Names { text, byte_totals: Packed.totals_of(order.map(at => names[at].size)) }, ids)
}

inline fn Names.at(self, id: Size) -> Str {
  (start, end) = @byte_totals.range(id)
  @text[start..end]
}

fn Names.size(self) -> Int { @byte_totals.size - 1 }

fn Names.is_sound(self) -> Bool {
  if @byte_totals.checked_total(@size(), first_may_be_empty: true) != @text.size { return false }
  for id in 0..@size() {
    if not @text.is_boundary(@byte_totals.at(id)) { return false }
  }

  true
}

pub type Directory { towns: Names, streets: Names, town_ids: Packed, street_ids: Packed }

pub Directory is Bytes

// Takes the ids of each street's town and name. The streets have to be in order, with no repeats.
pub fn Directory.of(
  take towns: Names,
  take streets: Names,
  town_ids: [Int],
  street_ids: [Int],
) -> Directory {
  Directory { towns, streets, town_ids: Packed.of(town_ids), street_ids: Packed.of(street_ids) }
}

pub fn Directory.size(self) -> Size { @town_ids.size }

pub inline fn Directory.name_of(self, id: Size) -> StreetName {
  StreetName { town: @towns.at(@town_ids.at(id)), street: @streets.at(@street_ids.at(id)) }
}

// Whether the other methods can rely on this directory, which may have come from a file.
pub fn Directory.is_sound(self) -> Bool {
  if not @towns.is_sound() or not @streets.is_sound() { return false }
  if @street_ids.size != @size() { return false }

  for id in 0..@size() {
    if @town_ids.at(id) >= @towns.size() or @street_ids.at(id) >= @streets.size() { return false }
    if id > 0 and not (@name_of(id - 1) < @name_of(id)) { return false }
  }

  true
}

// A few bits of each name's hash are kept, so that a search seldom reads another street's name.
const tag_bits = 5
const tag_mask = (1 << tag_bits) - 1

// A hash table with linear probing. A slot is 0 if it's empty, and otherwise has a street's id plus
// 1, above its tag. At least one slot is always empty, which ends a search.
pub type Index { slots: Packed }

pub fn Index.of(directory: Directory) -> Index {
  var slots = List.filled(directory.size() * 3 / 2 + 1, 0)
  for id in 0..directory.size() {
    (home, tag) = home_and_tag(directory.name_of(id), slots.size)
    var at = home
    while slots[at] != 0 { at = next_slot(at, slots.size) }
    slots[at] = ((id + 1) << tag_bits) | tag
  }

  Index { slots: Packed.of(slots) }
}

pub fn Index.find(self, directory: Directory, name: StreetName) -> Size? {
  // Another street is never taken for this one, whatever the hashes are.
  claim if result is some(id) { directory.name_of(id) == name }

  (home, tag) = home_and_tag(name, @slots.size)
  var at = home
  loop {
    slot = @slots.at(at)
    if slot == 0 { return none }
    id = (slot >> tag_bits) - 1
    if slot & tag_mask == tag and directory.name_of(id) == name { return id }
    at = next_slot(at, @slots.size)
  }
}

inline fn home_and_tag(name: StreetName, slot_count: Size) -> (Size, Int) {
  hash = xxh.xxh64(name.street, seed: xxh.xxh64(name.town))
  (Int(hash.mul_high(u64(slot_count))), Int(hash & tag_mask))
}

inline fn next_slot(at: Size, slot_count: Size) -> Size {
  if at + 1 == slot_count { 0 } else { at + 1 }
}
