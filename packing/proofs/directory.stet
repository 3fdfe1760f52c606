part of directory

proof fn span_can_be_read(all: Names, id: Size) {
  require all.is_valid(), id < all.size()
  claim all.span(id) returns _ and all.at(all.span(id)) returns _

  bits.packed_reads(all.byte_totals)
}

proof fn name_can_be_read(directory: Directory, id: Size) {
  require directory.towns.is_valid(), directory.streets.is_valid()
  require id < directory.town_ids.size, directory.town_ids.values()[id] < directory.towns.size()
  require id < directory.street_ids.size,
    directory.street_ids.values()[id] < directory.streets.size()
  claim directory.name_of(id) returns _

  bits.packed_reads(directory.town_ids)
  bits.packed_reads(directory.street_ids)
  span_can_be_read(directory.towns, directory.town_ids.at(id))
  span_can_be_read(directory.streets, directory.street_ids.at(id))
}

pub proof fn has_a_name(directory: Directory, id: Size) {
  require directory.is_valid(), id < directory.size()
  claim directory.name_of(id) returns _

  prove directory.is_valid_at(id)
}

pub proof fn names_rise(directory: Directory, first: Size, second: Size) {
  require directory.is_valid(), first < second < directory.size()
  decreases second
  claim directory.name_of(first) < directory.name_of(second)

  prove directory.is_valid_at(second) and directory.is_valid_at(second - 1)

  if first < second - 1 { names_rise(directory, first, second - 1) }
}

pub proof fn names_are_distinct(directory: Directory, id: Size, name: StreetName) {
  require directory.is_valid(), id < directory.size()
  claim (directory.id_of(name) == id) == (directory.name_of(id) == name)

  has_a_name(directory, id)
  if directory.id_of(name) is some(other) and other != id {
    has_a_name(directory, other)
    names_rise(directory, min(id, other), max(id, other))
  }
}
