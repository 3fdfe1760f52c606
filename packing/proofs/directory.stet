part of directory

proof fn span_can_be_read(all: Names, id: Size) {
  require all.is_valid(), id < all.size()
  claim all.span(id) returns _ and all.at(all.span(id)) returns _
}

proof fn name_can_be_read(directory: Directory, id: Size) {
  require directory.towns.is_valid(), directory.streets.is_valid()
  require id < directory.town_ids.size, directory.town_ids.values()[id] < directory.towns.size()
  require id < directory.street_ids.size,
    directory.street_ids.values()[id] < directory.streets.size()
  claim directory.name_of(id) returns _

  span_can_be_read(directory.towns, directory.town_ids.at(id))
}

proof fn neighbours_settle_order(all: Names, end: Int) {
  require every id in 1..end { all.spelling(id - 1) < all.spelling(id) }
  decreases end
  claim every j in 0..end {
    every i in 0..j { all.spelling(i) < all.spelling(j) }
  }

  if end > 1 { neighbours_settle_order(all, end - 1) }
}

pub proof fn has_a_name(directory: Directory, id: Size) {
  require directory.is_valid(), id < directory.size()
  claim directory.name_of(id) returns _
}

pub proof fn names_rise(directory: Directory, first: Size, second: Size) {
  require directory.is_valid(), first < second < directory.size()
  decreases second
  claim directory.name_of(first) < directory.name_of(second)

  if first < second - 1 { names_rise(directory, first, second - 1) }
}

pub proof fn towns_rise(directory: Directory) {
  require directory.is_valid()
  claim every id in 0..directory.size() {
    directory.name_of(id) returns _ and directory.name_of(id).town == directory.town(id)
  }

  claim every j in 0..directory.size() {
    every i in 0..j { directory.town(i) <= directory.town(j) }
  } by {
    names_rise(directory, i, j)
  }
}

pub proof fn names_are_distinct(directory: Directory, id: Size, name: StreetName) {
  require directory.is_valid(), id < directory.size()
  claim (directory.id_of(name) == id) == (directory.name_of(id) == name)

  if directory.id_of(name) is some(other) and other != id {
    names_rise(directory, min(id, other), max(id, other))
  }
}

// Whether the text is the first few names, and `totals` has where each starts and the last ends.
spec fn are_joined(text: [u8], totals: [Int], given: [Text]) -> Bool {
  opaque

  0 < totals.size <= given.size + 1
    and totals[0] == 0
    and totals[totals.size - 1] == text.size
    and order.is_sorted(totals)
    and (every total in totals { 0 <= total <= text.size and text.is_boundary(total) })
    and every id in 0..totals.size - 1 { text[totals[id]..totals[id + 1]] == given[id] }
}

proof fn joined_names_read_back(all: Names, given: [Text]) {
  require are_joined(all.text, all.byte_totals.values(), given), all.size() == given.size
  claim all.is_valid() and every id, name in given { all.spelling(id) == name }
}

pub proof fn only_one_is_called(directory: Directory, name: StreetName) {
  require directory.is_valid()
  claim every id in 0..directory.size() {
    directory.is_called(id, name) == (directory.id_of(name) == id)
  } by {
    names_are_distinct(directory, id, name)
  }
}
