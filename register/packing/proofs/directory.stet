part of directory

proof fn name_can_be_read(directory: Directory, id: Size) {
  require directory.towns.is_valid(), directory.streets.is_valid()
  require id < directory.town_ids.size, directory.town_ids.values()[id] < directory.towns.size()
  require id < directory.street_ids.size,
    directory.street_ids.values()[id] < directory.streets.size()
  claim directory.name_of(id) returns _

  names.span_can_be_read(directory.towns, directory.town_ids.at(id))
}

pub proof fn has_a_name(directory: Directory, id: Size) {
  require directory.is_valid(), id < directory.size()
  claim directory.name_of(id) returns _
}

pub proof fn names_rise(directory: Directory, first: Size, second: Size) {
  require directory.is_valid(), first < second < directory.size()
  decreases second
  claim directory.name_of(first) < directory.name_of(second)

  if first < second - 1 { names_rise(directory, first, second - 1) }
}

pub proof fn towns_rise(directory: Directory) {
  require directory.is_valid()
  claim every id in 0..directory.size() {
    directory.name_of(id) returns _ and directory.name_of(id).town == directory.town(id)
  }

  claim every j in 0..directory.size() {
    every i in 0..j { directory.town(i) <= directory.town(j) }
  } by {
    names_rise(directory, i, j)
  }
}

pub proof fn names_are_distinct(directory: Directory, id: Size, name: StreetName) {
  require directory.is_valid(), id < directory.size()
  claim (directory.id_of(name) == id) == (directory.name_of(id) == name)

  if directory.id_of(name) is some(other) and other != id {
    names_rise(directory, min(id, other), max(id, other))
  }
}

pub proof fn only_one_is_called(directory: Directory, name: StreetName) {
  require directory.is_valid()
  claim every id in 0..directory.size() {
    directory.is_called(id, name) == (directory.id_of(name) == id)
  } by {
    names_are_distinct(directory, id, name)
  }
}
