part of suggestions

// Whether a candidate's name is in the register, and the rest of it is true of that name.
spec fn Candidate.is_right(self, query: Query) -> Bool {
  opaque

  query.has(@name)
    and group_of(@name, query.typed) == @fit.group
    and @has_house == query.has_house(@name)
    and @fit.plain_size == plain_of(@name).size
    and @address_count == query.address_count(@name)
}

spec fn are_right(candidates: [Candidate], query: Query) -> Bool {
  every j, later in candidates {
    later.is_right(query) and every i in 0..j { candidates[i].name != later.name }
  }
}

// Whether the name is a candidate if it fits.
spec fn cover(candidates: [Candidate], name: Str, typed: Str) -> Bool {
  group_of(name, typed) is none or any one in candidates { one.name == name }
}

// Whether there's just one candidate for each name that fits.
spec fn are_all(candidates: [Candidate], query: Query) -> Bool {
  are_right(candidates, query) and every name: Str {
    if query.has(name) { cover(candidates, name, query.typed) }
  }
}

proof fn sorted_are_best(sorted: [Candidate], query: Query, found: [Suggestion], count: Size) {
  require are_all(sorted, query), found.size == min(count, sorted.size)
  require every j in 0..sorted.size {
    every i in 0..j { not (sorted[j].rank() < sorted[i].rank()) }
  }

  require every at, one in found { one == sorted[at].suggestion() }
  claim query.are_best(found, count)

  prove every j in 0..sorted.size {
    every i in 0..j {
      query.comes_before(sorted[i].suggestion(), sorted[j].suggestion())
    }
  }
}

// Whether the streets before this one are all in earlier towns.
spec fn is_town_start(streets: Streets, id: Int) -> Bool {
  id == 0
    or id == streets.stored.size
    or streets.directory.town(id - 1) < streets.directory.town(id)
}

proof fn town_adds_up(streets: Streets, town: Str, first: Int, end: Int, done: Int) {
  spec totals = streets.serial_totals.values()

  require 0 <= first <= end <= streets.stored.size, 0 <= done <= streets.stored.size
  require every id in 0..streets.stored.size {
    (streets.directory.town(id) == town) == (first <= id < end)
  }

  decreases done

  claim addresses_in_town(streets, town, done) == totals[min(done, end)] - totals[min(done, first)]

  if done > 0 { town_adds_up(streets, town, first, end, done - 1) }
}

proof fn town_is_range(query: Query, town: Str, first: Int, end: Int) {
  spec streets = query.streets
  spec totals = streets.serial_totals.values()

  require query.town is none, 0 <= first < streets.stored.size, 0 <= end <= streets.stored.size
  require is_town_start(streets, first), streets.directory.town(first) == town
  require every id in 0..streets.stored.size { (id < end) == (streets.directory.town(id) <= town) }

  claim first < end and is_town_start(streets, end) and streets.directory.town(end - 1) == town
  claim every id in first..end {
    streets.directory.name_of(id) returns _ and streets.directory.name_of(id).town == town
  }

  claim query.has(town) and not query.has_house(town)
  claim query.address_count(town) == totals[end] - totals[first]

  directory.towns_rise(streets.directory)
  town_adds_up(streets, town, first, end, streets.stored.size)
}

proof fn street_is_in_town(query: Query, town: Str, id: Int) {
  spec streets = query.streets
  spec name = streets.directory.name_of(id)
  spec totals = streets.serial_totals.values()

  require query.town == town, 0 <= id < streets.stored.size, streets.directory.town(id) == town

  claim name == StreetName { town, street: name.street } and streets.directory.id_of(name) == id
  claim query.has(name.street) and query.address_count(name.street) == totals[id + 1] - totals[id]

  directory.names_are_distinct(streets.directory, id, name)
}
