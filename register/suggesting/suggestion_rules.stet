// What the suggestions are proved against: the names that there are, and their order. None of this
// is compiled.

import ../numbers { Number }
import ../packing/looking_up/listing
import ../packing/street_names { StreetName }
import ../packing/streets { Streets }
import ./group_rules { group_of, plain_of }
import ./suggestions { Suggestion }

// What a form asks for, which is a street if the town is known, and otherwise the town.
pub data Query { streets: Streets, town: Str?, house: Number?, typed: Str }

pub spec fn Query.has(self, name: Str) -> Bool {
  opaque

  if @town is some(town) {
    @streets.directory.id_of(StreetName { town, street: name }) is not none
  } else {
    has_town(@streets, name)
  }
}

pub spec fn has_town(streets: Streets, town: Str) -> Bool {
  any id in 0..streets.stored.size { streets.directory.town(id) == town }
}

pub spec fn Query.has_house(self, name: Str) -> Bool {
  opaque

  @town is some(town)
    and @house is some(house)
    and listing.has_house(@streets, StreetName { town, street: name }, house)
}

pub spec fn Query.address_count(self, name: Str) -> Int {
  opaque

  town = @town else return addresses_in_town(@streets, name, @streets.stored.size)
  id = @streets.directory.id_of(StreetName { town, street: name }) else return 0
  @streets.stored[id].plan.total
}

// How many addresses a town has in the nation's first `end` streets.
pub spec fn addresses_in_town(streets: Streets, town: Str, end: Int) -> Int {
  require 0 <= end <= streets.stored.size
  decreases end

  if end == 0 { return 0 }
  addresses_in_town(streets, town, end - 1)
    + if streets.directory.town(end - 1) == town { streets.stored[end - 1].plan.total } else { 0 }
}

// The order of suggestions: by group, then having the house, then in group 5 the shorter plain
// form, then more addresses, and then the name's bytes.
pub spec fn Query.comes_before(self, first: Suggestion, second: Suggestion) -> Bool {
  opaque

  (a, b) = (first.name, second.name)
  if first.group != second.group {
    first.group.number < second.group.number
  } else if @has_house(a) != @has_house(b) {
    @has_house(a)
  } else if first.group.number == 5 and plain_of(a).size != plain_of(b).size {
    plain_of(a).size < plain_of(b).size
  } else if @address_count(a) != @address_count(b) {
    @address_count(a) > @address_count(b)
  } else {
    a < b
  }
}

// Whether each name is there once, in its right group and in order.
pub spec fn Query.are_in_order(self, found: [Suggestion]) -> Bool {
  every j, later in found {
    group_of(later.name, @typed) == later.group and every i in 0..j {
      found[i].name != later.name and @comes_before(found[i], later)
    }
  }
}

// Whether a name fits, and was left out though `count` others don't come before it.
pub spec fn Query.passes_over(self, name: Str, found: [Suggestion], count: Int) -> Bool {
  opaque

  group = group_of(name, @typed) else return false
  not found.has(Suggestion { name, group })
    and not (found.size == count
      and every one in found { @comes_before(one, Suggestion { name, group }) })
}

pub spec fn Query.are_best(self, found: [Suggestion], count: Int) -> Bool {
  found.size <= count
    and (every one in found { @has(one.name) })
    and @are_in_order(found)
    and every name: Str { not (@has(name) and @passes_over(name, found, count)) }
}

pub proof fn exact_name_is_first(query: Query, found: [Suggestion], count: Int) {
  claim if count > 0 and query.has(query.typed) and query.are_best(found, count) {
    found.first() is some(first) and first.name == query.typed
  }

  prove every one in found {
    if group_of(one.name, query.typed) == one.group {
      not query.comes_before(one, Suggestion { name: query.typed, group: :exact })
    }
  }
}
