// Suggests the towns and streets that a typed text may have meant.
//
// Each call goes through all the names, and makes their plain forms as it goes. That's quick enough
// for every keystroke, and unlike an index it adds nothing to the loaded register.

part proofs/suggestions

import ../numbers { Number }
import ../packing/directory
import ../packing/looking_up/lookups
import ../packing/street_names { StreetName }
import ../packing/streets { Streets, street_is_sound }
import ./group_rules { group_of, plain_of }
import ./groups { Fit, Group, Typed }
import ./suggestion_rules { Query, addresses_in_town }

pub data Suggestion { name: Str, group: Group }

// A name that fits, with all that decides its place in the order.
data Candidate { name: Str, fit: Fit, has_house: Bool, address_count: Size }

pub fn towns(streets: Streets, text: Str, count: Size) -> List<Suggestion> {
  from streets

  spec query = Query { streets, town: none, house: none, typed: text }

  claim query.are_best(result, count)

  typed = Typed.of(text)
  var candidates = List<Candidate>(), first = 0
  while first < streets.directory.size() {
    // Each pass takes all the streets of one town, so no town is met twice.
    invariant 0 <= first <= streets.stored.size and is_town_start(streets, first)
    invariant are_right(candidates, query)
    invariant every one in candidates {
      first > 0 and one.name <= streets.directory.town(first - 1)
    }

    invariant every id in 0..first { cover(candidates, streets.directory.name_of(id).town, text) }

    name = streets.directory.name_of(first).town
    end = streets.directory.end_of_town(name)
    proof town_is_range(query, name, first, end)
    if typed.fit_of(name) is some(fit) {
      address_count = streets.addresses_in(first, end)
      candidates.push(Candidate { name, fit, has_house: false, address_count })
    }

    first = end
  }

  proof directory.towns_rise(streets.directory)
  prove are_all(candidates, query)
  best(candidates, count)
}

// Returns none if there's no such town.
pub fn streets_in(
  streets: Streets,
  town: Str,
  text: Str,
  house: Number?,
  count: Size,
) -> List<Suggestion>? {
  from streets

  spec query = Query { streets, town, house, typed: text }

  claim (result is not none) == suggestion_rules.has_town(streets, town)
  claim if result is some(found) { query.are_best(found, count) }

  (first, end) = (streets.directory.start_of_town(town), streets.directory.end_of_town(town))
  prove first <= end by {
    if end < first { prove streets.directory.town(end) < town }
  }

  if first == end { return none }
  prove streets.directory.town(first) == town

  typed = Typed.of(text)
  var candidates = List<Candidate>()
  for id in first..end {
    invariant are_right(candidates, query)
    invariant every one in candidates {
      streets.directory.id_of(StreetName { town, street: one.name }) is some(own) and own < id
    }

    invariant every done in first..id {
      cover(candidates, streets.directory.name_of(done).street, text)
    }

    name = streets.directory.name_of(id).street
    proof street_is_in_town(query, town, id)
    if typed.fit_of(name) is some(fit) {
      has_house = house is some(number) and lookups.has_house(streets, id, number)
      address_count = streets.addresses_in(id, id + 1)
      candidates.push(Candidate { name, fit, has_house, address_count })
    }
  }

  proof directory.towns_rise(streets.directory)
  prove are_all(candidates, query)
  best(candidates, count)
}

fn best(candidates: [Candidate], count: Size) -> List<Suggestion> {
  claim every query: Query {
    if are_all(candidates, query) { query.are_best(result, count) }
  }

  order = candidates.sorted_indexes((a, b) => a.rank() < b.rank())
  found = order.first_items(count).map(at => candidates[at].suggestion())
  spec sorted = order.map(at => candidates[at])
  prove every query: Query {
    if are_all(candidates, query) { query.are_best(found, count) }
  } by {
    prove every one in candidates {
      any other in sorted { other.name == one.name }
    }

    sorted_are_best(sorted, query, found, count)
  }

  found
}

inline fn Candidate.suggestion(self) -> Suggestion { Suggestion { name: @name, group: @fit.group } }

inline fn Candidate.rank(self) -> (Int, Bool, Int, Int, Str) {
  size = if @fit.group is :shortened { @fit.plain_size } else { 0 }
  (@fit.group.number, not @has_house, size, -@address_count, @name)
}
