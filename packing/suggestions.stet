// Suggests the towns and streets that a typed text may have meant.
//
// Each call goes through all the names, and makes their plain forms as it goes. That's quick enough
// for every keystroke, and an index would take memory that the loaded register can't spare.

part proofs/suggestions

import ./group_rules { group_of, plain_of }
import ./groups { Group, Typed }
import ./lookups
import ./numbers { Number }
import ./plain_forms { plain_form }
import ./streets { Streets }
import ./suggestion_rules { Query }

pub data Suggestion { name: Str, group: Group }

// A name that fits, with all that decides its place in the order.
data Candidate { name: Str, group: Group, has_house: Bool, plain_size: Size, address_count: Size }

pub fn towns(streets: Streets, text: Str, count: Size) -> List<Suggestion> {
  from streets

  typed = Typed.of(text)
  var candidates = List<Candidate>(), first = 0
  while first < streets.directory.size() {
    name = streets.directory.name_of(first).town
    end = streets.directory.end_of_town(name)
    plain = plain_form(name)
    if typed.group_of(name, plain) is some(group) {
      address_count = streets.serial_totals.at(end) - streets.serial_totals.at(first)
      candidates.push(Candidate {
        name,
        group,
        has_house: false,
        plain_size: plain.size,
        address_count,
      })
    }

    first = end
  }

  best(candidates, count)
}

// Returns none if there's no such town.
pub fn streets_in(
  streets: Streets,
  town: Str,
  text: Str,
  house: Number?,
  count: Size,
) -> List<Suggestion>? {
  from streets

  (first, end) = (streets.directory.start_of_town(town), streets.directory.end_of_town(town))
  if first == end { return none }

  typed = Typed.of(text)
  var candidates = List<Candidate>()
  for id in first..end {
    name = streets.directory.name_of(id)
    plain = plain_form(name.street)
    group = typed.group_of(name.street, plain) else continue
    candidates.push(Candidate {
      name: name.street,
      group,
      has_house: house is some(number) and lookups.has_house(streets, name, number),
      plain_size: plain.size,
      address_count: streets.serial_totals.at(id + 1) - streets.serial_totals.at(id),
    })
  }

  best(candidates, count)
}

fn best(candidates: [Candidate], count: Size) -> List<Suggestion> {
  claim every query: Query {
    if are_all(candidates, query) { query.are_best(result, count) }
  }

  order = candidates.sorted_indexes((a, b) => a.rank() < b.rank())
  found = order.first_items(count).map(at => candidates[at].suggestion())
  spec sorted = order.map(at => candidates[at])
  prove is_strict_weak_order(candidates, (a, b) => a.rank() < b.rank())
  prove every query: Query {
    if are_all(candidates, query) { query.are_best(found, count) }
  } by {
    prove are_right(sorted, query)
    prove every one in candidates {
      any other in sorted { other.name == one.name }
    }

    sorted_are_best(sorted, query, found, count)
  }

  found
}

inline fn Candidate.suggestion(self) -> Suggestion { Suggestion { name: @name, group: @group } }

inline fn Candidate.rank(self) -> (Int, Bool, Int, Int, Str) {
  size = if @group is :shortened { @plain_size } else { 0 }
  (@group.number, not @has_house, size, -@address_count, @name)
}
