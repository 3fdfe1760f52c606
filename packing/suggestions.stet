// Suggests the towns that a typed text may have meant.
//
// Each call goes through all the names, and makes their plain forms as it goes. That's quick enough
// for every keystroke, and an index would take memory that the loaded register can't spare.

import ./groups { Group, Typed }
import ./plain_forms { plain_form }
import ./streets { Streets }

pub data Suggestion { name: Str, group: Group }

// A name that fits, with all that decides its place in the order.
data Candidate { name: Str, group: Group, plain_size: Size, address_count: Size }

pub fn towns(streets: Streets, text: Str, count: Size) -> List<Suggestion> {
  from streets

  typed = Typed.of(text)
  var candidates = List<Candidate>(), first = 0
  while first < streets.directory.size() {
    name = streets.directory.name_of(first).town
    end = streets.directory.end_of_town(name)
    plain = plain_form(name)
    if typed.group_of(name, plain) is some(group) {
      address_count = streets.serial_totals.at(end) - streets.serial_totals.at(first)
      candidates.push(Candidate { name, group, plain_size: plain.size, address_count })
    }

    first = end
  }

  best(candidates, count)
}

fn best(take candidates: List<Candidate>, count: Size) -> List<Suggestion> {
  candidates.sort_with((a, b) => a.rank() < b.rank())
  candidates.first_items(count).map(one => Suggestion { name: one.name, group: one.group })
}

inline fn Candidate.rank(self) -> (Int, Int, Int, Str) {
  (@group.number, if @group is :shortened { @plain_size } else { 0 }, -@address_count, @name)
}
