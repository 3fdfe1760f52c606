// Puts the visits in order of town and street, and merges those that are to the same street.

part proofs/visits

import ../directory { Directory, are_in_order }
import ../ids { id_in }
import ../names { Names }
import ../order
import ../street_names { StreetName }
import ./log { Entry, RowLog, rows_keep_addresses }
import ./rows { Row }
import ./sketch { Sketch, blank_has_nothing }

// `name` is an id in `street_names`, and `start` is where the visit's row is in the log.
type Visit { name: Size, start: Size }

pub type Visits { towns: Map<Text, List<Visit>>, street_names: Set<Text> }

// Whether each visit has a name, and a row in the log.
pub spec fn Visits.are_in(self, log: RowLog) -> Bool {
  every _, visits in @towns { are_logged(visits, log, @street_names.size) }
}

spec fn are_logged(visits: [Visit], log: RowLog, name_count: Int) -> Bool {
  every visit in visits { visit.name < name_count and log.rows.has(visit.start) }
}

// Whether any visit to a street has this address.
pub spec fn Visits.have(self, log: RowLog, name: StreetName, entry: Entry) -> Bool {
  opaque

  @towns.get(name.town) is some(visits)
    and @street_names.position(name.street) is some(id)
    and any_has(visits, log, id, entry)
}

spec fn any_has(visits: [Visit], log: RowLog, name: Int, entry: Entry) -> Bool {
  opaque

  any visit in visits { visit.name == name and log.has(visit.start, entry) }
}

pub fn Visits.new() -> Visits { Visits { towns: Map(), street_names: Set() } }

internal fn Visits.add(edit self, town: Text, street: Text, start: Size, log: ProofOnly<RowLog>) {
  proved require @are_in(log) and log.rows.has(start)
  claim @are_in(log)
  claim every name: StreetName {
    every entry: Entry {
      @have(log, name, entry)
        == ((old self).have(log, name, entry)
          or (name.town == town and name.street == street and log.has(start, entry)))
    }
  } by {
    prove name.street == street
      or @street_names.position(name.street) == (old @street_names).position(name.street)
  }

  id = id_in(edit @street_names, street)
  @towns.get_or_insert(town, []).push(Visit { name: id, start })
}

// Returns every street once, in order of town and then name, and where each one's row starts.
internal fn Visits.sort(take self, edit sketch: Sketch) -> (Directory, List<Size>) {
  proved require sketch.is_ready() and @are_in(sketch.log)
  claim result.0.is_valid() and result.0.size() == result.1.size
  claim every start in result.1 { sketch.log.rows.has(start) }
  claim every name: StreetName {
    every entry: Entry {
      (result.0.id_of(name) is some(id) and sketch.log.has(result.1[id], entry))
        == @have(old sketch.log, name, entry)
    }
  }

  (town_list, street_list) = (@towns.keys(), @street_names.keys())
  (towns, town_ranks) = Names.of(town_list)
  (streets, street_ranks) = Names.of(street_list)
  town_order = order.ranks_of(town_ranks)
  var sorted = Sorted { town_ids: [], street_ids: [], starts: [] }
  for rank, town in town_order {
    invariant sorted.is_valid(sketch.log, rank, street_ranks.size)
    invariant every key: Ranked {
      sorted.has(sketch.log, key)
        == (key.town < rank and @have_ranked(old sketch.log, town_order, street_ranks, key))
    }

    visits = by_rank(@towns.value_at(town), street_ranks)
    proof town_is_ranked(self, visits, sketch.log, old sketch.log, town_order, street_ranks, rank)
    sorted.add_town(rank, visits, edit sketch, proof_only(street_ranks.size))
  }

  spec (all_towns, all_streets) = (towns, streets)
  directory = Directory.of(towns, streets, sorted.town_ids, sorted.street_ids)
  prove every name: StreetName {
    every entry: Entry {
      (directory.id_of(name) is some(id) and sketch.log.has(sorted.starts[id], entry))
        == @have(old sketch.log, name, entry)
    }
  } by {
    town_rank = rank_of(all_towns, town_list, town_ranks, name.town, @towns.position(name.town))

    street_rank = rank_of(
      all_streets,
      street_list,
      street_ranks,
      name.street,
      @street_names.position(name.street),
    )
    key = Ranked { town: town_rank, street: street_rank, entry }

    directory_finds_key(directory, sorted, sketch.log, name, key)
    ranks_find_key(self, old sketch.log, town_order, town_ranks, street_ranks, name, key)
  }

  (directory, sorted.starts)
}

// Names each visit by its name's rank, and puts them in that order.
fn by_rank(visits: [Visit], ranks: [Size]) -> List<Visit> {
  claim are_ranked(result, visits, ranks)

  var ranked = visits.map(visit => Visit { name: ranks[visit.name], start: visit.start })

  ranked.sort_by_int(visit => visit.name)
  ranked
}

// The streets so far: the ranks of each one's names, and where its row starts.
type Sorted { town_ids: List<Int>, street_ids: List<Int>, starts: List<Size> }

fn Sorted.add_town(
  edit self,
  town: Size,
  visits: [Visit],
  edit sketch: Sketch,
  name_count: ProofOnly<Int>,
) {
  proved require sketch.is_ready() and @is_valid(sketch.log, town, name_count)
  proved require are_logged(visits, sketch.log, name_count) and are_sorted(visits)
  claim sketch.is_ready()
    and sketch.log.extends(old sketch.log)
    and @is_valid(sketch.log, town + 1, name_count)
  claim @has_added(sketch.log, old self, old sketch.log, town, visits)

  var first = 0
  while first < visits.size {
    // The new streets have just the addresses of the visits so far.
    invariant @has_added(sketch.log, old self, old sketch.log, town, visits[..first])
    invariant 0 <= first <= visits.size and sketch.is_ready() and sketch.log.extends(old sketch.log)
    invariant first == visits.size
      or @town_ids.last() != town
      or @street_ids[@starts.size - 1] < visits[first].name

    name = visits[first].name
    end = end_of_street(visits, first)
    spec (earlier, earlier_log) = (self, sketch.log)
    start = merge(visits[first..end], edit sketch)
    @town_ids.push(town)
    @street_ids.push(name)
    @starts.push(start)
    proof {
      one_more_street(self, sketch.log, earlier, earlier_log, town, visits[first..end])
      additions_join(
        self,
        sketch.log,
        earlier,
        earlier_log,
        old self,
        old sketch.log,
        town,
        visits[..end],
        first,
      )
    }

    first = end
  }
}

inline fn end_of_street(visits: [Visit], first: Size) -> Size {
  require first < visits.size
  claim first < result <= visits.size
    and (result == visits.size or visits[result].name != visits[first].name)
  claim every at in first..result { visits[at].name == visits[first].name }

  var end = first + 1
  while end < visits.size and visits[end].name == visits[first].name { end += 1 }
  end
}

// The visits to a street may be anywhere in the log, so this many are fetched ahead.
const lookahead = 16

// Returns the start of a row that has all the addresses of these visits to one street.
fn merge(visits: [Visit], edit sketch: Sketch) -> Size {
  proved require sketch.is_ready() and visits.size > 0
  proved require every visit in visits { sketch.log.rows.has(visit.start) }
  claim sketch.is_ready() and sketch.log.extends(old sketch.log) and sketch.log.rows.has(result)
  claim every entry: Entry {
    sketch.log.has(result, entry)
      == any visit in visits { (old sketch.log).has(visit.start, entry) }
  }

  if visits is [only] { return only.start }

  var row = Row {}
  for visit in visits.first_items(lookahead) { sketch.log.prefetch(visit.start) }
  for at, visit in visits {
    invariant every entry: Entry {
      sketch.has(entry) == any done in 0..at { (old sketch.log).has(visits[done].start, entry) }
    }

    if visits.get(at + lookahead) is some(later) { sketch.log.prefetch(later.start) }
    sketch.add_logged(visit.start, edit row)
  }

  sketch.move_to_log()
}
