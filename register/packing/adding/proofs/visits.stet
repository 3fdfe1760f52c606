part of visits

// An address, with the ranks of its names in place of those.
spec data Ranked { town: Int, street: Int, entry: Entry }

spec fn are_sorted(visits: [Visit]) -> Bool {
  every j in 0..visits.size {
    every i in 0..j { visits[i].name <= visits[j].name }
  }
}

spec fn are_ranked(ranked: [Visit], visits: [Visit], ranks: [Size]) -> Bool {
  opaque

  are_sorted(ranked)
    and (every visit in visits {
      any other in ranked {
        ranks.get(visit.name) == other.name and visit.start == other.start
      }
    })
    and every other in ranked {
      any visit in visits {
        ranks.get(visit.name) == other.name and visit.start == other.start
      }
    }
}

spec fn Visits.have_ranked(
  self,
  log: RowLog,
  town_order: [Size],
  ranks: [Size],
  key: Ranked,
) -> Bool {
  opaque

  town_order.get(key.town) is some(town)
    and town < @towns.size
    and any visit in @towns.value_at(town) {
      ranks.get(visit.name) == key.street and log.has(visit.start, key.entry)
    }
}

spec fn Sorted.is_valid(self, log: RowLog, town_count: Int, name_count: Int) -> Bool {
  are_in_order(@town_ids, @street_ids, town_count, name_count)
    and @starts.size == @town_ids.size
    and every start in @starts { log.rows.has(start) }
}

spec fn Sorted.has(self, log: RowLog, key: Ranked) -> Bool {
  opaque

  any id in 0..min(@starts.size, min(@town_ids.size, @street_ids.size)) {
    @town_ids[id] == key.town and @street_ids[id] == key.street and log.has(@starts[id], key.entry)
  }
}

// Whether it has just what `first` had, and what some visits to a town had then.
spec fn Sorted.has_added(
  self,
  log: RowLog,
  first: Sorted,
  first_log: RowLog,
  town: Int,
  visits: [Visit],
) -> Bool {
  every key: Ranked {
    @has(log, key)
      == (first.has(first_log, key)
        or (key.town == town and any_has(visits, first_log, key.street, key.entry)))
  }
}

proof fn one_more_street(
  sorted: Sorted,
  log: RowLog,
  earlier: Sorted,
  earlier_log: RowLog,
  town: Int,
  visits: [Visit],
) {
  spec count = earlier.starts.size

  require log.extends(earlier_log), every start in earlier.starts { earlier_log.rows.has(start) }
  require visits.size > 0, every visit in visits { visit.name == visits[0].name }
  require earlier.town_ids.size == count, earlier.street_ids.size == count
  require sorted.town_ids == earlier.town_ids + [town],
    sorted.street_ids == earlier.street_ids + [visits[0].name]
  require sorted.starts.size == count + 1, sorted.starts[..count] == earlier.starts
  require every entry: Entry {
    log.has(sorted.starts[count], entry)
      == any visit in visits { earlier_log.has(visit.start, entry) }
  }

  claim sorted.has_added(log, earlier, earlier_log, town, visits)

  rows_keep_addresses(log, earlier_log)
}

proof fn additions_join(
  sorted: Sorted,
  log: RowLog,
  middle: Sorted,
  middle_log: RowLog,
  first: Sorted,
  first_log: RowLog,
  town: Int,
  visits: [Visit],
  split: Int,
) {
  require 0 <= split <= visits.size, middle_log.extends(first_log)
  require every visit in visits { first_log.rows.has(visit.start) }
  require middle.has_added(middle_log, first, first_log, town, visits[..split])
  require sorted.has_added(log, middle, middle_log, town, visits[split..])
  claim sorted.has_added(log, first, first_log, town, visits)

  rows_keep_addresses(middle_log, first_log)
}

proof fn town_is_ranked(
  all: Visits,
  ranked: [Visit],
  log: RowLog,
  first_log: RowLog,
  town_order: [Size],
  ranks: [Size],
  rank: Int,
) {
  require all.are_in(first_log), log.extends(first_log), order.is_shuffle(ranks)
  require 0 <= rank < town_order.size, town_order[rank] < all.towns.size
  require are_ranked(ranked, all.towns.value_at(town_order[rank]), ranks)
  claim are_sorted(ranked) and are_logged(ranked, log, ranks.size)
  claim every key: Ranked {
    if key.town == rank {
      any_has(ranked, log, key.street, key.entry)
        == all.have_ranked(first_log, town_order, ranks, key)
    }
  }

  rows_keep_addresses(log, first_log)
}

// The rank of a name, or -1 if it wasn't given. `found` is where it is among those that were.
spec fn rank_of(all: Names, given: [Text], ranks: [Size], name: [u8], found: Int?) -> Int {
  require all.has_just(given, ranks), every at, other in given { (other == name) == (found == at) }
  require found is none or 0 <= (found else 0) < given.size
  claim every rank in 0..all.size() { (all.spelling(rank) == name) == (rank == result) }
  claim every at, rank in ranks { (rank == result) == (found == at) }

  at = found else return -1
  ranks[at]
}

proof fn directory_finds_key(
  made: Directory,
  sorted: Sorted,
  log: RowLog,
  name: StreetName,
  key: Ranked,
) {
  require made.is_valid(), made.size() == sorted.starts.size
  require made.size() == sorted.town_ids.size, made.size() == sorted.street_ids.size
  require every id in 0..made.size() {
    made.is_called(id, name)
      == (sorted.town_ids[id] == key.town and sorted.street_ids[id] == key.street)
  }

  claim sorted.has(log, key)
    == (made.id_of(name) is some(id) and log.has(sorted.starts[id], key.entry))

  directory.only_one_is_called(made, name)
}

proof fn ranks_find_key(
  all: Visits,
  log: RowLog,
  town_order: [Size],
  town_ranks: [Size],
  ranks: [Size],
  name: StreetName,
  key: Ranked,
) {
  require all.are_in(log), town_ranks.size == all.towns.size, ranks.size == all.street_names.size
  require order.is_shuffle(town_ranks), town_order.size == town_ranks.size
  require every rank, town in town_order { town_ranks.get(town) == rank }
  require every at, rank in town_ranks {
    (rank == key.town) == (all.towns.position(name.town) == at)
  }

  require every at, rank in ranks {
    (rank == key.street) == (all.street_names.position(name.street) == at)
  }

  claim all.have_ranked(log, town_order, ranks, key) == all.have(log, name, key.entry)

  if all.towns.position(name.town) is some(town) {
    prove town_ranks[town] == key.town and town_ranks.get(town_order[key.town]) == key.town
  }
}

pub proof fn visits_keep_addresses(all: Visits, log: RowLog, earlier: RowLog) {
  require all.are_in(earlier), log.extends(earlier)
  claim all.are_in(log)
  claim every name: StreetName {
    every entry: Entry { all.have(log, name, entry) == all.have(earlier, name, entry) }
  }

  rows_keep_addresses(log, earlier)
}
