part of suggestions

// Whether a candidate's name is in the register, and the rest of it is true of that name.
spec fn Candidate.is_right(self, query: Query) -> Bool {
  opaque

  query.has(@name)
    and group_of(@name, query.typed) == @group
    and @has_house == query.has_house(@name)
    and @plain_size == plain_of(@name).size
    and @address_count == query.address_count(@name)
}

spec fn are_right(candidates: [Candidate], query: Query) -> Bool {
  every j, later in candidates {
    later.is_right(query) and every i in 0..j { candidates[i].name != later.name }
  }
}

// Whether the name is a candidate if it fits.
spec fn cover(candidates: [Candidate], name: Str, typed: Str) -> Bool {
  group_of(name, typed) is none or any one in candidates { one.name == name }
}

// Whether there's just one candidate for each name that fits.
spec fn are_all(candidates: [Candidate], query: Query) -> Bool {
  are_right(candidates, query) and every name: Str {
    if query.has(name) { cover(candidates, name, query.typed) }
  }
}

proof fn ranks_follow_order(a: Candidate, b: Candidate, query: Query) {
  require a.is_right(query), b.is_right(query)
  claim query.comes_before(a.suggestion(), b.suggestion()) == (a.rank() < b.rank())
  claim a.name == b.name or a.rank() < b.rank() or b.rank() < a.rank()
}

proof fn sorted_are_best(sorted: [Candidate], query: Query, found: [Suggestion], count: Size) {
  require are_all(sorted, query), found.size == min(count, sorted.size)
  require every j in 0..sorted.size {
    every i in 0..j { not (sorted[j].rank() < sorted[i].rank()) }
  }

  require every at, one in found { one == sorted[at].suggestion() }
  claim query.are_best(found, count)

  prove every j in 0..sorted.size {
    every i in 0..j {
      query.comes_before(sorted[i].suggestion(), sorted[j].suggestion())
    }
  } by {
    ranks_follow_order(sorted[i], sorted[j], query)
  }

  prove every at, one in sorted { not query.passes_over(one.name, found, count) } by {
    prove group_of(one.name, query.typed) == one.group
    prove if at < found.size { found[at] == one.suggestion() }
  }
}
