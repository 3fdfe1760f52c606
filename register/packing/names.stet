// The names of all the towns, or of all the streets. They're sorted, and each is stored once, since
// most street names are found in many towns.

part proofs/names

import bytes { Bytes }
import ./bits { Packed }
import ./order
import ./shares
import ./street_names

// Where a name is in the text of all the towns, or of all the streets.
pub data Span { start: Size, size: Size }

// A name's id is its place in the order.
pub type Names { text: Text, byte_totals: Packed }

pub Names is Bytes

// Returns the names, which have to be distinct, and the id that each was given.
internal fn Names.of(given: [Text]) -> (Names, List<Size>) {
  proved require every j in 0..given.size {
    every i in 0..j { given[i] != given[j] }
  }

  claim result.0.are_sorted() and result.0.has_just(given, result.1)

  sorted = given.sorted_indexes((a, b) => a < b)
  var text = "", totals: List<Int> = [0]
  for _done, at in sorted {
    invariant totals.size == _done + 1
      and are_joined(text, totals, sorted.map(index => given[index]))

    text.add(given[at])
    totals.push(text.size)
  }

  all = Names { text, byte_totals: Packed.of(totals) }
  proof joined_names_read_back(all, sorted.map(index => given[index]))
  ids = order.ranks_of(sorted)
  prove every j in 0..given.size {
    every i in 0..j { given[sorted[i]] < given[sorted[j]] }
  }

  prove every id in 0..given.size { ids[sorted[id]] == id }
  (all, ids)
}

pub spec fn Names.are_sorted(self) -> Bool {
  @is_valid() and every j in 0..@size() {
    every i in 0..j { @spelling(i) < @spelling(j) }
  }
}

// Whether these are all the names, and each has its id.
pub spec fn Names.has_just(self, given: [Text], ids: [Int]) -> Bool {
  @size() == given.size
    and ids.size == given.size
    and order.is_shuffle(ids)
    and every at, name in given { @spelling(ids[at]) == name }
}

// The bytes of the name that has an id.
pub spec fn Names.spelling(self, id: Int) -> [u8] {
  opaque

  start = @byte_totals.values().get(id) else return []
  end = @byte_totals.values().get(id + 1) else return []
  if start <= end <= @text.size { @text.bytes[start..end] } else { [] }
}

pub inline fn Names.span(self, id: Size) -> Span {
  (start, end) = @byte_totals.range(id)
  Span { start, size: end - start }
}

pub inline fn Names.at(self, span: Span) -> Str { @text[span.start..span.start + span.size] }

pub inline fn Names.has_at(self, span: Span, name: Str) -> Bool {
  street_names.is_same(name.bytes, @text.bytes[span.start..span.start + span.size])
}

pub fn Names.size(self) -> Int { @byte_totals.size - 1 }

pub spec fn Names.is_valid(self) -> Bool {
  order.are_totals(@byte_totals.values(), @size())
    and every total in @byte_totals.values() { total <= @text.size and @text.is_boundary(total) }
}

// Whether the other methods can rely on these names, which may have come from a file.
pub fn Names.is_sound(self) -> Bool {
  claim if result { @are_sorted() }

  if @byte_totals.checked_total(@size(), first_may_be_empty: true) != @text.size { return false }
  for id in 0..@size() {
    if not @text.is_boundary(@byte_totals.at(id)) { return false }
  }

  verdicts = shares.map_shares(@size(), (start, end) => @rise_within(start, end))
  prove every id in 1..@size() {
    if verdicts[shares.share_with(@size(), id)] { @spelling(id - 1) < @spelling(id) }
  }

  proof if verdicts.all(do_rise => do_rise) { neighbours_settle_order(self, @size()) }
  verdicts.all(do_rise => do_rise)
}

// Whether each name in the share comes after the one before it.
fn Names.rise_within(self, start: Size, end: Size) -> Bool {
  claim if result {
    every id in max(start, 1)..end { @spelling(id - 1) < @spelling(id) }
  }

  for id in max(start, 1)..end {
    if not (@at(@span(id - 1)) < @at(@span(id))) { return false }
  }

  true
}
