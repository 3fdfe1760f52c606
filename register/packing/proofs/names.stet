part of names

pub proof fn span_can_be_read(all: Names, id: Size) {
  require all.is_valid(), id < all.size()
  claim all.span(id) returns _ and all.at(all.span(id)) returns _
}

proof fn neighbours_settle_order(all: Names, end: Int) {
  require every id in 1..end { all.spelling(id - 1) < all.spelling(id) }
  decreases end
  claim every j in 0..end {
    every i in 0..j { all.spelling(i) < all.spelling(j) }
  }

  if end > 1 { neighbours_settle_order(all, end - 1) }
}

// Whether the text is the first few names, and `totals` has where each starts and the last ends.
spec fn are_joined(text: [u8], totals: [Int], given: [Text]) -> Bool {
  opaque

  0 < totals.size <= given.size + 1
    and totals[0] == 0
    and totals[totals.size - 1] == text.size
    and order.is_sorted(totals)
    and (every total in totals { 0 <= total <= text.size and text.is_boundary(total) })
    and every id in 0..totals.size - 1 { text[totals[id]..totals[id + 1]] == given[id] }
}

proof fn joined_names_read_back(all: Names, given: [Text]) {
  require are_joined(all.text, all.byte_totals.values(), given), all.size() == given.size
  claim all.is_valid() and every id, name in given { all.spelling(id) == name }
}
