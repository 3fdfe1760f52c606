part of groups

// With one character fewer to place, the rest still fit.
proof fn fewer_are_left(kept: [Char], chars: [Char]) {
  require kept.size > 0
  decreases chars.size
  claim if rules.is_left_of(kept, chars) { rules.is_left_of(kept[1..], chars) }

  if chars.size > 0 { fewer_are_left(kept, chars[1..]) }
}

proof fn fewer_words_shorten(typed: [List<Char>], words: [List<Char>]) {
  require typed.size > 0
  decreases words.size
  claim if rules.shorten_words(typed, words) { rules.shorten_words(typed[1..], words) }

  if words.size > 0 { fewer_words_shorten(typed, words[1..]) }
}

// Whether this is where two texts first differ, or where one ends.
spec fn first_differ_at(a: [Char], b: [Char], at: Int) -> Bool {
  0 <= at <= min(a.size, b.size)
    and a[..at] == b[..at]
    and (at == min(a.size, b.size) or a[at] != b[at])
}

proof fn swap_is_at_difference(meant: [Char], typed: [Char], at: Int) {
  spec is_here = at + 1 < meant.size
    and meant[at] == typed[at + 1]
    and meant[at + 1] == typed[at]
    and meant[at + 2..] == typed[at + 2..]

  require first_differ_at(meant, typed, at), at < meant.size, meant.size == typed.size

  claim (any second in 1..meant.size { rules.swapped(meant, second) == typed }) == is_here
}
