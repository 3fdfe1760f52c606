part of short_lists

// Whether the ranges stand for what the earlier ones did, and then for the added apartments.
spec fn have_gained(ranges: [Range], earlier: [Range], added: [Number]) -> Bool {
  if every range in earlier { range.codes().size > 0 } {
    (every range in ranges { range.codes().size > 0 })
      and ranges.flat_map(range => range.codes())
        == earlier.flat_map(range => range.codes()) + added.map(numbers.code_of)
  }
}

proof fn floor_rises(apartments: [Number], floors: [[Number]], at: Int) {
  require numbers.are_rising(apartments),
    floors.flat_map(one => one) == apartments,
    0 <= at < floors.size
  claim numbers.are_rising(floors[at])

  done = floors[..at].flat_map(one => one).size
  prove done + floors[at].size <= apartments.size
    and floors[at] == apartments[done..done + floors[at].size]
}

proof fn letters_are_a_range(floor: [Number]) {
  spec last = floor[floor.size - 1]

  require floor.size > 1, numbers.are_rising(floor)
  require floor[0] == Number { digits: last.digits },
    numbers.code_of_letter(last.letter) == floor.size - 1

  claim Range { first: floor[0], last }.codes() == floor.map(numbers.code_of)

  prove every at in 0..floor.size {
    numbers.code_of(floor[at]) == numbers.code_of(floor[0]) + at
  } by {
    // There's no room for a gap, either before this apartment or after it.
    codes_spread(floor, 0, at)
    codes_spread(floor, at, floor.size - 1)
  }
}

proof fn codes_spread(list: [Number], low: Int, high: Int) {
  require numbers.are_rising(list), 0 <= low <= high < list.size
  decreases high
  claim numbers.code_of(list[high]) - numbers.code_of(list[low]) >= high - low

  if low < high { codes_spread(list, low, high - 1) }
}

proof fn range_grows(range: Range, next: Number) {
  require range.codes().size > 0, runs_into(range.last, next)
  claim Range { first: range.first, last: next }.codes() == range.codes() + [numbers.code_of(next)]
}

// The bytes that some parts take in a list, with a comma and a space after each.
spec fn room_for(parts: [[u8]]) -> Int { parts.sum(one => one.size + 2) }

proof fn size_of_join(parts: [[u8]]) {
  decreases parts.size
  claim parts.join(", ").size == max(room_for(parts) - 2, 0)

  if parts.size > 0 { size_of_join(parts[..parts.size - 1]) }
}

proof fn range_is_no_longer(range: Range) {
  require range.codes().size > 0
  claim range.spelling().size + 2 <= room_for(range.codes().map(numbers.spelling))

  parts = range.codes().map(numbers.spelling)

  // Both ends are in the full list too, and a hyphen is shorter than what's between them there.
  prove parts[0] == numbers.spelling(numbers.code_of(range.first))
    and parts[parts.size - 1] == numbers.spelling(numbers.code_of(range.last))
}

proof fn ranges_are_no_longer(ranges: [Range]) {
  require every range in ranges { range.codes().size > 0 }
  decreases ranges.size
  claim room_for(ranges.map(range => range.spelling()))
    <= room_for(ranges.flat_map(range => range.codes()).map(numbers.spelling))

  if ranges.last() is some(last) {
    earlier = ranges[..ranges.size - 1]
    ranges_are_no_longer(earlier)
    range_is_no_longer(last)
  }
}

proof fn text_is_no_longer(ranges: [Range], apartments: [Number]) {
  require stand_for(ranges, apartments)
  claim ranges.map(range => range.spelling()).join(", ").size <= in_full(apartments).size

  ranges_are_no_longer(ranges)

  // Each text is its parts' room, less the last comma and space.
  size_of_join(ranges.map(range => range.spelling()))
  size_of_join(apartments.map(numbers.code_of).map(numbers.spelling))
}
