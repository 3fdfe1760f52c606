part of short_lists

proof fn letters_are_a_range(floor: [Number]) {
  spec last = floor[floor.size - 1]

  require floor.size > 1, numbers.are_rising(floor)
  require floor[0] == Number { digits: last.digits },
    numbers.code_of_letter(last.letter) == floor.size - 1

  claim Range { first: floor[0], last }.codes() == floor.map(numbers.code_of)

  prove every at in 0..floor.size {
    numbers.code_of(floor[at]) == numbers.code_of(floor[0]) + at
  } by {
    codes_spread(floor, 0, at)
    codes_spread(floor, at, floor.size - 1)
  }
}

proof fn codes_spread(list: [Number], low: Int, high: Int) {
  require numbers.are_rising(list), 0 <= low <= high < list.size
  decreases high
  claim numbers.code_of(list[high]) - numbers.code_of(list[low]) >= high - low

  if low < high { codes_spread(list, low, high - 1) }
}

proof fn one_more_range(ranges: [Range], apartments: [Number], range: Range, added: [Number]) {
  require stand_for(ranges, apartments), added.size > 0, range.codes() == added.map(numbers.code_of)
  claim stand_for(ranges + [range], apartments + added)
}

proof fn range_grows(range: Range, next: Number) {
  require range.codes().size > 0, runs_into(range.last, next)
  claim Range { first: range.first, last: next }.codes() == range.codes() + [numbers.code_of(next)]
}

proof fn one_more_apartment(before: [Range], after: [Range], apartments: [Number], next: Number) {
  require stand_for(before, apartments)
  require after
    == if before.last() is some(range) and runs_into(range.last, next) {
      before[..before.size - 1] + [Range { first: range.first, last: next }]
    } else {
      before + [Range { first: next, last: next }]
    }

  claim stand_for(after, apartments + [next])

  if before.last() is some(range) and runs_into(range.last, next) {
    range_grows(range, next)
  } else {
    one_more_range(before, apartments, Range { first: next, last: next }, [next])
  }
}
