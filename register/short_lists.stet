// Writes a building's apartments in short, as in "1A-1C, 101-104, 1201".

part proofs/short_lists

import ./numbers { Number }

// Either numbers without letters, as in 101-104, or the letters of one number, as in 1A-1C or 7-7B.
data Range { first: Number, last: Number }

// The codes of the apartments that a reader takes it to stand for. One such as 1A-2B has none.
spec fn Range.codes(self) -> [Int] {
  opaque

  if @first.digits == @last.digits {
    range_list(numbers.code_of(@first), numbers.code_of(@last) + 1)
  } else if @first.letter is none and @last.letter is none {
    range_list(@first.digits, @last.digits + 1).map(digits => digits * numbers.letter_codes)
  } else {
    []
  }
}

// Whether each range has a meaning, and reading them one after another gives just these apartments.
spec fn stand_for(ranges: [Range], apartments: [Number]) -> Bool {
  (every range in ranges { range.codes().size > 0 })
    and ranges.flat_map(range => range.codes()) == apartments.map(numbers.code_of)
}

spec fn Range.spelling(self) -> [u8] {
  opaque

  (first, last) = (numbers.code_of(@first), numbers.code_of(@last))
  if first == last {
    numbers.spelling(first)
  } else {
    numbers.spelling(first) + "-" + numbers.spelling(last)
  }
}

// Whether the text is some ranges that stand for just these apartments, in the same order.
pub spec fn reads_as(text: Str, apartments: [Number]) -> Bool {
  opaque

  any ranges: List<Range> {
    stand_for(ranges, apartments) and text == ranges.map(range => range.spelling()).join(", ")
  }
}

// The full list, with a comma and a space between its numbers.
pub spec fn in_full(apartments: [Number]) -> [u8] {
  opaque

  apartments.map(numbers.code_of).map(numbers.spelling).join(", ")
}

fn Range.text(self) -> Text {
  claim result == @spelling()

  if @first == @last { "{@first}" } else { "{@first}-{@last}" }
}

// The apartments have to be in order, with no repeats.
pub fn text_of(apartments: [Number]) -> Text {
  claim if numbers.are_rising(apartments) {
    reads_as(result, apartments) and result.size <= in_full(apartments).size
  }

  ranges = ranges_of(apartments)
  proof if numbers.are_rising(apartments) { text_is_no_longer(ranges, apartments) }
  ranges.map(range => range.text()).join(", ")
}

fn ranges_of(apartments: [Number]) -> List<Range> {
  claim if numbers.are_rising(apartments) { stand_for(result, apartments) }

  var ranges = List<Range>()
  floors = apartments.chunks_by(apartment => apartment.digits / 100)
  for _at, floor in floors {
    invariant if numbers.are_rising(apartments) {
      stand_for(ranges, floors[.._at].flat_map(one => one))
    }

    proof if numbers.are_rising(apartments) { floor_rises(apartments, floors, _at) }
    add_floor(floor, edit ranges)
  }

  ranges
}

// A floor is one range, unless that would stand for other apartments than it has. A range without
// letters can run on from the floor below.
fn add_floor(floor: [Number], edit ranges: List<Range>) {
  claim if numbers.are_rising(floor) { have_gained(ranges, old ranges, floor) }

  if is_number_with_its_letters(floor) {
    proof if numbers.are_rising(floor) { letters_are_a_range(floor) }
    ranges.push(Range { first: floor[0], last: floor[floor.size - 1] })
  } else {
    for apartment in floor { add(apartment, edit ranges) }
  }
}

// Whether the floor is like 7, 7A and 7B, with no letter skipped.
fn is_number_with_its_letters(floor: [Number]) -> Bool {
  last = floor[floor.size - 1]
  floor.size > 1
    and floor[0] == Number { digits: last.digits }
    and numbers.code_of_letter(last.letter) == floor.size - 1
}

fn add(apartment: Number, edit ranges: List<Range>) {
  claim have_gained(ranges, old ranges, [apartment])

  if ranges.last() is some(range) and runs_into(range.last, apartment) {
    proof if range.codes().size > 0 { range_grows(range, apartment) }
    ranges[ranges.size - 1].last = apartment
  } else {
    ranges.push(Range { first: apartment, last: apartment })
  }
}

// 99 runs into 100, and 1A into 1B.
fn runs_into(number: Number, next: Number) -> Bool {
  if number.letter is none {
    return next.letter is none and Int(number.digits) + 1 == next.digits
  }

  next.digits == number.digits
    and numbers.code_of_letter(next.letter) == numbers.code_of_letter(number.letter) + 1
}
