// Writes a building's apartments in short, as in "1A-1C, 101-104, 1201".

import ./numbers { Number }

// Either numbers without letters, as in 101-104, or the letters of one number, as in 1A-1C or 7-7B.
data Range { first: Number, last: Number }

fn Range.text(self) -> Text {
  if @first == @last { "{@first}" } else { "{@first}-{@last}" }
}

// The apartments have to be in order, with no repeats.
pub fn text_of(apartments: [Number]) -> Text {
  ranges_of(apartments).map(range => range.text()).join(", ")
}

// A floor is one range, unless that would stand for other apartments than it has. A range without
// letters can run on into the next floor.
fn ranges_of(apartments: [Number]) -> List<Range> {
  var ranges = List<Range>()
  for floor in apartments.chunks_by(apartment => apartment.digits / 100) {
    if is_number_with_its_letters(floor) {
      ranges.push(Range { first: floor[0], last: floor[floor.size - 1] })
    } else {
      for apartment in floor { add(apartment, edit ranges) }
    }
  }

  ranges
}

// Whether the floor is like 7, 7A and 7B, with no letter skipped.
fn is_number_with_its_letters(floor: [Number]) -> Bool {
  last = floor[floor.size - 1]
  floor.size > 1
    and floor[0] == Number { digits: last.digits }
    and numbers.code_of_letter(last.letter) == floor.size - 1
}

fn add(apartment: Number, edit ranges: List<Range>) {
  if ranges.last() is some(range) and runs_into(range.last, apartment) {
    ranges[ranges.size - 1].last = apartment
  } else {
    ranges.push(Range { first: apartment, last: apartment })
  }
}

// 99 runs into 100, and 1A into 1B.
fn runs_into(number: Number, next: Number) -> Bool {
  if number.letter is none {
    return next.letter is none and Int(number.digits) + 1 == next.digits
  }

  next.digits == number.digits
    and numbers.code_of_letter(next.letter) == numbers.code_of_letter(number.letter) + 1
}
