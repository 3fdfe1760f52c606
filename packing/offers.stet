// Puts the houses that are offered for a typed number in order.
//
// A street is searched outward from the typed digits. The two numbers that are equally far above
// and below them are added together, since it's their letters that decide which house comes first.

import ./numbers { LetterCode, Number }

pub type Offers { pub readonly typed: Number, count: Size, pub readonly houses: List<Number> }

pub inline fn Offers.new(typed: Number, count: Size) -> Offers {
  Offers { typed, count, houses: [] }
}

pub inline fn Offers.is_full(self) -> Bool { @houses.size >= @count }

// Adds the houses whose digits are `distance` from the typed ones, until there are enough. `lower`
// and `upper` have a bit for the letter code of each house below and above.
pub inline fn Offers.add(edit self, distance: Size, lower: u32, upper: u32) {
  typed_letter = numbers.code_of_letter(@typed.letter)
  var lower_left = lower, upper_left = upper
  while lower_left | upper_left != 0 and not @is_full() {
    nearest = nearest_letters(lower_left | upper_left, typed_letter)
    is_lower = lower_left & nearest != 0
    edit left = if is_lower { lower_left } else { upper_left }
    letter = (left & nearest).trailing_zeros()
    left ^= u32(1) << letter

    digits = Int(@typed.digits) + if is_lower { -distance } else { distance }
    @houses.push(Number { digits: u32(digits), letter: numbers.letter_of(letter) })
  }
}

// Keeps just the one or two letters that are nearest to the typed one. There has to be a letter.
inline fn nearest_letters(letters: u32, typed: LetterCode) -> u32 {
  gap = min((letters >> typed).trailing_zeros(), (letters <<% (31 - typed)).leading_zeros())
  own = u32(1) << typed
  letters & ((own >> gap) | (own <<% gap))
}
