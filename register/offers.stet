// Puts the houses that are offered for a typed number in order.
//
// A street is searched outward from the typed digits. The two numbers that are equally far above
// and below them are added together, since it's their letters that decide which house comes first.

part proofs/offers

import ./numbers { LetterCode, Number }
import ./packing/shapes { Shapes }
import ./packing/sides { Sides }
import ./packing/tallies

// The order of offers: by how far the digits are from the typed ones, then by how far the letter
// is, and then the lower digits and the earlier letter.
pub spec fn comes_before(first: Number, second: Number, typed: Number) -> Bool {
  opaque

  if digits_apart(first, typed) != digits_apart(second, typed) {
    digits_apart(first, typed) < digits_apart(second, typed)
  } else if letters_apart(first, typed) != letters_apart(second, typed) {
    letters_apart(first, typed) < letters_apart(second, typed)
  } else if first.digits != second.digits {
    first.digits < second.digits
  } else {
    place_in_alphabet(first) < place_in_alphabet(second)
  }
}

// No house comes before itself, so this also rules out repeats.
pub spec fn are_in_order(houses: [Number], typed: Number) -> Bool {
  every j in 0..houses.size {
    every i in 0..j { comes_before(houses[i], houses[j], typed) }
  }
}

spec fn digits_apart(a: Number, b: Number) -> Int { (Int(a.digits) - Int(b.digits)).abs() }

spec fn letters_apart(a: Number, b: Number) -> Int {
  (place_in_alphabet(a) - place_in_alphabet(b)).abs()
}

spec fn place_in_alphabet(number: Number) -> Int {
  if number.letter is some(letter) { Int(letter) - Int('A') + 1 } else { 0 }
}

// An expanded street, as it's seen from a typed number.
pub spec data View { typed: Number, sides: Sides, row: List<Int>, shapes: Shapes }

// Whether the house is real, and is on the typed number's side.
pub spec fn View.has(self, house: Number) -> Bool {
  opaque

  house.digits % 2 == @typed.digits % 2
    and has_bit32(@letters_at(@position_of(house)), numbers.code_of_letter(house.letter))
}

// This may be past the end of the side.
pub spec fn View.position_of(self, house: Number) -> Int {
  @sides.range(@typed.digits).0 + Int(house.digits / 2)
}

// There are no letters at a position that isn't on the typed number's side.
pub spec fn View.letters_at(self, position: Int) -> u32 {
  (start, end) = @sides.range(@typed.digits)
  if start <= position < end { @shapes.letters_on(@row.get(position) else -1) } else { 0 }
}

// Whether the houses are real and in order, and none that comes earlier was passed over.
pub spec fn View.starts_with(self, houses: [Number]) -> Bool {
  opaque

  (every house in houses { @has(house) }) and are_in_order(houses, @typed) and every other: Number {
    if @has(other) and not houses.has(other) {
      every house in houses { comes_before(house, other, @typed) }
    }
  }
}

pub type Offers {
  pub readonly typed: Number,
  pub readonly count: Size,
  pub readonly houses: List<Number>,
}

pub inline fn Offers.new(typed: Number, count: Size) -> Offers {
  Offers { typed, count, houses: [] }
}

pub inline fn Offers.is_full(self) -> Bool { @houses.size >= @count }

// Whether these are the first `count` houses in the order, or all that there are.
pub spec fn Offers.are_complete(self, view: View) -> Bool {
  view.starts_with(@houses)
    and @houses.size <= @count
    and (@houses.size == @count or every house: Number {
      if view.has(house) { @houses.has(house) }
    })
}

// Whether these are the first in the order, and are just those that are under `steps` positions
// from the typed number.
pub spec fn Offers.reach(self, view: View, steps: Int) -> Bool {
  opaque

  view.starts_with(@houses) and @houses.size <= @count and every house: Number {
    @houses.has(house) == (view.has(house) and digits_apart(house, view.typed) < 2 * steps)
  }
}

// Adds the houses whose digits are `distance` from the typed ones, until there are enough. `lower`
// and `upper` have a bit for the letter code of each house below and above.
internal inline fn Offers.add(
  edit self,
  distance: Size,
  lower: u32,
  upper: u32,
  view: ProofOnly<View>,
) {
  spec target = view.position_of(view.typed)
  spec steps = distance / 2

  proved require view.typed == @typed and distance % 2 == 0 and @reach(view, steps)
  proved require lower == if steps == 0 { 0 } else { view.letters_at(target - steps) }
  proved require upper == view.letters_at(target + steps)
  claim @typed == old @typed and @count == old @count
  claim if @is_full() { @are_complete(view) } else { @reach(view, steps + 1) }

  typed_letter = numbers.code_of_letter(@typed.letter)
  var lower_left = lower, upper_left = upper
  while lower_left | upper_left != 0 and not @is_full() {
    invariant view.starts_with(@houses) and @houses.size <= @count
    invariant view.leaves(@houses, distance, lower_left, upper_left)

    spec before = (lower_left, upper_left)
    nearest = nearest_letters(lower_left | upper_left, typed_letter)
    is_lower = lower_left & nearest != 0
    edit left = if is_lower { lower_left } else { upper_left }
    letter = (left & nearest).trailing_zeros()
    left ^= u32(1) << letter

    digits = Int(@typed.digits) + if is_lower { -distance } else { distance }

    // The lower number wins a tie, and its lowest bit is its earlier letter.
    prove is_next(before.0, before.1, typed_letter, is_lower, letter) by bits
    proof one_more_house(view, @houses, distance, before.0, before.1, is_lower, letter)
    @houses.push(Number { digits: u32(digits), letter: numbers.letter_of(letter) })
  }
}

// Keeps just the one or two letters that are nearest to the typed one. There has to be a letter.
inline fn nearest_letters(letters: u32, typed: LetterCode) -> u32 {
  proved require letters != 0
  claim result != 0 and result & letters == result by bits
  claim every letter in 0..32 {
    every other in 0..32 {
      if has_bit32(result, letter) and has_bit32(letters, other) {
        (letter - typed).abs() < (other - typed).abs()
          or ((letter - typed).abs() == (other - typed).abs() and has_bit32(result, other))
      }
    }
  } by bits

  gap = min((letters >> typed).trailing_zeros(), (letters <<% (31 - typed)).leading_zeros())
  own = u32(1) << typed
  letters & ((own >> gap) | (own <<% gap))
}
