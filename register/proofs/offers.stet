part of offers

// Whether the real houses that are yet to be offered are those further than `distance`, and those
// at that distance whose letters are in `lower` and `upper`.
spec fn View.leaves(self, houses: [Number], distance: Int, lower: u32, upper: u32) -> Bool {
  opaque

  digits = Int(@typed.digits)
  max(lower, upper) < 1 << numbers.letter_codes
    and (lower == 0 or 0 < distance <= digits)
    and (upper == 0 or digits + distance < 1 << 32)
    and every house: Number {
      letter = numbers.code_of_letter(house.letter)
      (@has(house) and not houses.has(house))
        == ((@has(house) and digits_apart(house, @typed) > distance)
          or (house.digits == digits - distance and has_bit32(lower, letter))
          or (house.digits == digits + distance and has_bit32(upper, letter)))
    }
}

// Whether no letter that's left comes before this one.
spec fn is_next(lower: u32, upper: u32, typed: Int, is_lower: Bool, letter: Int) -> Bool {
  opaque

  gap = (letter - typed).abs()
  has_bit32(if is_lower { lower } else { upper }, letter) and every other in 0..32 {
    other_gap = (other - typed).abs()
    (not has_bit32(lower, other)
        or gap < other_gap
        or (gap == other_gap and is_lower and letter <= other))
      and (not has_bit32(upper, other)
        or gap < other_gap
        or (gap == other_gap and (is_lower or letter <= other)))
  }
}

proof fn one_bit_less(letters: u32, letter: Int) {
  require has_bit32(letters, letter), letters < 1 << numbers.letter_codes
  claim letters != 0
    and letter < numbers.letter_codes
    and letters ^ (u32(1) << letter) < letters by bits
  claim every other in 0..32 {
    has_bit32(letters ^ (u32(1) << letter), other)
      == (has_bit32(letters, other) and other != letter)
  } by bits
}

proof fn one_more_house(
  view: View,
  houses: [Number],
  distance: Size,
  lower: u32,
  upper: u32,
  is_lower: Bool,
  letter: Int,
) {
  spec digits = Int(view.typed.digits) + if is_lower { -distance } else { distance }
  spec next = Number { digits: u32(digits), letter: numbers.letter_of(letter) }

  require view.starts_with(houses), view.leaves(houses, distance, lower, upper)
  require is_next(lower, upper, numbers.code_of_letter(view.typed.letter), is_lower, letter)

  claim 0 <= digits < 1 << 32 and 0 <= letter < numbers.letter_codes
  claim view.starts_with(houses + [next])
  claim if is_lower {
    view.leaves(houses + [next], distance, lower ^ (u32(1) << letter), upper)
  } else {
    view.leaves(houses + [next], distance, lower, upper ^ (u32(1) << letter))
  }

  one_bit_less(if is_lower { lower } else { upper }, letter)
}

// How many positions from the typed number a position is. One that's off its side is the furthest.
pub spec fn View.steps_to(self, position: Int) -> Int {
  (start, end) = @sides.range(@typed.digits)
  if start <= position < end {
    (position - @position_of(@typed)).abs()
  } else {
    sides.max_side_size
  }
}

// Whether a search that has covered `steps` positions each way is at the next that may have houses.
pub spec fn View.are_next(self, below: Int, above: Int, steps: Int) -> Bool {
  (start, end) = @sides.range(@typed.digits)
  below < min(@position_of(@typed), end) <= above
    and 0 <= steps <= min(@steps_to(below), @steps_to(above))
    and @row.size == @sides.size()
    and every at in start..end {
      if below < at < above and @steps_to(at) >= steps {
        tallies.units_on(@row[at], @shapes.counts()) == 0
      }
    }
}

// A search can go straight to the nearer of its next two positions, and is done if it has neither.
pub proof fn search_goes_on(offers: Offers, view: View, below: Int, above: Int, reached: Int) {
  spec target = view.position_of(view.typed)
  spec steps = min(view.steps_to(below), view.steps_to(above))

  require offers.reach(view, reached), view.are_next(below, above, reached)

  claim offers.reach(view, steps)
  claim if steps == sides.max_side_size { offers.are_complete(view) }
  claim if 0 < steps < view.steps_to(below) { view.letters_at(target - steps) == 0 }
  claim if steps < view.steps_to(above) { view.letters_at(target + steps) == 0 }

  prove every at in 0..view.sides.size() {
    if below < at < above and view.steps_to(at) >= reached { view.letters_at(at) == 0 }
  } by {
    if view.steps_to(at) < sides.max_side_size {
      shapes.empty_plot_has_no_letters(view.shapes, view.row[at])
    }
  }
}
