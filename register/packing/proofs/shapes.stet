part of shapes

proof fn grid_makes_up(grid: Grid, units: [Int]) {
  require grid.has_just(units)
  claim make_up(grid, 1, units)
}

proof fn one_more_letter(letters: u32, added: LetterCode, letter: Int) {
  require letters < 1 << added, 0 <= letter < 32
  claim letters_from(letters | u32(1) << added, letter)
    == letters_from(letters, letter) + Int(letter <= added) by bits
  claim has_bit32(letters | u32(1) << added, letter)
    == (has_bit32(letters, letter) or letter == added) by bits
  claim if letter >= added {
    letters_from(letters, letter) == 0 and not has_bit32(letters, letter)
  } by bits
}

proof fn one_more_house(grid: Grid, letters: u32, units: [Int], added: LetterCode) {
  require make_up(grid, letters, units), added > 0, letters < 1 << added
  claim make_up(grid, letters | u32(1) << added, units + [code_of(added, 0)])

  (more, all) = (letters | u32(1) << added, units + [code_of(added, 0)])
  unfold make_up(grid, letters, units)
  one_more_letter(letters, added, 1)
  prove every letter in 1..32 {
    if has_bit32(more, letter) {
      all.get(all.size - letters_from(more, letter)) == code_of(letter, 0)
    }
  } by {
    one_more_letter(letters, added, letter)
  }
}

// Whether `left` has just the last `count` of the lettered buildings.
spec fn are_last(left: u32, letters: u32, count: Int) -> Bool {
  opaque

  left & 1 == 0 and left.count_ones() == count and left == letters & (left | (0 -% left))
}

proof fn first_letter(letters: u32) {
  claim are_last(letters & ~u32(1), letters, letters_from(letters, 1)) by bits
}

proof fn next_letter(left: u32, letters: u32, count: Int) {
  spec letter = left.trailing_zeros()

  require are_last(left, letters, count), count > 0

  claim left > 0 and 1 <= letter < 32 and has_bit32(letters, letter) by bits
  claim letters_from(letters, letter) == count by { cases left.trailing_zeros() }
  claim are_last(left & (left - 1), letters, count - 1) by bits
}

// The last `count` of the lettered buildings.
spec fn last_letters(letters: u32, count: Int) -> u32 {
  require 0 <= count <= letters_from(letters, 1)
  decreases letters_from(letters, 1) - count
  claim are_last(result, letters, count)

  proof first_letter(letters)

  if count == letters_from(letters, 1) { return letters & ~u32(1) }
  more = last_letters(letters, count + 1)
  proof next_letter(more, letters, count + 1)
  more & (more - 1)
}

// A unit with no letter can only be in the grid, and any other only at its letter's place.
proof fn where_unit_is(grid: Grid, letters: u32, units: [Int], unit: Unit) {
  spec is_house = unit.letter > 0 and unit.door == 0 and (letters >> unit.letter) & 1 == 1
  spec place = units.size - (letters >> unit.letter).count_ones()

  require make_up(grid, letters, units)

  claim grid.size <= units.size and grid.is_valid()
  claim every i in 0..grid.size { units[i] == grid.door(i) and units[i] < 1 << 32 }
  claim if is_house { units.get(place) == unit.code() }
  claim every i in Int(grid.size)..units.size {
    if units[i] == unit.code() { is_house }
  } by {
    left = last_letters(letters, units.size - i)
    next_letter(left, letters, units.size - i)
  }

  unfold make_up(grid, letters, units)
}

// An apartment needs its letter's bit, and on a regular plot it can only be in the grid.
proof fn may_have_door(shape: Shape, units: [Int], unit: Unit) {
  require shape.describes(units), unit.door > 0
  claim if units.has(unit.code()) { (shape.letters >> unit.letter) & 1 == 1 }
  claim if shape.is_regular {
    units.has(unit.code())
      == (unit.letter == 0
        and any index in 0..shape.grid.size { shape.grid.door(index) == unit.door })
  }

  if shape.is_regular { where_unit_is(shape.grid, shape.letters, units, unit) }
}

proof fn unit_gives_letter(letters: u32, units: [Int], at: Int, added: LetterCode) {
  require has_no_other_letters(letters, units), letters < 1 << added
  require 0 <= at < units.size, units[at] / code_of(1, 0) == added
  claim has_no_other_letters(letters | u32(1) << added, units)
}

// A plot has a letter's bit just if it has an address with that letter.
pub proof fn letters_are_real(shapes: Shapes, plot: Int, letter: LetterCode) {
  require 0 <= plot < shapes.plots.size()
  claim has_bit32(shapes.letters_on(plot), letter)
    == any unit in shapes.plots.expanded(plot) { unit / code_of(1, 0) == letter }
}

pub proof fn empty_plot_has_no_letters(shapes: Shapes, plot: Int) {
  require tallies.units_on(plot, shapes.counts()) == 0
  claim shapes.letters_on(plot) == 0

  letters = shapes.letters_on(plot)
  if letters != 0 {
    prove has_no_other_letters(letters, shapes.plots.expanded(plot))
  }
}
