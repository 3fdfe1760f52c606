// Lays a street's two sides end to end, so that one row of positions covers both: the even numbers
// 0, 2, 4… and then the odd numbers 1, 3, 5…

pub const max_side_size = 1 << 31

pub type SideSize = Int where 0 <= it <= max_side_size

// How many positions each side has, up to and including its last real number.
pub data Sides { even: SideSize, odd: SideSize }

pub fn Sides.size(self) -> Size { @even + @odd }

// The positions on the same side as a number.
pub fn Sides.range(self, number: u32) -> (Size, Size) {
  if number % 2 == 0 { (0, @even) } else { (@even, @size()) }
}

// Returns none for a number that's past the end of its side.
pub fn Sides.position_of(self, number: u32) -> Size? {
  // No number is taken for another, and every position can be reached.
  claim if result is some(position) { position < @size() and @number_at(position) == number }
  claim every position in 0..@size() {
    if @number_at(position) == number { result == position }
  }

  (start, end) = @range(number)
  position = start + Int(number / 2)
  if position < end { position } else { none }
}

pub fn Sides.number_at(self, position: Size) -> u32 {
  require position < @size()

  u32(if position < @even { 2 * position } else { 2 * (position - @even) + 1 })
}

// The sides once one of them ends with this number.
pub spec fn Sides.reaching(self, number: u32) -> Sides {
  size = Int(number / 2) + 1
  if number % 2 == 0 { Sides { even: size, odd: @odd } } else { Sides { even: @even, odd: size } }
}
