import ./adding/samples { row_of }

fn in_position_order(numbers: [u32]) -> List<u32> { numbers.sorted_by(n => (n % 2, n)) }

fn covering(numbers: [u32]) -> Sides {
  row_of(in_position_order(Set.of(numbers).keys()).map(number => (number, Size(1)))).sides
}

test "the even side comes first, and neither side spills into the other" {
  sides = covering([1, 4, 2, 3])
  expect List.filled_by(sides.size(), position => sides.number_at(position)) == [0, 2, 4, 1, 3]
  expect sides.position_of(3) == 4
  expect sides.position_of(each(5, 6)) is none
}

test "every number has a position, in the order that they're sorted in" (numbers: List<u32>) {
  sides = covering(numbers)
  positions = in_position_order(numbers).filter_map(number => sides.position_of(number))
  expect positions.size == numbers.size and positions.is_sorted()
}
