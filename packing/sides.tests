test "the even side comes first, and neither side spills into the other" {
  sides = Sides.covering([1, 4, 2, 3])
  expect List.filled_by(sides.size(), position => sides.number_at(position)) == [0, 2, 4, 1, 3]
  expect sides.position_of(3) == 4
  expect sides.position_of(each(5, 6)) is none
}

test "every number has a position, in the order that they're sorted in" (numbers: List<u32>) {
  sides = Sides.covering(numbers)
  positions = numbers.sorted_by(order_of).filter_map(number => sides.position_of(number))
  expect positions.size == numbers.size and positions.is_sorted()
}
