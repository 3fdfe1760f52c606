test "one run or even floors make a grid, with up to one door missing" {
  doors: List<Door> =
    each([0], [3, 5, 7], [1, 2, 4, 5, 6], [11, 12, 21, 22, 31], [11, 12, 21, 31, 32])
  expect Grid.of(doors) is not none
}

test "two missing doors, uneven floors or a very high door don't" {
  doors: List<Door> = each([1, 2, 3, 5, 7, 8, 9, 10], [11, 12, 21, 22, 32, 33], [1, 1 << 32])
  expect Grid.of(doors) is none
}

test "every grid among eleven doors has exactly the doors that it was made from" {
  all: List<Door> = List.filled_by(12, door => door)
  for mask in 1..1 << 11 {
    doors = all.filter(door => (mask >> door) & 1 == 1)
    grid = Grid.of(doors) else continue
    expect List.filled_by(grid.size, index => grid.door_at(index)) == doors
    for door in all + [1 << 32] { expect grid.index_of(door) == doors.find(door) }
  }
}
