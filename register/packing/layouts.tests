fn doors(apartments: Str) -> List<Door> {
  apartments.words().map(word => door_of(Number.parse(word) else panic("not a number")))
}

test "a floor takes one run, whether its doors have numbers or letters" {
  layouts = Layouts.of([doors("101 102 103 201 202 203"), doors("1A 1B 1C 1D"), [0]])
  expect List.filled_by(4, layout => layouts.run_totals.at(layout)) == [0, 2, 3, 4]
  expect List.filled_by(3, layout => layouts.door_count(layout)) == [6, 4, 1]
}

test "a door in the middle of a run is found only if it's there" {
  layouts = Layouts.of([doors("2 4 6 8")])
  expect layouts.index_of(0, doors("6")[0]) == 2
  for door in doors("0 1 2A 3 5 9 10") + [0] { expect layouts.index_of(0, door) is none }
}

type SmallDoor = Int where 0 <= it < 24

test "layouts agree with lists of doors" (drawn: List<List<SmallDoor>>) {
  lists: List<List<Door>> = drawn
    .filter(list => not list.is_empty())
    .map(list => range_of_doors().filter(door => list.any(chosen => chosen == door)))

  layouts = Layouts.of(lists)
  expect layouts.is_sound()
  for layout, list in lists {
    expect List.filled_by(layouts.door_count(layout), i => layouts.door_at(layout, i)) == list
    expect layouts.doors(layout) == list
    for door in range_of_doors() { expect layouts.index_of(layout, door) == list.find(door) }
  }
}

fn range_of_doors() -> List<Door> { List.filled_by(25, door => door) }

test "runs that overlap, stand still or pass the last door aren't sound" {
  good = Layouts.of([[1, 2, 3, 7, 9]])
  expect good.is_sound()
  expect not Layouts { ..good, firsts: Packed.of([1, 3]) }.is_sound()
  expect not Layouts { ..good, steps: Packed.of([1, each(0, numbers.number_codes)]) }.is_sound()
}
