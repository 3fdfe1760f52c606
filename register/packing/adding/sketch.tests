type House = u32 where it < 8
type SmallUnit = Int where 0 <= it < 3

fn entries_after(added: [(House, SmallUnit)], edit sketch: Sketch) -> List<Entry> {
  var row = Row {}, entries = List<Entry>()
  for (number, unit) in added { sketch.add(number, unit) }
  start = sketch.move_to_log()
  sketch.log.read(start, edit row)
  sketch.log.spread(row, edit entries)
  entries
}

test "each street's row has its own addresses once, whatever order they came in" (
  streets: List<List<(House, SmallUnit)>>,
) {
  var sketch = Sketch.new()
  for added in streets.filter(added => not added.is_empty()) {
    var expected = added.sorted_by(((number, unit)) => (number % 2, number, unit))
    expected.dedup()
    expect entries_after(added, edit sketch)
      == expected.map(((number, unit)) => Entry { number, unit })
    expect sketch.is_empty()
  }
}

test "nothing is kept loose if each side comes in order" {
  var sketch = Sketch.new()
  for number in each([u32(1), 3, 2, 4], [u32(1), 2, 3, 4], [u32(2), 4, 1, 3]) {
    for unit in 0..2 { sketch.add(number, unit) }
  }

  expect sketch.loose.is_empty()
}
