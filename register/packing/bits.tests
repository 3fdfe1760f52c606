test "fields are stored lowest bit first" {
  var writer = Writer.new()
  for value in [6, 1, 4] { writer.put(value, 3) }
  expect writer.bytes == [0b00_001_110, 0b1, 0, 0, 0, 0, 0, 0, 0]
}

test "a field of any width, at any bit, reads back and leaves its neighbors alone" {
  for width in 0..=max_width {
    for lead in 0..16 {
      for value in [0, (1 << width) - 1, (1 << width) / 3] {
        var writer = Writer.new()
        writer.put((1 << lead) - 1, lead)
        writer.put(value, width)
        expect field(writer.bytes, lead, width) == value
        writer.put(0b101, 3)
        expect field(writer.bytes, 0, lead) == (1 << lead) - 1
        expect field(writer.bytes, lead, width) == value
        expect field(writer.bytes, lead + width, 3) == 0b101
      }
    }
  }
}

test "appending a writer is the same as writing its fields" (first: List<u8>, second: List<u8>) {
  var joined = Writer.new(), other = Writer.new(), expected = Writer.new()
  for value in first { joined.put(value, 9) }
  for value in second { other.put(value, 13) }
  joined.append(other)

  for value in first { expected.put(value, 9) }
  for value in second { expected.put(value, 13) }
  expect joined == expected
}

test "a packed column has the values that it was given" (values: List<u32>) {
  packed = Packed.of(values.map(value => Int(value)))
  expect List.filled_by(packed.size, index => u32(packed.at(index))) == values
}

test "a search agrees with counting" (values: List<u8>, limit: u8) {
  packed = Packed.of(values.sorted().map(value => Int(value)))
  expect packed.column().count_up_to(limit) == values.count(value => value <= limit)
}

test "running totals say which item has a value" {
  totals = Packed.totals_of([2, 1, 3])
  expect totals.range(2) == (3, 6)
  expect List.filled_by(6, value => totals.find_range(0, 3, value)) == [0, 0, 1, 2, 2, 2]
}

test "shortcuts lead to the item that has a value" (drawn: List<u8>) {
  // Some items are much larger than the rest, so that several shortcuts lead to one.
  sizes = drawn.map(size => if size > 250 { Int(size) } else { Int(size) % 4 + 1 })
  totals = Packed.totals_of(sizes)
  shortcuts = Shortcuts.of(totals)
  owners = List.filled_by(sizes.size, item => List.filled(sizes[item], item)).flatten()
  for value, item in owners {
    (first, last) = shortcuts.range(value)
    expect totals.find_range(first, last + 1, value) == item
  }
}
