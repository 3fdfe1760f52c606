import ../numbers { Number }
import ./adding/samples { Length, Plot, digits_of, plan_of, row_of, street_of }
import ./bits { Writer }
import ./plots { Catalog, Unit }
import ./runs { Runs }

// The saved form serves as the model.
fn expect_same_as_saved(plan: Plan, shapes: Shapes) {
  var writer = Writer.new(), bytes = List<u8>()
  runs.write(plan, edit writer)
  saved = Runs.read(writer.bytes, 0, plan.total)

  // Whatever follows the words mustn't be taken for a mark.
  write(plan, edit bytes)
  bytes.grow_to(reach, 1)
  words = Words.read(bytes, plan.marks.size, plan.sides, bits.width_of(plan.total))

  var again = Plan {}
  words.read_plan(plan.total, edit again)
  expect again == plan
  for position in 0..plan.sides.size() {
    expect words.spot_at(position, shapes) == saved.spot_at(position, shapes)
  }

  for index in 0..plan.total {
    expect words.spot_of(index, shapes) == saved.spot_of(index, shapes)
  }

  last = 2 * max(plan.sides.even, plan.sides.odd) + 2
  for number in 0..=last by 1 + last / 40 * 2 {
    typed = Number { digits: u32(number) }
    var found = Offers.new(typed, 15), expected = Offers.new(typed, 15)
    words.offer_closest(shapes, edit found)
    saved.offer_closest(shapes, edit expected)
    expect found.houses == expected.houses
  }
}

// Plots 1 to 3 have that many houses, so the offers show which plot was found at each number.
fn lettered_shapes() -> Shapes {
  var catalog = Catalog.new()
  for size in 1..=3 {
    _ = catalog.add(List.filled_by(size, letter => Unit { letter, door: 0 }))
  }

  Shapes.of(catalog.finish().0)
}

test "every street of six positions has the same answers as its saved form" {
  shapes = lettered_shapes()
  for number in 1..4.pow(6) {
    row = number.to_radix(4, 6)
    expect_same_as_saved(plan_of(street_of(row[..4], row[4..]), shapes), shapes)
  }
}

test "a long street has the same answers as its saved form" (
  even: List<(Plot, Length)>,
  odd: List<(Plot, Length)>,
) {
  shapes = lettered_shapes()
  plan = plan_of(street_of(digits_of(even), digits_of(odd) + "1"), shapes)
  if fits(plan) { expect_same_as_saved(plan, shapes) }
}

test "a street fits with up to 63 marks" {
  count = each(16, 17, 63, 64)
  shapes = lettered_shapes()
  plan = plan_of(street_of("", "1112".repeat(count - 1) + "1"), shapes)
  expect plan.marks.size == count and fits(plan) == (count <= 63)
  if fits(plan) { expect_same_as_saved(plan, shapes) }
}

test "a street fits if its three fields take 31 bits" {
  last = each(1 << 25, 1 << 26)
  row = row_of([(0, 2), (u32(2 * last), 2)])
  expect fits(plan_of(row, lettered_shapes())) == (last == 1 << 25)
}

// The planner never does this, but a file may.
test "the last of the marks at one position gives its plot" {
  marks: List<Mark> = [
    Mark { kind: :run, position: 1, plot: 2, before: 0 },
    Mark { kind: :gap, position: 1, plot: vacant, before: 0 },
    Mark { kind: :run, position: 3, plot: 1, before: 2 },
    Mark { kind: :gap, position: 3, plot: vacant, before: 2 },
    Mark { kind: :exception, position: 3, plot: 3, before: 2 },
  ]

  expect_same_as_saved(
    Plan { sides: Sides { even: 6, odd: 0 }, total: 7, marks },
    lettered_shapes(),
  )
}
