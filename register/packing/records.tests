import ./adding/samples { plan_of, row_of }
import ./names { Names }
import ./plots { Catalog, Unit }

// A street with one plot on each side, where each of these is 1 unless it's the chosen field.
type Trial { field: Field, value: Size }

fn Trial.get(self, field: Field) -> Size {
  if field == @field { @value } else { 1 }
}

fn Trial.names(self, start: Field, size: Field) -> Names {
  Names.of(["a".repeat(@get(start)), "b".repeat(@get(size))]).0
}

// The number of marks is tried in words.tests.
test "a street reads back from either side of each narrow field's limit" {
  field: Field = each(
    :total_width, :even, :odd, :street_start, :street_size, :town_size, :town_start, :first_serial,
  )
  is_past = each(false, true)
  trial = Trial { field, value: (1 << field.width) - 1 + Int(is_past) }

  var catalog = Catalog.new()
  doors = 1 << (trial.get(:total_width) - 1)
  block = catalog.add(List.filled_by(doors, door => Unit { letter: 0, door }))
  shapes = Shapes.of(catalog.finish().0)
  last_odd = u32(2 * trial.get(:odd) - 1)
  row = row_of([(u32(2 * trial.get(:even) - 2), block), (last_odd, plots.lone_house)])
  plan = plan_of(row, shapes)

  towns = trial.names(:town_start, :town_size)
  directory = Directory.of(towns, trial.names(:street_start, :street_size), [1], [1])
  var batch = Batch.new(), again = Plan {}
  batch.push(plan, trial.get(:first_serial), 0, Hasher.of(directory))
  bytes = batch.bytes + List.filled(padding, u8(0))
  record = Record.at(bytes, 0)
  expect record.is_wide() == is_past and record.size() == batch.bytes.size

  (town, street) = ("b".repeat(trial.get(:town_size)), "b".repeat(trial.get(:street_size)))
  name = StreetName { town, street }
  expect record.name(directory) == name and record.is_named(name, directory)
  expect record.has_tag_of(name.hash()) and record.first_serial() == trial.get(:first_serial)
  expect record.spot_at(last_odd, shapes)?.before == doors
  expect record.spot_of(doors, shapes).0 == last_odd
  record.read_plan(plan.total, shapes, edit again)
  expect again == plan
}
