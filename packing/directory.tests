// The names have to be in order, with no repeats.
pub fn directory_of(names: [StreetName]) -> Directory {
  (towns, town_ids) = names_of(names.map(name => name.town))
  (streets, street_ids) = names_of(names.map(name => name.street))
  Directory.of(towns, streets, town_ids, street_ids)
}

fn names_of(given: [Str]) -> (Names, List<Int>) {
  distinct: List<Text> = Set.of(given).keys().map(name => "{name}")
  (names, ids) = Names.of(distinct)
  positions = Set.of(distinct)
  (names, given.map(name => ids[positions.position(name) else panic("a name was lost")]))
}

test "a street is found only in its own town, by its exact name" {
  names = [
    StreetName { town: "Ash", street: "High Street" },
    StreetName { town: "Ash", street: "Mühlweg" },
    StreetName { town: "Bray", street: "High Street" },
  ]

  directory = directory_of(names)
  index = Index.of(directory)
  expect directory.streets.text == "High StreetMühlweg"
  for id, name in names {
    expect index.find(directory, name) == id and directory.name_of(id) == name
  }

  for (town, street) in [("Bray", "Mühlweg"), ("Ash", "high street"), ("AshHigh", " Street")] {
    expect index.find(directory, StreetName { town, street }) is none
  }
}

test "an empty directory finds nothing" {
  directory = directory_of([])
  expect Index.of(directory).find(directory, StreetName { town: "", street: "" }) is none
}

// With this many, some searches wrap around the table and some meet another street with their tag.
test "streets whose hashes collide are told apart" {
  count = each(1, 2, 3, 5, 8, 13, 1000)
  streets = List.filled_by(2 * count, n => "Street {n.zero_pad(4)}")
  names = streets.map(street => StreetName { town: "Ash", street })
  directory = directory_of(names[..count])
  index = Index.of(directory)
  for id, name in names {
    expect index.find(directory, name) == names[..count].get(id).map(_ => id)
  }
}

test "a repeated street, a missing name or half a character isn't sound" {
  good = directory_of(["a", "é"].map(street => StreetName { town: "", street }))
  expect good.is_sound()
  expect not Directory { ..good, street_ids: Packed.of([0, each(0, 2)]) }.is_sound()
  halved = Names { text: "aé", byte_totals: Packed.totals_of([2, 1]) }
  expect not Directory { ..good, streets: halved }.is_sound()
}
