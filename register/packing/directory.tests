import ./names { forged_names }

test "a street's name is read by its ids" {
  (towns, streets) = (Names.of(["Bray", "Ash"]).0, Names.of(["Mühlweg", "High Street"]).0)
  directory = Directory.of(towns, streets, [0, 0, 1], [0, 1, 0])
  expect directory.name_of(1) == StreetName { town: "Ash", street: "Mühlweg" }
  expect directory.name_of(2) == StreetName { town: "Bray", street: "High Street" }
}

test "a street that's repeated across the start of a share isn't sound" {
  directory = Directory.of(Names.of([""]).0, Names.of(["a", "b"]).0, [0, 0, 0], [0, 0, 1])
  expect not directory.is_sound_within(1, 3) and directory.is_sound_within(2, 3)
}

test "a repeated street, a missing name or half a character isn't sound" {
  good = Directory.of(Names.of([""]).0, Names.of(["a", "é"]).0, [0, 0], [0, 1])
  expect good.is_sound()
  expect not Directory { ..good, street_ids: Packed.of([0, each(0, 2)]) }.is_sound()
  halved = forged_names("aé", [2, 1])
  expect not Directory { ..good, streets: halved }.is_sound()
}

test "names that are repeated or out of order aren't sound, though their ids rise" {
  good = Directory.of(Names.of(["a", "b"]).0, Names.of(["a", "b"]).0, [0, 0, 1], [0, 1, 1])
  expect good.is_sound()
  bad = forged_names(each("aa", "ba"), [1, 1])
  expect not Directory { ..good, towns: bad }.is_sound()
  expect not Directory { ..good, streets: bad }.is_sound()
}
