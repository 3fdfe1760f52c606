test "each name is stored once, in order" {
  (streets, ids) = Names.of(["Mühlweg", "High Street"])
  expect streets.text == "High StreetMühlweg" and ids == [1, 0]
  expect Names.of(["Bray", "Ash"]).1 == [1, 0]
}

test "a name that's repeated across the start of a share doesn't rise" {
  repeated = forged_names("abb", [1, 1, 1])
  expect not repeated.rise_within(2, 3) and repeated.rise_within(0, 2)
}
