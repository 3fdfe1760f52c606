test "a new key gets the next id, and a repeat keeps its own" {
  var seen = Set<Int>()
  expect [7, 3, 7, 9, 3].map(key => id_in(edit seen, key)) == [0, 1, 0, 2, 1]
}
