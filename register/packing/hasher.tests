test "a street has its name's hash, on either side of the size that isn't read again" {
  given = [0, 8, max_reread_size, max_reread_size + 1, 1000].map(size => "a".repeat(size))
  (town, street) = (each(0..given.size), each(0..given.size))
  directory = Directory.of(Names.of(given).0, Names.of(given).0, [town], [street])
  expect Hasher.of(directory).hash_of(0) == directory.name_of(0).hash()
}
