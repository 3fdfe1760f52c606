test "a change to any one byte of a name is noticed, and changes its hash" {
  size = each(0..40)
  name = "a".repeat(size)
  expect is_same(name, "a".repeat(size)) and not is_same(name, name + "a")

  var hashes = Set.of([StreetName { town: name, street: name }.hash()])
  for at in 0..size {
    changed = "{name[..at]}b{name[at + 1..]}"
    expect not is_same(name, changed)
    hashes.add(StreetName { town: changed, street: name }.hash())
    hashes.add(StreetName { town: name, street: changed }.hash())
  }

  expect hashes.size == 2 * size + 1
}
