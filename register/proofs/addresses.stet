part of addresses

proof fn street_is_listed(register: Register, name: StreetName) {
  claim register.lists_street(name.town, name.street)
    == (register.streets.directory.id_of(name) is not none)

  listing.street_has_house(register.streets, name)
  prove every house: Number {
    register.lists_house(name.town, name.street, house)
      == listing.has_house(register.streets, name, house)
  }
}

proof fn town_is_listed(register: Register, town: Str) {
  spec all = register.streets.directory

  require town.size <= Size.max_items()

  claim register.lists_town(town) == suggestion_rules.has_town(register.streets, town)

  prove every id in 0..all.size() {
    if all.town(id) == town { register.lists_town(town) }
  } by {
    // The street has a name, and is listed under it.
    directory.has_a_name(all, id)
    street_is_listed(register, all.name_of(id))
  }

  // A street that has a house is in the directory, and so is its town.
  prove every street: Str {
    if register.lists_street(town, street) { suggestion_rules.has_town(register.streets, town) }
  } by {
    // This gives the street's id, which has the town.
    street_is_listed(register, StreetName { town, street })
  }
}
