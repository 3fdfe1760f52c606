import addresses { Number }
import ./helpers { Terrace, high_street, number, register_of }
import ./models/list_model

test "a building lists its own apartments, in order" {
  register = register_of("2 4/201 4/102 4/101 4 4A/1B 4A/1A 8A".words().map(high_street))
  expect register.apartments("Ash", "High Street", number("4")) == ["101", "102", "201"].map(number)
  expect register.apartments("Ash", "High Street", number("4A")) == ["1A", "1B"].map(number)
}

test "a house has no apartments, which differs from there being no house" {
  register = register_of("2 8A".words().map(high_street))
  expect register.apartments("Ash", "High Street", number(each("2", "8A"))) == List<Number>()
  expect register.apartments("Ash", "High Street", number(each("1", "2A", "4", "8", "10"))) is none
  expect register.apartments("Ash", "Low Road", number("2")) is none
}

test "apartments agree with the slow model" (terraces: List<Terrace>) {
  added = helpers.addresses_of(terraces)
  register = register_of(added)
  list = list_model.in_serial_order(added)
  for asked in helpers.every_address().filter(address => address.apartment is none) {
    inside = list.filter(address => {
      address.town == asked.town and address.street == asked.street and address.house == asked.house
    })

    expected = if inside.is_empty() { none } else { some(inside.filter_map(a => a.apartment)) }
    expect register.apartments(asked.town, asked.street, asked.house) == expected
  }
}
