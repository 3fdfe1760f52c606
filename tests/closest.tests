import addresses { Address, Letter, Number, Register }
import ./helpers { Terrace, high_street, number, register_of }
import ./models/list_model

fn offered(registered: Str, typed: Str, count: Size) -> Text {
  register = register_of(registered.words().map(high_street))
  houses = register.closest("Ash", "High Street", number(typed), count)
  loaded = Register.from_bytes(register.to_bytes())
  expect loaded.closest("Ash", "High Street", number(typed), count) == houses
  houses.map(found => found.map(house => "{house}").join(" ")) else "no such street"
}

test offered {
  "9 11 12 14 15 17", "13", 3      => "11 15 9"
  "9 11 13 15", "13", 2            => "13 11"
  "10 12A 12B/1 12B/2 16", "14", 3 => "16 12A 12B"
  "12 12A 12B", "12", 2            => "12 12A"
  "2 4 1 3", "100", 9              => "4 2"
  "2 4 101 103", "1", 9            => "101 103"
  "2 4", "3", 3                    => ""
  "1 3", "2", 3                    => ""
  "1 3", "1", 0                    => ""
  "1 4294967295", "2147483649", 2  => "4294967295 1"
  "0 1", "4294967294", 2           => "0"
  "", "1", 3                       => "no such street"
}

test "of the houses that are equally far, those with the nearest letter come first" {
  street = "10 12 12A 12B 12C 12D 16 18"
  expect offered(street, "12E", 3) == "12D 12C 12B"
  expect offered(street, "12E", 7) == "12D 12C 12B 12A 12 10 16"
  expect offered(street, "12E", 0) == ""
  expect offered(street, "12B", 4) == "12B 12A 12C 12"
  expect offered(street, "14", 3) == "12 16 12A"
  expect offered(street, "14", 20) == "12 16 12A 12B 12C 12D 10 18"
  expect offered(street, "14C", 6) == "12C 12B 12D 12A 12 16"
  expect offered(street, "13A", 3) == ""
}

test "in a tie the lower digits come first, and then the earlier letter" {
  expect offered("12A 12C 16A 16C", "14B", 4) == "12A 12C 16A 16C"
}

test "the alphabet doesn't wrap round" {
  expect offered("12 12M 12Z", "12A", 3) == "12 12M 12Z"
  expect offered("12 12A 12M", "12Z", 3) == "12M 12A 12"
  expect offered("1 4294967293Z 4294967295 4294967295Y", "4294967295Z", 4)
    == "4294967295Y 4294967295 4294967293Z 1"
}

test "a building that has only apartments is refused, but is one of the three offers" {
  register = register_of(["2", "4/101", "4/102", "6"].map(high_street))
  expect not register.has(high_street("4"))
  expect register.apartments("Ash", "High Street", number("4")) == ["101", "102"].map(number)
  expect register.closest("Ash", "High Street", number("4")) == ["4", "2", "6"].map(number)
}

type Count = Int where 0 <= it <= 8

fn expect_model_offers(register: Register, list: [Address], asked: Address, count: Size) {
  street = list.filter(address => address.town == asked.town and address.street == asked.street)
  all = list_model.offers(street, asked.house)
  expect register.closest(asked.town, asked.street, asked.house, 1000) == all
  expect register.closest(asked.town, asked.street, asked.house, count)
    == all.map(found => found.first_items(count).list())
}

test "the closest houses agree with the slow model" (terraces: List<Terrace>, count: Count) {
  list = helpers.addresses_of(terraces)
  register = register_of(list)
  for (town, street) in helpers.places {
    for digits in 0..=helpers.last_house + 4 {
      for letter in ["", "A", "B", "D"] {
        expect_model_offers(
          register,
          list,
          helpers.on_street(town, street, "{digits}{letter}"),
          count,
        )
      }
    }
  }
}

// The street that starts at 100,000 is too large for 32-bit words.
test "any letters on both sides of a number agree with the slow model" (
  houses: List<(Count, Letter?)>,
  typed: Letter?,
  count: Count,
) {
  first = each(0, 100_000)
  list = houses.map(((step, letter)) => house_at(first + 2 * step, letter))
  register = register_of(list)
  for step in 0..10 {
    expect_model_offers(register, list, house_at(first + 2 * step, typed), count)
  }
}

fn house_at(digits: Int, letter: Letter?) -> Address {
  Address { town: "Ash", street: "High Street", house: Number { digits: u32(digits), letter } }
}
