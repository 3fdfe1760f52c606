import addresses { Address, Number, Register }
import ./helpers { number, on_street, packed_or_loaded, register_of }
import ./models/short_list_model { expect_agreement }

fn mill_lane(home: Str) -> Address { on_street("Ashby", "Mill Lane", home) }

fn numbered(house: Str, first: Int, last: Int) -> List<Address> {
  building = mill_lane(house)
  List.filled_by(last - first + 1, at => {
    Address { ..building, apartment: Number { digits: u32(first + at) } }
  })
}

fn sample() -> Register {
  homes = "4/101 4/102 4/201 4/202 6/1201 9 12/1A 12/1B 12/1C 12/101A 12/101B 12A/7B "
    + "14 14/4294967294 14/4294967295"
  six = numbered("6", 1, 3) + numbered("6", 101, 104) + numbered("6", 201, 204)
  eight = numbered("8", 0, 250) + numbered("8", 301, 305)
  packed_or_loaded(homes.words().map(mill_lane) + six + eight)
}

fn of_house(house: Str) -> Text? {
  sample().apartments_in_short("Ashby", "Mill Lane", number(house))
}

test of_house {
  "4"   => "101-102, 201-202"
  "6"   => "1-3, 101-104, 201-204, 1201"
  "8"   => "0-250, 301-305"
  "12"  => "1A-1C, 101A-101B"
  "12A" => "7B"
  "14"  => "4294967294-4294967295"
  "9"   => ""
  "13"  => none
  "9A"  => none
}

test "the full list still has each number" {
  full = sample().apartments("Ashby", "Mill Lane", number("4"))
  expect full == ["101", "102", "201", "202"].map(number)
}

test "names have to be exact" {
  register = sample()
  expect register.apartments_in_short("Ashby", "mill lane", number("4")) is none
  expect register.apartments_in_short("ashby", "Mill Lane", number("4")) is none
}

test "a million apartments that are numbered straight through are one range" {
  register = packed_or_loaded(numbered("10", 1, 1_000_000))
  expect register.apartments_in_short("Ashby", "Mill Lane", number("10")) == "1-1000000"
}

fn shortened(apartments: Str) -> Text? {
  list = apartments.words().map(typed => Address { ..mill_lane("2"), apartment: number(typed) })
  packed_or_loaded(list).apartments_in_short("Ashby", "Mill Lane", number("2"))
}

test shortened {
  // Each floor is one range, and those without letters can run together.
  "202 101 201 102"  => "101-102, 201-202"
  "99 100"           => "99-100"
  "98 99 101 102"    => "98-99, 101-102"
  "7 7A 7B 107 107A" => "7-7B, 107-107A"
  "98 99 100 100A"   => "98-99, 100-100A"
  "99 99A 100 101"   => "99-99A, 100-101"
  "99A 100A"         => "99A, 100A"
  "99Z 100"          => "99Z, 100"

  // One range would list an apartment that isn't there, or leave one out.
  "101 102 104"      => "101-102, 104"
  "1 3 5"            => "1, 3, 5"
  "1A 1B 1D"         => "1A-1B, 1D"
  "7 7B"             => "7, 7B"
  "1 1A 2"           => "1, 1A, 2"
  "1 2 2A 3 4"       => "1-2, 2A, 3-4"
  "1A 1B 2A 2B"      => "1A-1B, 2A-2B"
  "1A 2B"            => "1A, 2B"
  "97 99 100 102"    => "97, 99-100, 102"
  "99 99A 100 100A"  => "99-99A, 100-100A"
  "0 4294967295"     => "0, 4294967295"
}

test "each choice of apartments where two floors meet agrees with the slow model" {
  doors = "98 99 99A 99B 99Z 100 100A 100B 100C 101 101A 102".words().map(number)
  building = mill_lane("2")
  for choice in 0..1 << doors.size {
    var chosen = List<Number>()
    for at, door in doors {
      if (choice >> at) & 1 == 1 { chosen.push(door) }
    }

    register = register_of(chosen.map(apartment => Address { ..building, apartment }) + [building])
    expect_agreement(register.apartments_in_short("Ashby", "Mill Lane", building.house), chosen)
  }
}
