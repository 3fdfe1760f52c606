fn reply(house: Str, apartment: Str) -> Text {
  number = Number.parse(house) else panic("not a number")
  address = Address { town, street, house: number, apartment: Number.parse(apartment) }
  answer(Register.from_bytes(publish()), address)
}

test reply {
  "7a", ""   => "7A Mill Lane, Ashby has serial number 16."
  "4", "201" => "Apartment 201, 4 Mill Lane, Ashby has serial number 6."
  "4", ""    => "4 Mill Lane has apartments 101-102, 201-202."
  "9", "1"   => "9 Mill Lane has no apartments."
  "13", ""   => "There's no 13 Mill Lane, Ashby. The closest are 11, 15, 9."
  "7B", ""   => "There's no 7B Mill Lane, Ashby. The closest are 7A, 7, 5."
}

test "a street that isn't there is named as the mistake" {
  address = Address { town, street: "Mill Road", house: Number { digits: 1 } }
  expect answer(Register.from_bytes(publish()), address) == "There's no Mill Road in Ashby."
}
