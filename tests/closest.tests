import ./plain { Terrace, high_street, number, register_of }

fn offered(registered: Str, digits: u32, count: Size) -> Text {
  register = register_of(registered.words().map(high_street))
  houses = register.closest("Ash", "High Street", digits, count) else return "no such street"
  houses.map(house => "{house}").join(" ")
}

test offered {
  "9 11 12 14 15 17", 13, 3      => "11 15 9"
  "9 11 13 15", 13, 2            => "13 11"
  "10 12A 12B/1 12B/2 16", 14, 3 => "12A 12B 16"
  "12 12A 12B", 12, 2            => "12 12A"
  "2 4 1 3", 100, 9              => "4 2"
  "2 4 101 103", 1, 9            => "101 103"
  "2 4", 3, 3                    => ""
  "1 3", 2, 3                    => ""
  "1 3", 1, 0                    => ""
  "1 4294967295", 2147483649, 2  => "4294967295 1"
  "0 1", 4294967294, 2           => "0"
  "", 1, 3                       => "no such street"
}

type Count = Int where 0 <= it <= 8

test "the closest houses agree with a plain list" (terraces: List<Terrace>, count: Count) {
  list = plain.addresses_of(terraces)
  register = register_of(list)
  for (town, street) in plain.places {
    on_street = list.filter(address => address.town == town and address.street == street)
    for digits in 0..=plain.last_house + 4 {
      var houses = on_street.map(address => address.house)
      houses.retain(house => Int(house.digits) % 2 == digits % 2)
      houses.sort_by(house => ((Int(house.digits) - digits).abs(), plain.rank(house)))
      houses.dedup()

      all = if on_street.is_empty() { none } else { some(houses) }
      expect register.closest(town, street, u32(digits), 1000) == all
      expect register.closest(town, street, u32(digits), count)
        == all.map(found => found.first_items(count).list())
    }
  }
}
