// The slow model of a register: a list of addresses, searched from the start.

import addresses { Address, Number }

// Each address once, in the order that's promised for serial numbers.
pub fn in_serial_order(list: [Address]) -> List<Address> {
  var sorted = list.sorted_by(address => {
    apartment = address.apartment.map(rank) else (-1, -1)
    (address.town, address.street, address.house.digits % 2, rank(address.house), apartment)
  })

  sorted.dedup()
  sorted
}

pub fn rank(number: Number) -> (Int, Int) {
  (Int(number.digits), number.letter.map(letter => Int(letter)) else 0)
}

// Every house on the typed number's side of a street, in the order that they're offered.
pub fn offers(street: [Address], typed: Number) -> List<Number>? {
  if street.is_empty() { return none }

  var houses = street.map(address => address.house)
  houses.retain(house => house.digits % 2 == typed.digits % 2)
  houses.sort_by(house => {
    digits_apart = (Int(house.digits) - Int(typed.digits)).abs()
    letters_apart = (place_in_alphabet(house) - place_in_alphabet(typed)).abs()
    (digits_apart, letters_apart, house.digits, place_in_alphabet(house))
  })

  houses.dedup()
  houses
}

fn place_in_alphabet(number: Number) -> Int {
  number.letter.map(letter => Int(letter) - Int('A') + 1) else 0
}
