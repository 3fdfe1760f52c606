import addresses { Address, Register }
import crc
import random
import ./helpers { Terrace, on_street, register_of }
import ./models/list_model
import ./models/short_list_model { expect_agreement }

// It has runs, gaps, exceptions, letters, layouts and several streets.
fn sample() -> List<Address> {
  long = "1 3 5 7 11 13 13A 15 17 19 21 25 27 2/1 2/2 4/1 4/2 6/1 6/2 8/1 8/2 40B/1A 40B/1B 40B/7"
  long.words().map(text => on_street("Ash", "High Street", text))
    + [on_street("Ash", "Mühlweg", "7"), on_street("Bray", "High Street", "90")]
}

// Each of these streets but the last needs a wide record, for a reason of its own: its numbers are
// high, it has over 63 marks, or its town's name is long.
fn wide_sample() -> List<Address> {
  high = "9001 9003 9005 9009 9011 9011A 9013 9015 9002/1 9002/2 9004/1 9004/2 4294967294B/7"
  gappy = List.filled_by(260, at => at).filter(at => at % 4 != 3)
  high.words().map(text => on_street("Ash", "High Street", text))
    + gappy.map(at => on_street("Ash", "Long Lane", "{2 * at}"))
    + [on_street(long_town, "Mews", "3"), on_street("Bray", "Mews", "2")]
}

const long_town = "Llan".repeat(16)

test "a saved register loads with the same addresses" (terraces: List<Terrace>) {
  list = list_model.in_serial_order(helpers.addresses_of(terraces))
  loaded = Register.from_bytes(register_of(list).to_bytes())
  expect loaded.size() == list.size
  for serial, address in list {
    expect loaded.serial_of(address) == serial and loaded.address_at(serial) == address
  }
}

const published: [u8] = embed "sample.register"

// Forms keep their copies, so a change to the packing mustn't change what an old file means.
test "a register that was saved by the first version still loads" {
  register = Register.from_bytes(published)
  list = list_model.in_serial_order(sample())
  expect register.size() == list.size
  for serial, address in list { expect register.address_at(serial) == address }
}

test "order and repeats make no difference to the bytes" (terraces: List<Terrace>, seed: Int) {
  list = helpers.addresses_of(terraces)
  var shuffled = list + list, rng = random.new(seed)
  rng.shuffle(edit shuffled)
  expect register_of(shuffled).to_bytes() == register_of(list).to_bytes()
}

test "a file that's cut short, added to or has any bit flipped is refused" {
  saved = register_of(each(sample(), wide_sample())).to_bytes()
  expect Register.from_bytes(saved) succeeds
  expect Register.from_bytes(saved + [0]) fails :bad_checksum
  for at in 0..saved.size {
    expected: addresses.LoadError = if at < 4 { :not_a_register } else { :bad_checksum }
    expect refusal(saved[..at]) == expected
    for bit in 0..8 {
      var damaged = copy saved
      damaged[at] ^= u8(1) << bit
      expect refusal(damaged) == expected
    }
  }
}

fn refusal_text(saved: [u8]) -> Text? { refusal(saved).map(reason => "{reason}") }

test "each reason for refusing a file has its own words" {
  expect refusal_text(each("", "ADR")) == "this isn't an address register"
  expect refusal_text("ADRS") == "the address register is damaged or incomplete"
  expect refusal_text(concat(["ADRS", [0xc0, 0xfa, 0x90, 0x0f]]))
    == "the address register's checksum is right, but its tables aren't valid"
}

fn refusal(saved: [u8]) -> addresses.LoadError? {
  _ = Register.from_bytes(saved) catch e { return e }
  none
}

// Flips bits in the saved copy of a list, and mends the checksum. That may describe another
// register, which has to keep the rules too. Returns whether it loaded.
fn try_forgery(saved: [u8], list: [Address], flips: [Int]) -> Bool {
  var forged = copy saved[..saved.size - 4]
  for flip in flips {
    forged[4 + flip / 8 % (forged.size - 4)] ^= u8(1) << (flip % 8)
  }

  forged.put_le32(crc.crc32(0, forged))
  register = Register.from_bytes(forged) catch e {
    expect e is :inconsistent
    return false
  }

  saved_again = Register.from_bytes(register.to_bytes())
  for serial in 0..register.size() {
    address = register.address_at(serial) else panic("a serial number has no address")
    expect saved_again.address_at(serial) == address
    expect register.serial_of(address) == serial
    offered = register.closest(address.town, address.street, address.house, 27) else []
    expect offered.first() == address.house
    listed = register.apartments(address.town, address.street, address.house) else []
    if address.apartment is some(apartment) { expect listed.has(apartment) }
    if address.apartment == listed.first() {  // Once for each building.
      short = register.apartments_in_short(address.town, address.street, address.house)
      expect_agreement(short, listed)
    }

    expect register.suggest_towns(address.town).first()?.name == address.town
    streets = register.suggest_streets(address.town, address.street, address.house) else []
    expect streets.first()?.name == address.street
  }

  for address in list {
    if register.serial_of(address) is some(serial) { expect register.address_at(serial) == address }
  }

  true
}

test "a forgery of any one bit is refused, or is a consistent register" {
  list = each(sample(), wide_sample())
  saved = register_of(list).to_bytes()
  bit_count = 8 * (saved.size - 8)
  loaded =
    List.filled_by(bit_count, bit => try_forgery(saved, list, [bit])).count(did_load => did_load)
  expect 0 < loaded < bit_count
}

type Flips = List<u16> where it.size <= 4

test "a forgery of several bits is refused, or is a consistent register" (flips: Flips) {
  for list in [sample(), wide_sample()] {
    _ = try_forgery(register_of(list).to_bytes(), list, flips.map(flip => Int(flip)))
  }
}
