// Damages and forges a file that's large enough to be loaded on several cores, and that has narrow
// and wide streets all through it.

import addresses { Builder, Register }
import crc
import random
import ../made_up

const address_count = 900_000
const forgery_count = 800

// Loading gives each core at least 4,096 streets.
const min_street_count = 3 * 4096

// A forgery that loads has about one address in this many checked, which is one for each street.
const stride = 61

fn main() {
  saved = publish()
  var rng = random.new(1), loaded = 0
  for round in 0..forgery_count {
    var changed = copy saved
    changed[rng.between(4, saved.size - 5)] ^= u8(1) << rng.below(8)
    if load(changed, :bad_checksum) is not none { panic("a damaged file was loaded") }

    changed.truncate(saved.size - 4)
    changed.put_le32(crc.crc32(0, changed))
    register = load(changed, :inconsistent) else continue
    check(register, first_serial: round % stride)
    loaded += 1
  }

  if not (0 < loaded < forgery_count) { panic("{loaded} forgeries were loaded") }
  Console.print("{loaded} of {forgery_count} forgeries were consistent, and the rest were refused")
}

fn publish() -> List<u8> {
  var builder = Builder.new(), street_count = 0
  made_up.each_street(address_count, 5, street => {
    street_count += 1
    for home in street.homes {
      var address = street.address(home)

      // Numbers as high as these need a wide record.
      if street_count % 3 == 0 { address.house.digits += 100_000 }
      builder.add(address)
    }
  })

  if street_count < min_street_count { panic("there are only {street_count} streets") }
  builder.finish().to_bytes()
}

fn load(saved: [u8], expected: addresses.LoadError) -> Register? {
  Register.from_bytes(saved) catch e {
    if e != expected { panic("it was refused for the wrong reason: {e}") }
    return none
  }
}

fn check(register: Register, first_serial: Size) {
  if register.size() != address_count { panic("it has {register.size()} addresses") }
  for serial in first_serial..address_count by stride {
    address = register.address_at(serial) else panic("{serial} has no address")
    if register.serial_of(address) != serial { panic("{address} didn't come back") }
  }
}
