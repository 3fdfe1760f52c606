// A saved register: the four bytes "ADRS", the tables in Stet's binary format, and the CRC-32 of
// all that, lowest byte first.

import bytes
import crc
import ../looking_up/listing
import ../streets { Streets }
import ./tables { Tables }

const magic = "ADRS"
const checksum_size = 4

pub type LoadError = not_a_register | bad_checksum | inconsistent

pub LoadError is Shown {
  fn text(self) -> Text {
    match self {
      :not_a_register => "this isn't an address register"
      :bad_checksum => "the address register is damaged or incomplete"
      :inconsistent => "the address register's checksum is right, but its tables aren't valid"
    }
  }
}

// Whether these tables are what's between the first four bytes and the checksum.
spec fn has_tables(saved: [u8], tables: Tables) -> Bool {
  saved.size >= magic.size + checksum_size
    and bytes.spells(saved[magic.size..saved.size - checksum_size], tables)
}

pub spec fn is_copy_of(saved: [u8], streets: Streets) -> Bool {
  any tables: Tables { has_tables(saved, tables) and tables.describe(streets) }
}

pub fn write(streets: Streets) -> List<u8> {
  claim is_copy_of(result, streets)

  var saved = copy magic.bytes
  tables = Tables.of(streets)
  bytes.encode_to(tables, edit saved)
  saved.put_le32(crc.crc32(0, saved))
  saved
}

pub fn read(saved: [u8]) -> Streets fails LoadError {
  claim every original: Streets {
    if succeeds and is_copy_of(saved, original) { listing.are_same(result, original) }
  }

  if not saved.starts_with(magic) { fail :not_a_register }
  end = saved.size - checksum_size
  if end < magic.size or saved.load_le32(end) != crc.crc32(0, saved[..end]) { fail :bad_checksum }

  // Anyone can recompute a checksum, so the tables are checked too.
  found = bytes.try_decode<Tables>(saved[magic.size..end]) else fail :inconsistent
  spec whole = found

  loaded = found.into_streets() else fail :inconsistent
  prove every original: Streets {
    if whole.describe(original) { listing.are_same(loaded, original) }
  } by {
    tables.tables_settle_listing(whole, loaded, original)
  }

  loaded
}
