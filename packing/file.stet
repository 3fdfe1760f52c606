// A saved register: the four bytes "ADRS", the tables in Stet's binary format, and the CRC-32 of
// all that, lowest byte first.

import bytes
import crc
import ./streets { Streets }
import ./tables { Tables }

const magic = "ADRS"
const checksum_size = 4

pub type LoadError = not_a_register | bad_checksum | inconsistent

pub LoadError is Shown {
  fn text(self) -> Text {
    match self {
      :not_a_register => "this isn't an address register"
      :bad_checksum => "the address register is damaged or incomplete"
      :inconsistent => "the address register's checksum is right, but its tables aren't valid"
    }
  }
}

pub fn write(streets: Streets) -> List<u8> {
  var saved = copy magic.bytes
  bytes.encode_to(Tables.of(streets), edit saved)
  saved.put_le32(crc.crc32(0, saved))
  saved
}

pub fn read(saved: [u8]) -> Streets fails LoadError {
  if not saved.starts_with(magic) { fail :not_a_register }
  end = saved.size - checksum_size
  if end < magic.size or saved.load_le32(end) != crc.crc32(0, saved[..end]) { fail :bad_checksum }

  // Anyone can recompute a checksum, so the tables are checked too.
  tables = bytes.try_decode<Tables>(saved[magic.size..end]) else fail :inconsistent
  tables.into_streets() else fail :inconsistent
}
