// A street's full name, and how it's hashed and compared. Most names have 8 to 24 bytes, which
// three 64-bit loads cover with no loop.

import xxh

pub data StreetName { town: Str, street: Str }

pub StreetName is Ordered

const short_size = 24

// No text has these as its bytes, so no name can cancel one and zero a product.
const salts: [u64; 6] = [
  0xff51_afd7_ed55_8ccd,
  0xc4ce_b9fe_1a85_ec53,
  0x9e37_79b9_7ff4_a7c1,
  0xbf58_476d_1cf8_e5b9,
  0x94d0_49bb_13f9_11eb,
  0xd6e8_feb8_6659_fd93,
]

// All that a hash needs of one name.
pub data Digest { words: [u64; 3], size: Size }

pub inline fn StreetName.hash(self) -> u64 { hash_of(digest(@town), digest(@street)) }

pub inline fn hash_of(town: Digest, street: Digest) -> u64 {
  ends = fold(town.words[0] ^ salts[0], street.words[2] ^ salts[1])
  others = fold(town.words[2] ^ salts[2], street.words[0] ^ salts[3])
  middles = fold(town.words[1] ^ salts[4], street.words[1] ^ salts[5])
  fold(ends +% u64(town.size), others +% u64(street.size)) ^ middles
}

inline fn fold(a: u64, b: u64) -> u64 { (a *% b) ^ a.mul_high(b) }

pub inline fn digest(name: [u8]) -> Digest {
  words = if 8 <= name.size <= short_size { words_of(name) } else { [hash_of_other(name), 0, 0] }
  Digest { words, size: name.size }
}

fn hash_of_other(name: [u8]) -> u64 {
  if name.size < 8 { name.load_le64_padded() } else { xxh.xxh64(name) }
}

// The first, middle and last eight bytes, which may overlap.
inline fn words_of(name: [u8]) -> [u64; 3] {
  require 8 <= name.size <= short_size

  last = name.size - 8
  [name.load_le64(0), name.load_le64(last / 2), name.load_le64(last)]
}

pub inline fn is_same(a: [u8], b: [u8]) -> Bool {
  claim result == (a == b)

  if a.size != b.size { return false }
  if not (8 <= a.size <= short_size) { return a == b }
  (ours, theirs) = (words_of(a), words_of(b))
  (ours[0] ^ theirs[0]) | (ours[1] ^ theirs[1]) | (ours[2] ^ theirs[2]) == 0
}
