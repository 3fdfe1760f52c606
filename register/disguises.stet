// The first step in reading a number or making a plain form. Pasted text may have invisible marks,
// and a Japanese keyboard types full-width twins of ASCII. Nobody can see those to correct them.

// The code points of a text without its invisible marks, and with ASCII for its full-width twins.
pub spec fn looks(text: [u8]) -> [Int] {
  utf8_chars(text)
    .filter(code => not is_invisible(code))
    .map(code => if 0xff01 <= code <= 0xff5e { code - 0xff01 + 0x21 } else { code })
}

spec fn is_invisible(code: Int) -> Bool {
  code is 0xad | 0x61c | 0x200b..=0x200f | 0x202a..=0x202d | 0x2060 | 0x2066..=0x2069 | 0xfeff
}

pub fn undisguised(text: Str) -> Text {
  claim utf8_chars(result) == looks(text)

  var seen = ""
  seen.reserve(text.size)
  for char in text.chars {
    invariant utf8_chars(seen) + looks(_rest) == looks(text)

    if seen_as(char) is some(twin) {
      proof utf8_push(seen, Int(twin))
      seen.push_char(twin)
    }
  }

  seen
}

// In UTF-8, each mark and twin starts with one of these.
const first_bytes: [u8; 4] = [0xc2, 0xd8, 0xe2, 0xef]

// Most text has no disguise, and so needn't be copied.
pub inline fn has_disguise(text: Str) -> Bool {
  claim result or utf8_chars(text) == looks(text)

  if text.bytes.is_ascii() or not first_bytes.any(byte => text.bytes.has(byte)) {
    proof other_bytes_are_no_disguise(text)
    return false
  }

  for char in text.chars {
    invariant if utf8_chars(_rest) == looks(_rest) { utf8_chars(text) == looks(text) }

    if seen_as(char) != char { return true }
  }

  false
}

// U+202E isn't dropped, since it shows what follows it backward.
inline fn seen_as(char: Char) -> Char? {
  match char {
    '\u{ad}' | '\u{61c}' | '\u{2060}' | '\u{feff}' => none
    '\u{200b}'..='\u{200f}' | '\u{202a}'..='\u{202d}' | '\u{2066}'..='\u{2069}' => none
    '！'..='～' => Char(u8(Int(char) - Int('！') + Int('!')))
    else => char
  }
}

proof fn other_bytes_are_no_disguise(text: [u8]) {
  require every byte in text { not first_bytes.has(byte) }
  decreases text.size
  claim looks(text) == utf8_chars(text)

  if text.size > 0 { other_bytes_are_no_disguise(text[1..]) }
}
