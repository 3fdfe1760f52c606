// The first step in reading a number or making a plain form. Pasted text may have invisible marks,
// and a Japanese keyboard types full-width twins of ASCII. Nobody can see those to correct them.

pub fn undisguised(text: Str) -> Text {
  var seen = ""
  seen.reserve(text.size)
  for char in text.chars {
    if seen_as(char) is some(twin) { seen.push_char(twin) }
  }

  seen
}

// Most text has no disguise, and so needn't be copied.
pub inline fn has_disguise(text: Str) -> Bool {
  if text.bytes.is_ascii() { return false }
  for char in text.chars {
    if seen_as(char) != char { return true }
  }

  false
}

// U+202E isn't dropped, since it shows what follows it backward.
inline fn seen_as(char: Char) -> Char? {
  match char {
    '\u{ad}' | '\u{61c}' | '\u{2060}' | '\u{feff}' => none
    '\u{200b}'..='\u{200f}' | '\u{202a}'..='\u{202d}' | '\u{2066}'..='\u{2069}' => none
    '！'..='～' => Char(u8(Int(char) - Int('！') + Int('!')))
    else => char
  }
}
