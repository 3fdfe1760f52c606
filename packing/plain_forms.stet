// The form in which names and typed text are compared, with no case, accents or punctuation.

import unicode

// Returns the text's words, with one space between each two.
pub fn plain_form(text: Str) -> List<Char> {
  var plain = List<Char>(), is_after_word = false
  plain.reserve(text.size)
  for char in unicode.nfd(unicode.fold_full(text)).chars {
    if char is '\u{300}'..='\u{36f}' | '\'' | '’' { continue }
    if char.is_space() or char is '.' | ',' | '-' {
      is_after_word = not plain.is_empty()
      continue
    }

    if is_after_word { plain.push(' ') }
    is_after_word = false

    // NFD doesn't take these apart.
    match char {
      'ø' => plain.push('o')
      'ł' => plain.push('l')
      'đ' => plain.push('d')
      'ı' => plain.push('i')
      'æ' => plain.extend(['a', 'e'])
      'œ' => plain.extend(['o', 'e'])
      else => plain.push(char)
    }
  }

  plain
}
