// The slow model of the groups, which follows README.md and tries every possibility.

import unicode
import ./plain_form_model { plain_form, spaced_form }

pub fn group_of(name: Str, typed: Str) -> Int? {
  (plain, typed_plain) = (plain_form(name), plain_form(typed))
  (chars, typed_chars) = (plain.char_list(), typed_plain.char_list())
  starts = List.filled_by(chars.size + 1, size => chars[..size].list())
  fits = [
    name == typed,
    plain == typed_plain,
    starts.has(typed_chars),
    typed_chars.size >= 4 and is_slip(chars, typed_chars),
    [plain, spaced_form(name)].any(
      form => shorten_words(unicode.words(typed_plain), unicode.words(form))
    ),
    typed_chars.size >= 4 and starts.any(start => is_slip(start, typed_chars)),
  ]
  fits.find(true).map(at => at + 1)
}

fn is_slip(meant: [Char], typed: [Char]) -> Bool {
  if (meant.size - typed.size).abs() > 1 { return false }
  for at in 0..typed.size {
    if dropped(typed, at) == meant { return true }
  }

  for at in 0..meant.size {
    if dropped(meant, at) == typed { return true }
    if at < typed.size and dropped(meant, at) == dropped(typed, at) and meant != typed {
      return true
    }
  }

  for at in 1..meant.size {
    var swapped = copy meant
    swapped.swap(at - 1, at)
    if swapped == typed and meant != typed { return true }
  }

  false
}

fn dropped(chars: [Char], at: Int) -> List<Char> { chars[..at] + chars[at + 1..] }

fn shorten_words(typed: [Str], words: [Str]) -> Bool {
  if typed.is_empty() { return true }
  short = typed[0].char_list()
  for at, word in words {
    chars = word.char_list()
    if short[0] == chars[0]
        and is_left_of(short[1..], chars[1..])
        and shorten_words(typed[1..], words[at + 1..]) {
      return true
    }
  }

  false
}

// Whether dropping some of the characters can leave these.
fn is_left_of(kept: [Char], chars: [Char]) -> Bool {
  if kept.is_empty() { return true }
  for at, char in chars {
    if char == kept[0] and is_left_of(kept[1..], chars[at + 1..]) { return true }
  }

  false
}
