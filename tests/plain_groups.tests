// The plain version of the groups, which follows NOTES.md step by step and tries every possibility.

import unicode

const apostrophes: List<Text> = ["'", "’", "＇"]

pub const invisible_marks = "\u{ad}\u{61c}\u{200b}\u{200c}\u{200d}\u{200e}\u{200f}"
  + "\u{202a}\u{202b}\u{202c}\u{202d}\u{2060}\u{2066}\u{2067}\u{2068}\u{2069}\u{feff}"

pub fn first_step(text: Str) -> Text {
  var seen = ""
  for char in text.chars {
    if 0xff01 <= Int(char) <= 0xff5e {
      seen.push_char(Char(u8(Int(char) - 0xff01 + 0x21)))
    } else if not invisible_marks.contains("{char}") {
      seen.push_char(char)
    }
  }

  seen
}

pub fn plain_form(text: Str) -> Text {
  var letters = ""
  for char in unicode.nfd(unicode.fold_full(first_step(text))).chars {
    if not (0x300 <= Int(char) <= 0x36f) { letters.push_char(char) }
  }

  for (before, after) in [
    ("ø", "o"),
    ("ł", "l"),
    ("đ", "d"),
    ("ı", "i"),
    ("æ", "ae"),
    ("œ", "oe"),
  ] {
    letters = letters.replace(before, after)
  }

  for apostrophe in apostrophes { letters = letters.replace(apostrophe, "") }
  for separator in [".", ",", "-"] { letters = letters.replace(separator, " ") }
  unicode.words(letters).join(" ")
}

// The plain form that a name would have with each of its apostrophes read as a space.
pub fn spaced_form(name: Str) -> Text {
  var spaced = copy name
  for apostrophe in apostrophes { spaced = spaced.replace(apostrophe, " ") }
  plain_form(spaced)
}

pub fn group_of(name: Str, typed: Str) -> Int? {
  (plain, typed_plain) = (plain_form(name), plain_form(typed))
  (chars, typed_chars) = (plain.char_list(), typed_plain.char_list())
  starts = List.filled_by(chars.size + 1, size => chars[..size].list())
  fits = [
    name == typed,
    plain == typed_plain,
    starts.has(typed_chars),
    typed_chars.size >= 4 and is_slip(chars, typed_chars),
    [plain, spaced_form(name)].any(
      form => shorten_words(unicode.words(typed_plain), unicode.words(form))
    ),
    typed_chars.size >= 4 and starts.any(start => is_slip(start, typed_chars)),
  ]
  fits.find(true).map(at => at + 1)
}

fn is_slip(meant: [Char], typed: [Char]) -> Bool {
  if (meant.size - typed.size).abs() > 1 { return false }
  for at in 0..typed.size {
    if dropped(typed, at) == meant { return true }
  }

  for at in 0..meant.size {
    if dropped(meant, at) == typed { return true }
    if at < typed.size and dropped(meant, at) == dropped(typed, at) and meant != typed {
      return true
    }
  }

  for at in 1..meant.size {
    var swapped = copy meant
    swapped.swap(at - 1, at)
    if swapped == typed and meant != typed { return true }
  }

  false
}

fn dropped(chars: [Char], at: Int) -> List<Char> { chars[..at] + chars[at + 1..] }

fn shorten_words(typed: [Str], words: [Str]) -> Bool {
  if typed.is_empty() { return true }
  short = typed[0].char_list()
  for at, word in words {
    chars = word.char_list()
    if short[0] == chars[0]
        and is_left_of(short[1..], chars[1..])
        and shorten_words(typed[1..], words[at + 1..]) {
      return true
    }
  }

  false
}

// Whether dropping some of the characters can leave these.
fn is_left_of(kept: [Char], chars: [Char]) -> Bool {
  if kept.is_empty() { return true }
  for at, char in chars {
    if char == kept[0] and is_left_of(kept[1..], chars[at + 1..]) { return true }
  }

  false
}
