// The slow model of a plain form, which follows NOTES.md one step at a time.

import unicode

const apostrophes: List<Text> = ["'", "’", "＇"]

pub const invisible_marks = "\u{ad}\u{61c}\u{200b}\u{200c}\u{200d}\u{200e}\u{200f}"
  + "\u{202a}\u{202b}\u{202c}\u{202d}\u{2060}\u{2066}\u{2067}\u{2068}\u{2069}\u{feff}"

pub fn first_step(text: Str) -> Text {
  var seen = ""
  for char in text.chars {
    if 0xff01 <= Int(char) <= 0xff5e {
      seen.push_char(Char(u8(Int(char) - 0xff01 + 0x21)))
    } else if not invisible_marks.contains("{char}") {
      seen.push_char(char)
    }
  }

  seen
}

pub fn plain_form(text: Str) -> Text {
  var letters = ""
  for char in unicode.nfd(unicode.fold_full(first_step(text))).chars {
    if not (0x300 <= Int(char) <= 0x36f) { letters.push_char(char) }
  }

  for (before, after) in [
    ("ø", "o"),
    ("ł", "l"),
    ("đ", "d"),
    ("ı", "i"),
    ("æ", "ae"),
    ("œ", "oe"),
  ] {
    letters = letters.replace(before, after)
  }

  for apostrophe in apostrophes { letters = letters.replace(apostrophe, "") }
  for separator in [".", ",", "-"] { letters = letters.replace(separator, " ") }
  unicode.words(letters).join(" ")
}

// The plain form that a name would have with each of its apostrophes read as a space.
pub fn spaced_form(name: Str) -> Text {
  var spaced = copy name
  for apostrophe in apostrophes { spaced = spaced.replace(apostrophe, " ") }
  plain_form(spaced)
}
