// Texts for the tests of plain forms and of groups.

// All the texts of up to `max_size` of these characters.
pub fn all_texts(chars: Str, max_size: Size) -> List<Text> {
  var texts: List<Text> = [""], done = 0
  while texts[done].char_count() < max_size {
    for char in chars.chars { texts.push("{texts[done]}{char}") }
    done += 1
  }

  texts
}
