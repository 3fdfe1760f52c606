import ../../tests/models/plain_form_model as model
import ./texts { all_texts }

fn plain_text(text: Str) -> Text { plain_form(text).chars.map(char => "{char}").join("") }

test plain_text {
  "MILL Lane"                     => "mill lane"
  "Mühlstraße"                    => "muhlstrasse"
  "Mu\u{308}hlSTRAẞE"             => "muhlstrasse"
  "ΟΔΌΣ οδός"                     => "οδοσ οδοσ"
  "ﬁeld"                          => "field"
  "Øø Łł Đđ Iıİ Ææ Œœ"            => "oo ll dd iii aeae oeoe"
  "St. John's Street"             => "st johns street"
  "Rue de l’Église"               => "rue de leglise"
  " a.b,c-d\te\u{a0}f\u{3000}g\n" => "a b c d e f g"
  "a - ' \u{301}, b"              => "a b"
  " - "                           => ""
  ""                              => ""
  "a\u{2ff}\u{300}\u{36f}\u{371}" => "a\u{2ff}\u{371}"
  "a–b/c (d) ‘e ²"                => "a–b/c (d) ‘e ²"
}

test "the steps come in order" {
  // Folding makes a letter of this accent, before accents are dropped.
  expect plain_text("α\u{345}") == "αι"

  // NFD leaves ø and æ of these.
  expect plain_text("Ǿ Ǣ") == "o ae"

  // It also sorts the marks that aren't dropped.
  expect plain_text("\u{5d1}\u{5bc}\u{5b0}") == "\u{5d1}\u{5b0}\u{5bc}"
}

test "any text has the plain form that the rules give" (text: Text, picks: List<u8>) {
  odd_chars = "aZß\u{301}\u{345}ÉØŁĐıÆŒǿ'’.,- \t\u{a0}한ầ\u{34f}\u{5bc}\u{5b0}\u{200e}\u{202e}Ａ＇－".char_list()
  mixed = text + picks.map(pick => "{odd_chars[Int(pick) % odd_chars.size]}").join("")
  expect_plain_forms(mixed)
}

test "so does each short text of letters, apostrophes and spaces" {
  for text in all_texts("a' ", 7) { expect_plain_forms(text) }
}

test "so does each character up to U+FFFF, between two letters" {
  for code in u32(0)..=0xffff {
    if Char.of(code) is some(char) { expect_plain_forms("a{char}b") }
  }
}

// A plain form may start from a table, and go on without it. NFD sorts these marks.
test "so does each character between marks" {
  for code in u32(0)..=0x20ff {
    char = Char.of(code) else continue
    for text in ["{char}\u{1d167}", "{char}\u{5bc}\u{5b0}", "\u{5bc}{char}\u{5b0}"] {
      expect_plain_forms(text)
    }
  }
}

fn expect_plain_forms(text: Str) {
  form = plain_form(text)
  expect (text, form.chars) == (text, model.plain_form(text).char_list())
  expect (text, form.spaced() else form.chars) == (text, model.spaced_form(text).char_list())
}
