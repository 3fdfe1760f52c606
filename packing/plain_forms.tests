fn plain_text(text: Str) -> Text { plain_form(text).chars.map(char => "{char}").join("") }

test plain_text {
  "MILL Lane"                     => "mill lane"
  "Mühlstraße"                    => "muhlstrasse"
  "Mu\u{308}hlSTRAẞE"             => "muhlstrasse"
  "ΟΔΌΣ οδός"                     => "οδοσ οδοσ"
  "ﬁeld"                          => "field"
  "Øø Łł Đđ Iıİ Ææ Œœ"            => "oo ll dd iii aeae oeoe"
  "St. John's Street"             => "st johns street"
  "Rue de l’Église"               => "rue de leglise"
  " a.b,c-d\te\u{a0}f\u{3000}g\n" => "a b c d e f g"
  "a - ' \u{301}, b"              => "a b"
  " - "                           => ""
  ""                              => ""
  "a\u{2ff}\u{300}\u{36f}\u{371}" => "a\u{2ff}\u{371}"
  "a–b/c (d) ‘e ²"                => "a–b/c (d) ‘e ²"
}

test "the steps come in order" {
  // Folding makes a letter of this accent, before accents are dropped.
  expect plain_text("α\u{345}") == "αι"

  // NFD leaves ø and æ of these.
  expect plain_text("Ǿ Ǣ") == "o ae"

  // It also sorts the marks that aren't dropped.
  expect plain_text("\u{5d1}\u{5bc}\u{5b0}") == "\u{5d1}\u{5b0}\u{5bc}"
}
