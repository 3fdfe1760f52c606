import addresses { Number, Register, Suggestion }
import ./helpers { on_street, packed_or_loaded, register_of }

// Each of these streets has the houses from 1 to its number.
const sample_streets: List<(Text, Text, Int)> = [
  ("Ashby", "Hill Lane", 30),
  ("Ashby", "Old Mill Lane", 20),
  ("Ashby", "Mill Lane", 10),
  ("Ashby", "Mill Road", 6),
  ("Ashby", "St. John's Street", 5),
  ("Ashby", "Millbrook Way", 3),
  ("Ashby", "Mühlstraße", 2),
  ("Ashby", "MILL LANE", 1),
  ("Ashbourne", "High Street", 100),
  ("Łódź", "Długa", 3),
  ("Saint-Étienne", "Rue de l'Église", 3),
]

fn sample() -> Register {
  var list = ["12/1", "12/2"].map(home => on_street("Ashby", "Mill Road", home))
  list.push(on_street("Ashby", "Millbrook Way", "12A"))
  for (town, street, last) in sample_streets {
    for house in 1..=last { list.push(on_street(town, street, "{house}")) }
  }

  packed_or_loaded(list)
}

fn shown(found: [Suggestion]) -> Text {
  found.map(one => "{one.name} ({one.group.number})").join(", ")
}

fn towns(typed: Str) -> Text { shown(sample().suggest_towns(typed)) }

test towns {
  "ash"        => "Ashbourne (3), Ashby (3)"
  "Ashby"      => "Ashby (1), Ashbourne (6)"
  "ashbi"      => "Ashby (4), Ashbourne (6)"
  "lodz"       => "Łódź (2)"
  "st etienne" => "Saint-Étienne (5)"
  "hby"        => ""
  ""           => "Ashbourne (3), Ashby (3), Saint-Étienne (3), Łódź (3)"
  " - "        => "Ashbourne (3), Ashby (3), Saint-Étienne (3), Łódź (3)"
}

test "five towns are suggested, unless another count is asked for" {
  register = register_of("g f e d c b a".words().map(town => on_street(town, "Mews", "1")))
  expect shown(register.suggest_towns("")) == "a (3), b (3), c (3), d (3), e (3)"
  expect register.suggest_towns("", 0).is_empty() and register.suggest_towns("", 20).size == 7
}

test "an empty text is exactly an empty name, and the names' bytes settle a tie" {
  register = packed_or_loaded([
    on_street("Åby", "Mews", "1"),
    on_street("ashby", "Mews", "1"),
    on_street("Zell", "2nd Street", "1"),
    on_street("Zell", "10th Street", "1"),
    on_street("", "", "1"),
  ])
  expect shown(register.suggest_towns("")) == " (1), Zell (3), ashby (3), Åby (3)"
}

test "a town's addresses are those of all its streets, apartments included" {
  register = register_of([
    on_street("Aa", "Mews", "1"),
    on_street("Aa", "Mews", "2"),
    on_street("Ab", "Mews", "1/1"),
    on_street("Ab", "Mews", "1/2"),
    on_street("Ab", "Row", "1"),
  ])
  expect shown(register.suggest_towns("a")) == "Ab (3), Aa (3)"
}

test "in group 5 alone, the plain form with fewer characters comes first" {
  register = register_of([
    on_street("Baker", "Mews", "1"),
    on_street("Baker", "Mews", "2"),
    on_street("Bжжr...", "Mews", "1"),
  ])
  expect shown(register.suggest_towns("br")) == "Bжжr... (5), Baker (5)"
  expect shown(register.suggest_towns("b")) == "Baker (3), Bжжr... (3)"
}

fn streets(town: Str, typed: Str, house: Str = "", count: Size = 5) -> Text {
  sample().suggest_streets(town, typed, Number.parse(house), count).map(found => shown(found))
    else "no such town"
}

fn in_ashby(typed: Str) -> Text { streets("Ashby", typed) }

test in_ashby {
  "MILL LANE"   => "MILL LANE (1), Mill Lane (2), Hill Lane (4), Old Mill Lane (5)"
  "mill lane"   => "Mill Lane (2), MILL LANE (2), Hill Lane (4), Old Mill Lane (5)"
  "Mill Ln"     => "Mill Lane (5), MILL LANE (5), Old Mill Lane (5)"
  "mill rd"     => "Mill Road (5)"
  "st johns st" => "St. John's Street (3)"
  "Mlil Lane"   => "Mill Lane (4), MILL LANE (4)"
  "mlil r"      => "Mill Road (6)"
  "hil"         => "Hill Lane (3)"
  "ill"         => ""
  "Mlil Rd"     => ""
  "lane mill"   => ""
}

test "a name that's only like a street's is still refused" {
  expect not sample().has(on_street("Ashby", "mill lane", "1"))
}

const mills = "Mill Lane (3), Mill Road (3), Millbrook Way (3), MILL LANE (3), Old Mill Lane (5)"

test "five streets are suggested, unless another count is asked for" {
  expect sample().suggest_streets("Ashby", "mill").map(found => shown(found)) == mills
  expect streets("Ashby", "mill", count: 20) == "{mills}, Hill Lane (6)"
  expect streets("Ashby", "mill", count: 0) == ""
}

test "within a group, the streets that have the house come first" {
  expect streets("Ashby", "mill", "12", 3) == "Mill Road (3), Mill Lane (3), Millbrook Way (3)"
  expect streets("Ashby", "mill", "12A", 3) == "Millbrook Way (3), Mill Lane (3), Mill Road (3)"
  expect streets("Ashby", "mill", "99") == mills
  expect streets("Ashby", "Mill Ln", "12") == "Old Mill Lane (5), Mill Lane (5), MILL LANE (5)"
}

test "accents and apostrophes don't matter" {
  expect streets("Ashby", "Mu\u{308}hlstrasse") == "Mühlstraße (2)"
  expect streets("Łódź", "DLUGA") == "Długa (2)"
  expect streets("Saint-Étienne", "rue de l’eglise") == "Rue de l'Église (2)"
}

test "an empty text lists every street" {
  expect streets("Ashby", "", count: 20)
    == "Hill Lane (3), Old Mill Lane (3), Mill Lane (3), Mill Road (3), St. John's Street (3), "
      + "Millbrook Way (3), Mühlstraße (3), MILL LANE (3)"
}

test "a town with no match is told from no such town" {
  expect streets("Ashbourne", "mill") == ""
  expect streets(each("ashby", "", "Ashb", "Ashbyx", "žzz"), "mill", count: each(0, 5))
    == "no such town"
}

test "an empty register suggests no towns, and has no town for streets" {
  register = register_of([])
  text = each("", "Ashby")
  expect register.suggest_towns(text).is_empty() and register.suggest_streets(text, "") is none
}

// Ashby has house 1 on each of these.
const marked_streets: List<Text> = [
  "Rue d'Alsace", "Rue de l’Église", "Via dell'Orso", "O'Connell Street", "St John's Road",
  "銀座１丁目", "Mill Lane",
]

fn marked_sample() -> Register {
  packed_or_loaded(marked_streets.map(street => on_street("Ashby", street, "1")))
}

fn among_marked(typed: Str) -> Text {
  marked_sample().suggest_streets("Ashby", typed).map(found => shown(found)) else "no such town"
}

test "a word after an apostrophe is found" {
  expect among_marked("Alsace") == "Rue d'Alsace (5)"
  expect among_marked(each("eglise", "rue eglise")) == "Rue de l’Église (5)"
  expect among_marked("via orso") == "Via dell'Orso (5)"
  expect among_marked("Connell") == "O'Connell Street (5)"

  register = register_of([on_street("Villeneuve-d'Ascq", "Mews", "1")])
  expect shown(register.suggest_towns("ascq")) == "Villeneuve-d'Ascq (5)"
}

test "the other groups still join the words around an apostrophe" {
  expect among_marked("St Johns Road") == "St John's Road (2)"
  expect among_marked("rue dalsace") == "Rue d'Alsace (2)"
  expect among_marked("oconnell st") == "O'Connell Street (3)"
  expect among_marked(each("lsace", "Saint Johns Road")) == ""
}

test "an apostrophe adds nothing to the length that orders group 5" {
  register = register_of([
    on_street("Ashby", "Alsace Road", "1"),
    on_street("Ashby", "Rue d'Alsace", "1"),
    on_street("Ashby", "Place Alsace", "1"),
    on_street("Ashby", "Place Alsace", "2"),
  ])
  expect register.suggest_streets("Ashby", "alsace").map(found => shown(found))
    == "Alsace Road (3), Rue d'Alsace (5), Place Alsace (5)"
}

test "invisible marks and full-width characters don't hide a street" {
  expect among_marked("銀座1") == "銀座１丁目 (3)" and among_marked("銀座1丁目") == "銀座１丁目 (2)"
  expect among_marked("Ｍｉｌｌ") == "Mill Lane (3)"
  expect among_marked("\u{200e}Mill Ln") == "Mill Lane (5)"
  expect among_marked("\u{202a}Mill Lane\u{202c}") == "Mill Lane (2)"
  expect not marked_sample().has(on_street("Ashby", "\u{202a}Mill Lane\u{202c}", "1"))
}

test "a full-width apostrophe is an apostrophe" {
  expect among_marked("O＇Connell Street") == "O'Connell Street (2)"

  register = register_of([on_street("Villeneuve-d＇Ascq", "Mews", "1")])
  expect shown(register.suggest_towns("ascq")) == "Villeneuve-d＇Ascq (5)"
}

test "two spellings that look alike are two streets, and both are suggested" {
  (joined, apart) = ("M\u{fc}hlweg", "Mu\u{308}hlweg")
  register = packed_or_loaded([on_street("Ashby", joined, "1"), on_street("Ashby", apart, "3")])
  expect register.suggest_streets("Ashby", "muhlweg").map(found => shown(found))
    == "{apart} (2), {joined} (2)"
  expect register.suggest_streets("Ashby", "muhlweg", Number.parse("1")).map(found => shown(found))
    == "{joined} (2), {apart} (2)"
  expect not register.has(on_street("Ashby", joined, "3"))
}

test "long towns that differ only in the middle keep their own streets" {
  (a, b) = ("x".repeat(150) + "a" + "x".repeat(149), "x".repeat(150) + "b" + "x".repeat(149))
  list = [
    on_street(a, "Mill Lane", "1"),
    on_street(a, "Mill Road", "2"),
    on_street(b, "Mill Lane", "2"),
  ]

  register = packed_or_loaded(list)
  for serial, address in list { expect register.serial_of(address) == serial }
  expect not register.has(on_street(a, "Mill Lane", "2"))
  expect not register.has(on_street(b, "Mill Lane", "1"))
  expect not register.has(on_street(b, "Mill Road", "2"))
  expect register.suggest_streets(a, "mill", Number.parse("2")).map(found => shown(found))
    == "Mill Road (3), Mill Lane (3)"
}

fn among_mixed(typed: Str) -> Text {
  names = ["Rue 東京 d'Été", "'s-Gravenweg", "Mill Lane"]
  register = packed_or_loaded(names.map(street => on_street("Ashby", street, "1")))
  register.suggest_streets("Ashby", typed).map(found => shown(found)) else "no such town"
}

test among_mixed {
  // Accents and apostrophes are read in the same way after another script.
  "RUE 東京 DETE"     => "Rue 東京 d'Été (2)"
  "ete"               => "Rue 東京 d'Été (5)"
  "東 ete"            => "Rue 東京 d'Été (5)"

  // An apostrophe at the start joins no words.
  "s gravenweg"       => "'s-Gravenweg (2)"
  "gravenweg"         => "'s-Gravenweg (5)"

  // U+202E isn't dropped, so it's a slip.
  "\u{202e}Mill Lane" => "Mill Lane (4)"
  "\u{202e}Mill Ln"   => ""
}
