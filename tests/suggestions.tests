import addresses { Address, Register, Suggestion }
import ./plain { on_street, register_of }

// Each of these streets has the houses from 1 to its number.
const sample_streets: List<(Text, Text, Int)> = [
  ("Ashby", "Hill Lane", 30),
  ("Ashby", "Old Mill Lane", 20),
  ("Ashby", "Mill Lane", 10),
  ("Ashby", "Mill Road", 6),
  ("Ashby", "St. John's Street", 5),
  ("Ashby", "Millbrook Way", 3),
  ("Ashby", "Mühlstraße", 2),
  ("Ashby", "MILL LANE", 1),
  ("Ashbourne", "High Street", 100),
  ("Łódź", "Długa", 3),
  ("Saint-Étienne", "Rue de l'Église", 3),
]

// Each case is tried both as it was packed, and after saving and loading.
fn sample() -> Register {
  var list = ["12/1", "12/2"].map(home => on_street("Ashby", "Mill Road", home))
  list.push(on_street("Ashby", "Millbrook Way", "12A"))
  for (town, street, last) in sample_streets {
    for house in 1..=last { list.push(on_street(town, street, "{house}")) }
  }

  register = register_of(list)
  if each(false, true) { Register.from_bytes(register.to_bytes()) } else { register }
}

fn shown(found: [Suggestion]) -> Text {
  found.map(one => "{one.name} ({one.group.number})").join(", ")
}

fn towns(typed: Str) -> Text { shown(sample().suggest_towns(typed)) }

test towns {
  "ash"        => "Ashbourne (3), Ashby (3)"
  "Ashby"      => "Ashby (1), Ashbourne (6)"
  "ashbi"      => "Ashby (4), Ashbourne (6)"
  "lodz"       => "Łódź (2)"
  "st etienne" => "Saint-Étienne (5)"
  "hby"        => ""
  ""           => "Ashbourne (3), Ashby (3), Saint-Étienne (3), Łódź (3)"
  " - "        => "Ashbourne (3), Ashby (3), Saint-Étienne (3), Łódź (3)"
}

test "five towns are suggested, unless another count is asked for" {
  register = register_of("g f e d c b a".words().map(town => on_street(town, "Mews", "1")))
  expect shown(register.suggest_towns("")) == "a (3), b (3), c (3), d (3), e (3)"
  expect register.suggest_towns("", 0).is_empty() and register.suggest_towns("", 20).size == 7
}

test "a town's addresses are those of all its streets, apartments included" {
  register = register_of([
    on_street("Aa", "Mews", "1"),
    on_street("Aa", "Mews", "2"),
    on_street("Ab", "Mews", "1/1"),
    on_street("Ab", "Mews", "1/2"),
    on_street("Ab", "Row", "1"),
  ])
  expect shown(register.suggest_towns("a")) == "Ab (3), Aa (3)"
}

test "in group 5 alone, the plain form with fewer characters comes first" {
  register = register_of([
    on_street("Baker", "Mews", "1"),
    on_street("Baker", "Mews", "2"),
    on_street("Bжжr...", "Mews", "1"),
  ])
  expect shown(register.suggest_towns("br")) == "Bжжr... (5), Baker (5)"
  expect shown(register.suggest_towns("b")) == "Baker (3), Bжжr... (3)"
}

test "an empty register suggests no towns" {
  expect register_of([]).suggest_towns(each("", "Ashby")).is_empty()
}
