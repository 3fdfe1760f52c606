// Text that looks the same with invisible marks in it, or with full-width characters, has to be
// read the same.

import addresses { Number }
import random
import ./helpers { on_street, register_of }
import ./models/plain_form_model { invisible_marks }

fn disguised(text: Str, seed: Int) -> Text {
  var rng = random.new(seed), disguise = ""
  marks = invisible_marks.char_list()
  for char in text.chars {
    while rng.below(3) == 0 { disguise.push_char(marks[rng.below(marks.size)]) }
    twin = if char is '!'..='~' { Char.of(u32(Int(char) - 0x21 + 0xff01)) } else { none }
    disguise.push_char(if rng.below(2) == 0 { twin else char } else { char })
  }

  while rng.below(2) == 0 { disguise.push_char(marks[rng.below(marks.size)]) }
  disguise
}

test "a disguise never changes which number is read" (number: Number, other: Text, seed: Int) {
  letter = number.letter.map(one => "{one.lower_ascii()}") else ""
  for typed in ["{number}", " 0{number.digits}\u{a0}{letter} "] {
    expect Number.parse(disguised(typed, seed)) == number
  }

  for typed in ["{other}", "{number}{other}", "{other}{number}"] {
    expect Number.parse(disguised(typed, seed)) == Number.parse(typed)
  }
}

// The last has marks that NFD sorts, even if an invisible one is between them.
const samples: List<Text> = [
  "",
  "St. John's-Road, 1",
  "Mühlstraße",
  "銀座1",
  "\u{5d1}\u{5bc}\u{5b0}",
]

test "a disguise never changes a plain form" (other: Text, name_seed: Int, typed_seed: Int) {
  for sample in samples {
    (name, typed) = (disguised(sample + other, name_seed), disguised(sample + other, typed_seed))
    register = register_of([on_street(name, name, "1")])
    found = register.suggest_towns(typed) + (register.suggest_streets(name, typed) else [])
    group = if typed == name { 1 } else { 2 }
    expect found.map(one => (one.name, one.group.number)) == [(name[..], group), (name[..], group)]
  }
}
