import ../../tests/models/group_model
import ./texts { all_texts }

// The group's number, or 0 if the name isn't suggested.
fn number_for(name: Str, typed: Str) -> Int { Typed.of(typed).fit_of(name)?.group.number else 0 }

test number_for {
  "Mill Lane", "Mill Lane"   => 1
  "Mill Lane", " mill-LANE." => 2
  "-", ""                    => 2
  "Mill Lane", ""            => 3
  "Mill Lane", "mill l"      => 3
  "Mill Lane", "mill lanes"  => 4
  "Mill Lane", "milllane"    => 4
  "Mill Lane", "hill lane"   => 4
  "Mill Lane", "mill laen"   => 4
  "Mill Lane", "mil lane"    => 4
  "Mill Lane", "ml ln"       => 5
  "Old Mill Lane", "o l"     => 5
  "Mill Lane", "mlil l"      => 6
  "Mill Lane", "ill l"       => 6
  "Mill Lane", "amill"       => 6
  "Mill Lane", "mlil laen"   => 0
  "Mill Lane", "lane mill"   => 0
  "Mill Lane", "ml ml"       => 0
  "Mill Lane", "ll ne"       => 0
  "Mill Road", "mlil rd"     => 0
  "", "a"                    => 0
}

test "a slip needs four characters of plain form, however many bytes were typed" {
  expect number_for("Ash", "asj") == 0 and number_for("Ash", "ashj") == 4
  expect number_for("Тверь", "твх") == 0 and number_for("Тверь", "твхр") == 6
  expect number_for("Тверь", "тевьр") == 0 and number_for("Тверь", "тверz") == 4
  expect number_for("Ash", " a'sj. ") == 0
  expect number_for("Masse", "naß") == 6 and number_for("Al Way", "el w") == 6
}

// Those that are their own plain forms.
fn plain_texts(chars: Str, max_size: Size) -> List<Text> {
  all_texts(chars, max_size).filter(text => plain_form(text).chars == text.char_list())
}

test "every short name and typed text get the group that the rules give" {
  (chars, max_size) = each(("aб ", 5), ("ab", 6))
  texts = plain_texts(chars, max_size)
  for typed in texts {
    for name in texts {
      expect (name, typed, number_for(name, typed))
        == (name, typed, group_model.group_of(name, typed) else 0)
    }
  }
}

test "every short name with apostrophes gets the group that the rules give" {
  names = all_texts(each("aб '", "a’"), 5)
  for typed in all_texts("aб '", 3) + ["a a a", "aб aб", "aaaб", "aaбa"] {
    for name in names {
      expect (name, typed, number_for(name, typed))
        == (name, typed, group_model.group_of(name, typed) else 0)
    }
  }
}

type Pick = Int where 0 <= it < 6

test "any words of a name find it, whatever stands between them" (parts: List<(Pick, Pick, Bool)>) {
  var name = "", typed = ""
  for (word, gap, is_typed) in parts {
    spelling = ["d", "Alsace", "dell", "Église", "O", "Їзна"][word]
    name.add(spelling + [" ", "-", ". ", "'", "’", "' "][gap])
    if is_typed { typed.add("{spelling} ") }
  }

  expect 1 <= number_for(name, typed) <= 5
}
