test "numbers are read as people type them" {
  expect Number.parse("12") == Number { digits: 12 }
  expect Number.parse(each("12B", "12b", " 12 b ", "012B")) == Number { digits: 12, letter: 'B' }
  expect Number.parse("0") == Number { digits: 0 }
  expect Number.parse("4294967295z") == Number { digits: 4_294_967_295, letter: 'Z' }
}

// Text that's pasted from a page or a letter often has no-break spaces, and a Japanese keyboard
// types wide ones.
test "any kind of space may be around a number or before its letter, but not among its digits" {
  space = each(" ", "\t", "\u{a0}", "\u{2009}", "\u{202f}", "\u{3000}")
  expect Number.parse("{space}12{space}") == Number { digits: 12 }
  expect Number.parse("{space}12{space}b{space}") == Number { digits: 12, letter: 'B' }
  expect Number.parse(each("{space}", "{space}B", "1{space}2")) is none
}

test "a number may have invisible marks and full-width characters" {
  expect Number.parse(each("１２", "12\u{200e}", "\u{feff}12")) == Number { digits: 12 }
  expect Number.parse(each("１２ｂ", "\u{202d}12 B\u{202c}")) == Number { digits: 12, letter: 'B' }
}

test "those don't make a number of what isn't one" {
  expect Number.parse(each("\u{200e}", "１２－１４", "４２９４９６７２９６")) is none
}

test "a number after U+202E is refused, since it's shown backward" {
  expect Number.parse("\u{202e}12") is none
}

test "anything else isn't a number" {
  typed = each("", " ", "B", "B12", "12AB", "-12", "+12", "1 2", "12-14", "12é", "4294967296")
  expect Number.parse(typed) is none
}

test "a fraction or a name isn't a number" { expect Number.parse(each("12½", "Flat A")) is none }

test "a number reads back from its text" (number: Number) {
  expect Number.parse("{number}") == number
}

test "codes sort as people expect" {
  codes = ["9", "9Z", "10", "10A", "10B", "11"].filter_map(Number.parse).map(code_of)
  expect codes == [243, 269, 270, 271, 272, 297]
}
