// The numbers on doors, such as 12 and 12B. Houses and apartments are numbered in the same way.

import unicode
import ./disguises { has_disguise, undisguised }

pub type Letter = Char where it is 'A'..='Z'

pub data Number { digits: u32, letter: Letter? = none }

// A number has one code with no letter, and one for each letter.
pub const letter_codes = 27

pub const number_codes = (1 << 32) * letter_codes

pub type LetterCode = Int where 0 <= it < letter_codes
pub type NumberCode = Int where 0 <= it < number_codes

// Reads a number such as "12", "12B" or "12 b", with or without spaces around it. Invisible marks
// are dropped, and "１２" is 12.
pub fn Number.parse(text: Str) -> Number? {
  claim never panics
  claim terminates

  if has_disguise(text) { read_number(undisguised(text)) } else { read_number(text) }
}

// Invisible marks and full-width twins never change which number is read.
pub proof fn disguises_change_no_number(first: Str, second: Str) {
  require disguises.looks(first) == disguises.looks(second)
  claim Number.parse(first) == Number.parse(second)

  a = if has_disguise(first) { undisguised(first) } else { first }
  b = if has_disguise(second) { undisguised(second) } else { second }
  utf8_back(a, b)
}

inline fn read_number(text: Str) -> Number? {
  typed = unicode.trim(text)
  last = try typed.bytes.last()
  if not last.is_letter() { return Number { digits: try parse_digits(typed) } }

  digits = try parse_digits(unicode.trim(typed[..typed.size - 1]))
  Number { digits, letter: letter_of(Int(last.lower_ascii() - 'a') + 1) }
}

fn parse_digits(typed: Str) -> u32? { u32.of(try typed.parse_digits(10)) }

// How the number with this code is written.
pub spec fn spelling(code: Int) -> [u8] {
  opaque

  (digits, letter) = (code / letter_codes, code % letter_codes)
  signed_decimal(digits) + if letter > 0 { [u8(Int('A') + letter - 1)] } else { [] }
}

pub Number is Shown {
  fn text(self) -> Text {
    claim result == spelling(code_of(self))

    if @letter is some(letter) { "{@digits}{letter}" } else { "{@digits}" }
  }
}

pub fn code_of_letter(letter: Letter?) -> LetterCode {
  claim letter_of(result) == letter

  if letter is some(known) { Int(known) - Int('A') + 1 } else { 0 }
}

pub fn letter_of(code: LetterCode) -> Letter? {
  if code == 0 { none } else { Char(u8(Int('A') + code - 1)) }
}

// Codes sort as people expect: 9, 10, 10A, 10B, 11.
pub fn code_of(number: Number) -> NumberCode {
  claim number_of(result) == number

  Int(number.digits) * letter_codes + code_of_letter(number.letter)
}

// Whether the numbers are in that order, with no repeats.
pub spec fn are_rising(numbers: [Number]) -> Bool {
  opaque

  every j in 0..numbers.size {
    every i in 0..j { code_of(numbers[i]) < code_of(numbers[j]) }
  }
}

pub fn number_of(code: NumberCode) -> Number {
  Number { digits: u32(code / letter_codes), letter: letter_of(code % letter_codes) }
}
