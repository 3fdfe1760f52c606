// What the groups are proved against: each rule as it's worded, with no search for a quick way.
// None of this is compiled.

import ./groups { Group }
import ./plain_forms { plain_form }

// The rules share the making of plain forms with the code, so that's only tested.
pub spec fn plain_of(text: Str) -> [Char] {
  opaque

  if plain_form(text) returns _ { plain_form(text).chars } else { [] }
}

// The plain form that a name would have with each of its apostrophes read as a space.
pub spec fn spaced_of(name: Str) -> [Char] {
  opaque

  if plain_form(name) returns form and form.spaced() returns some(spaced) { return spaced }
  plain_of(name)
}

// The first group that fits a name.
pub spec fn group_of(name: Str, text: Str) -> Group? {
  opaque

  (plain, typed) = (plain_of(name), plain_of(text))
  if name == text { return :exact }
  if plain == typed { return :same_plain_form }
  if typed.is_prefix_of(plain) { return :start }
  if typed.size >= 4 and is_slip(plain, typed) { return :slip }
  if shorten_words(words_of(typed), words_of(plain)) { return :shortened }
  if shorten_words(words_of(typed), words_of(spaced_of(name))) { return :shortened }
  if typed.size >= 4 and has_start_with_slip(plain, typed) { return :start_with_slip }
  none
}

// Whether a character was added, dropped or changed, or two neighbours were swapped.
pub spec fn is_slip(meant: [Char], typed: [Char]) -> Bool {
  opaque

  meant != typed
    and ((any at in 0..typed.size { typed.without(at) == meant })
      or (any at in 0..meant.size { meant.without(at) == typed })
      or (any at in 0..min(meant.size, typed.size) { meant.with_item_at(at, typed[at]) == typed })
      or (any at in 1..meant.size { swapped(meant, at) == typed }))
}

pub spec fn swapped(chars: [Char], at: Int) -> [Char] {
  require 1 <= at < chars.size

  chars.with_item_at(at - 1, chars[at]).with_item_at(at, chars[at - 1])
}

pub spec fn has_start_with_slip(meant: [Char], typed: [Char]) -> Bool {
  any size in 0..meant.size + 1 { is_slip(meant[..size], typed) }
}

pub spec fn words_of(plain: [Char]) -> [List<Char>] { plain.split_where(char => char == ' ') }

// Whether each typed word shortens a different word, in order. Any word may be skipped.
pub spec fn shorten_words(typed: [List<Char>], words: [List<Char>]) -> Bool {
  decreases words.size

  if typed.is_empty() { return true }
  if words.is_empty() { return false }
  (shortens(typed[0], words[0]) and shorten_words(typed[1..], words[1..]))
    or shorten_words(typed, words[1..])
}

pub spec fn shortens(short: [Char], word: [Char]) -> Bool {
  opaque

  short.size > 0 and word.size > 0 and short[0] == word[0] and is_left_of(short[1..], word[1..])
}

// Whether dropping any or none of the characters can leave these.
pub spec fn is_left_of(kept: [Char], chars: [Char]) -> Bool {
  decreases chars.size

  if kept.is_empty() { return true }
  if chars.is_empty() { return false }
  (kept[0] == chars[0] and is_left_of(kept[1..], chars[1..])) or is_left_of(kept, chars[1..])
}
