// Says how well a name fits a typed text. The work for a name is bounded by its own length, however
// much was typed.

part proofs/groups

import ./group_rules as rules
import ./plain_forms { PlainForm, plain_form }

// A slip is one character added, dropped or changed, or two neighbours swapped.
pub table Group   | number: Int {
  exact           | 1  // The name is the typed text, byte for byte.
  same_plain_form | 2
  start           | 3  // Its plain form starts with the typed one.
  slip            | 4  // Its plain form is one slip from the typed one.
  shortened       | 5  // Each typed word shortens a different one of its words, in order.
  start_with_slip | 6  // Some start of its plain form is one slip from the typed one.
}

// With fewer characters than this, nearly any name would be a slip away.
const min_size_for_slips = 4

// A typed text, prepared once for all the names.
pub type Typed { pub readonly text: Str, plain: List<Char>, words: List<List<Char>> }
  claim @plain == rules.plain_of(@text) and @words == rules.words_of(@plain)

pub fn Typed.of(text: Str) -> Typed {
  claim result.text == text

  plain = plain_form(text).chars
  Typed { text, plain, words: words_of(plain).map(word => word.list()) }
}

// The first group that fits a name, and how many characters the name's plain form has.
pub data Fit { group: Group, plain_size: Size }

// Returns none if no group fits the name.
pub fn Typed.fit_of(self, name: Str) -> Fit? {
  claim result?.group == rules.group_of(name, @text)
  claim if result is some(fit) { fit.plain_size == rules.plain_of(name).size }

  form = plain_form(name)
  group = if name == @text { Group.exact } else { try @group_of(form) }
  Fit { group, plain_size: form.chars.size }
}

// Returns the first group that fits by the plain form alone, which is any but `:exact`.
inline fn Typed.group_of(self, form: PlainForm) -> Group? {
  plain = form.chars
  may_slip = @plain.size >= min_size_for_slips
  if plain == @plain { return :same_plain_form }
  if plain.starts_with(@plain) { return :start }
  if may_slip and is_one_slip(plain, @plain) { return :slip }
  if shorten_words(@words, words_of(plain)) { return :shortened }
  if form.spaced() is some(spaced) and shorten_words(@words, words_of(spaced)) { return :shortened }
  if may_slip and starts_with_slip(plain, @plain) { return :start_with_slip }
  none
}

fn words_of(plain: [Char]) -> List<[Char]> { plain.split_where(char => char == ' ') }

// A slip can always be taken to be where the two first differ.
fn is_one_slip(meant: [Char], typed: [Char]) -> Bool {
  claim result == rules.is_slip(meant, typed)

  var at = 0
  while at < meant.size and at < typed.size and meant[at] == typed[at] { at += 1 }

  // If two neighbours were swapped, the first of them is at this difference.
  proof if typed.size == meant.size and at < meant.size { swap_is_at_difference(meant, typed, at) }
  if typed.size == meant.size + 1 { return meant[at..] == typed[at + 1..] }
  if typed.size == meant.size - 1 { return meant[at + 1..] == typed[at..] }
  if typed.size != meant.size or at == meant.size { return false }
  meant[at + 1..] == typed[at + 1..]
    or (meant[at] == typed[at + 1]
      and meant[at + 1] == typed[at]
      and meant[at + 2..] == typed[at + 2..])
}

// A slip changes the length by one at most.
fn starts_with_slip(meant: [Char], typed: [Char]) -> Bool {
  claim result == rules.has_start_with_slip(meant, typed)

  for size in max(typed.size - 1, 0)..min(typed.size + 1, meant.size) + 1 {
    if is_one_slip(meant[..size], typed) { return true }
  }

  false
}

// Taking the first word that fits leaves the most for the other typed words.
fn shorten_words(typed: [List<Char>], words: [[Char]]) -> Bool {
  claim result == rules.shorten_words(typed, words)

  var placed = 0
  for _done, word in words {
    invariant rules.shorten_words(typed, words)
      == rules.shorten_words(typed[placed..], words[_done..])

    proof if placed < typed.size { fewer_words_shorten(typed[placed..], words[_done + 1..]) }
    if placed < typed.size and shortens(typed[placed], word) { placed += 1 }
  }

  placed == typed.size
}

fn shortens(short: [Char], word: [Char]) -> Bool {
  claim result == rules.shortens(short, word)

  if short.is_empty() or word.first() != short[0] { return false }

  var kept = 1
  for at in 1..word.size {
    invariant rules.is_left_of(short[1..], word[1..]) == rules.is_left_of(short[kept..], word[at..])

    proof if kept < short.size { fewer_are_left(short[kept..], word[at + 1..]) }
    if kept < short.size and short[kept] == word[at] { kept += 1 }
  }

  kept == short.size
}
