// Says how well a name fits a typed text. The work for a name is bounded by its own length, however
// much was typed.

import ./plain_forms { plain_form }

// A slip is one character added, dropped or changed, or two neighbours swapped.
pub table Group   | number: Int {
  exact           | 1  // The name is the typed text, byte for byte.
  same_plain_form | 2
  start           | 3  // Its plain form starts with the typed one.
  slip            | 4  // Its plain form is one slip from the typed one.
  shortened       | 5  // Each typed word shortens a different one of its words, in order.
  start_with_slip | 6  // Some start of its plain form is one slip from the typed one.
}

// With fewer characters than this, nearly any name would be a slip away.
const min_size_for_slips = 4

// A typed text, prepared once for all the names.
pub type Typed { pub readonly text: Str, plain: List<Char>, words: List<List<Char>> }

pub fn Typed.of(text: Str) -> Typed {
  plain = plain_form(text)
  Typed { text, plain, words: words_of(plain).map(word => word.list()) }
}

// Returns the first group that fits a name, whose plain form is `plain`.
pub fn Typed.group_of(self, name: Str, plain: [Char]) -> Group? {
  may_slip = @plain.size >= min_size_for_slips
  if name == @text { return :exact }
  if plain == @plain { return :same_plain_form }
  if plain.starts_with(@plain) { return :start }
  if may_slip and is_one_slip(plain, @plain) { return :slip }
  if fit_in_order(@words, words_of(plain), (short, word) => shortens(short, word)) {
    return :shortened
  }

  if may_slip and starts_with_slip(plain, @plain) { return :start_with_slip }
  none
}

fn words_of(plain: [Char]) -> List<[Char]> { plain.split_where(char => char == ' ') }

// A slip can always be taken to be where the two first differ.
fn is_one_slip(meant: [Char], typed: [Char]) -> Bool {
  var at = 0
  while at < meant.size and at < typed.size and meant[at] == typed[at] { at += 1 }

  if typed.size == meant.size + 1 { return meant[at..] == typed[at + 1..] }
  if typed.size == meant.size - 1 { return meant[at + 1..] == typed[at..] }
  if typed.size != meant.size or at == meant.size { return false }
  meant[at + 1..] == typed[at + 1..]
    or (meant[at] == typed[at + 1]
      and meant[at + 1] == typed[at]
      and meant[at + 2..] == typed[at + 2..])
}

// A slip changes the length by one at most.
fn starts_with_slip(meant: [Char], typed: [Char]) -> Bool {
  for size in max(typed.size - 1, 0)..min(typed.size + 1, meant.size) + 1 {
    if is_one_slip(meant[..size], typed) { return true }
  }

  false
}

fn shortens(short: [Char], word: [Char]) -> Bool {
  not short.is_empty()
    and word.first() == short[0]
    and fit_in_order(short[1..], word[1..], (kept, char) => kept == char)
}

// Whether each item fits a different place, in order. Taking the first place that fits leaves the
// most for the other items.
inline fn fit_in_order<Item, Place>(
  items: [Item],
  places: [Place],
  fits: fn(Item, Place) -> Bool,
) -> Bool {
  var placed = 0
  for place in places {
    if placed < items.size and fits(items[placed], place) { placed += 1 }
  }

  placed == items.size
}
