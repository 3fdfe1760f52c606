// The form in which names and typed text are compared, with no case, accents or punctuation.
//
// It's made in two stages. `simplify` turns each character into none, one or a few simpler ones,
// and a Joiner then makes words of those. NOTES.md has the rules.

import unicode
import ../disguises { has_disguise, undisguised }

pub type PlainForm {
  // The text's words, with one space between each two.
  pub readonly chars: List<Char> = [],

  // Each place in those where a word was joined up by dropping an apostrophe.
  joins: List<Size> = [],
}

pub fn plain_form(text: Str) -> PlainForm {
  var joiner = Joiner {}
  joiner.form.chars.reserve(text.size)
  for (at, char) in unicode.char_indices(text) {
    known = look_up(char) else {
      // This character may have a mark, which NFD has to sort among those that follow. So all the
      // rest is simplified in one piece. What came before left no marks, and so can't be affected.
      simplify(text[at..], simple => joiner.add(simple))
      break
    }

    for simple in known { joiner.add(simple) }
  }

  joiner.form
}

// The characters that it would have if each of the text's apostrophes were a space. Returns none if
// that makes no difference.
pub fn PlainForm.spaced(self) -> List<Char>? {
  if @joins.is_empty() { return none }

  var spaced = List<Char>(), done = 0
  spaced.reserve(@chars.size + @joins.size)
  for join in @joins {
    spaced.extend(@chars[done..join])
    spaced.push(' ')
    done = join
  }

  spaced.extend(@chars[done..])
  spaced
}

// Gives the text without its disguises, case and accents. Each apostrophe is given as ', and
// whatever splits words as a space.
inline fn simplify(text: Str, put: fn(Char)) {
  folded = if has_disguise(text) {
    unicode.fold_full(undisguised(text))
  } else {
    unicode.fold_full(text)
  }

  for char in unicode.nfd(folded).chars {
    match char {
      '\u{300}'..='\u{36f}' => {}
      '’' => put('\'')
      '.' | ',' | '-' => put(' ')

      // NFD doesn't take these apart.
      'ø' => put('o')
      'ł' => put('l')
      'đ' => put('d')
      'ı' => put('i')
      'æ' => for simple in "ae".chars { put(simple) }
      'œ' => for simple in "oe".chars { put(simple) }
      else => put(if char.is_space() { ' ' } else { char })
    }
  }
}

// Folding case and NFD are slow, so each character up to the end of Unicode's general punctuation
// is simplified when the package is built. That covers Latin, Greek and Cyrillic with any accents.
const simplified_by_code: List<List<Char>?> = List.filled_by(0x2070, simplify_alone)

// Returns what `simplify` makes of a character, or none if the table doesn't say.
inline fn look_up(char: Char) -> read List<Char>? { try simplified_by_code.get(Int(char)) }

// Returns none if that leaves a mark, whose place depends on the marks beside it.
fn simplify_alone(code: Int) -> List<Char>? {
  char = try Char.of(u32(code))
  var simplified = List<Char>()
  simplify("{char}", simple => simplified.push(simple))
  if simplified.any(is_mark) { none } else { simplified }
}

fn is_mark(char: Char) -> Bool {
  unicode.category(char) is :nonspacing_mark | :spacing_mark | :enclosing_mark
}

// Makes words of simplified characters. `pending` is what has come since the last character of a
// word. It only counts if another follows.
type Joiner { form: PlainForm = PlainForm {}, pending: Separator = :nothing }
type Separator = nothing | apostrophe | space

inline fn Joiner.add(edit self, simple: Char) {
  match simple {
    ' ' => @pending = :space
    '\'' => if @pending is :nothing { @pending = :apostrophe }
    else => {
      if @pending is not :nothing and not @form.chars.is_empty() {
        if @pending is :space { @form.chars.push(' ') } else { @form.joins.push(@form.chars.size) }
      }

      @pending = :nothing
      @form.chars.push(simple)
    }
  }
}
