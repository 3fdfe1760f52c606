// The form in which names and typed text are compared, with no case, accents or punctuation.

import unicode
import ./disguises { has_disguise, undisguised }

pub type PlainForm {
  // The text's words, with one space between each two.
  pub readonly chars: List<Char> = [],

  // Each place in those where a word was joined up by dropping an apostrophe.
  joins: List<Size> = [],
}

pub fn plain_form(text: Str) -> PlainForm {
  var draft = Draft {}
  draft.form.chars.reserve(text.size)
  for (at, char) in unicode.char_indices(text) {
    if known_letters.get(Int(char)) is some(some(letters)) {
      for letter in letters { draft.add(letter) }
    } else {
      each_letter(text[at..], letter => draft.add(letter))
      break
    }
  }

  draft.form
}

// Folding case and NFD are slow, so they're done when the package is built for each character up to
// the end of Unicode's general punctuation. That covers Latin, Greek and Cyrillic with any accents.
const known_letters: List<List<Char>?> = List.filled_by(0x2070, letters_of)

// Returns none if they include a mark, which NFD may have to sort among its neighbours.
fn letters_of(code: Int) -> List<Char>? {
  char = try Char.of(u32(code))
  var letters = List<Char>()
  each_letter("{char}", letter => letters.push(letter))
  if letters.any(is_mark) { none } else { letters }
}

fn is_mark(char: Char) -> Bool {
  unicode.category(char) is :nonspacing_mark | :spacing_mark | :enclosing_mark
}

// The characters that it would have if each of the text's apostrophes were a space. Returns none if
// that makes no difference.
pub fn PlainForm.spaced(self) -> List<Char>? {
  if @joins.is_empty() { return none }

  var spaced = List<Char>(), done = 0
  spaced.reserve(@chars.size + @joins.size)
  for join in @joins {
    spaced.extend(@chars[done..join])
    spaced.push(' ')
    done = join
  }

  spaced.extend(@chars[done..])
  spaced
}

// Gives the text without its disguises, case and accents. Each apostrophe is given as ', and
// whatever splits words as a space.
inline fn each_letter(text: Str, put: fn(Char)) {
  folded = if has_disguise(text) {
    unicode.fold_full(undisguised(text))
  } else {
    unicode.fold_full(text)
  }

  for char in unicode.nfd(folded).chars {
    match char {
      '\u{300}'..='\u{36f}' => {}
      '’' => put('\'')
      '.' | ',' | '-' => put(' ')

      // NFD doesn't take these apart.
      'ø' => put('o')
      'ł' => put('l')
      'đ' => put('d')
      'ı' => put('i')
      'æ' => for letter in "ae".chars { put(letter) }
      'œ' => for letter in "oe".chars { put(letter) }
      else => put(if char.is_space() { ' ' } else { char })
    }
  }
}

// `gap` is what has come since the last letter. It only counts if another letter follows.
type Draft { form: PlainForm = PlainForm {}, gap: Gap = :nothing }
type Gap = nothing | apostrophe | space

inline fn Draft.add(edit self, letter: Char) {
  match letter {
    ' ' => @gap = :space
    '\'' => if @gap is :nothing { @gap = :apostrophe }
    else => {
      if @gap is not :nothing and not @form.chars.is_empty() {
        if @gap is :space { @form.chars.push(' ') } else { @form.joins.push(@form.chars.size) }
      }

      @gap = :nothing
      @form.chars.push(letter)
    }
  }
}
