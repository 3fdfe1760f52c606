// The slow model of a short list, which tries each range and reads it back to see if it's true.

import addresses { Number }
import ../helpers { number }
import ./list_model { rank }

// Checks a building's short list against its full one.
pub fn expect_agreement(short: Text?, full: List<Number>?) {
  expect short == full.map(apartments => shortened(apartments))
  if short is some(text) and full is some(apartments) {
    listed = if text.is_empty() { [] } else { text.split_text(", ").list().flat_map(read) }
    expect listed == apartments and listed.map(rank).is_sorted()
    expect text.size <= apartments.map(apartment => "{apartment}").join(", ").size
  }
}

fn shortened(apartments: [Number]) -> Text {
  var ranges = List<List<Number>>()
  for _, floor in apartments.group_by(apartment => apartment.digits / 100) {
    for piece in pieces_of(floor) {
      both = (ranges.last() else List<Number>()) + piece
      if not ranges.is_empty() and both.all(one => one.letter is none) and is_range(both) {
        ranges[ranges.size - 1] = both
      } else {
        ranges.push(piece)
      }
    }
  }

  ranges.map(range => written(range)).join(", ")
}

fn pieces_of(floor: [Number]) -> List<List<Number>> {
  if is_range(floor) { return [floor.list()] }

  var pieces = List<List<Number>>(), start = 0
  while start < floor.size {
    var end = floor.size
    while is_mixed(floor[start..end]) or not is_range(floor[start..end]) { end -= 1 }
    pieces.push(floor[start..end].list())
    start = end
  }

  pieces
}

fn is_mixed(piece: [Number]) -> Bool {
  piece.any(one => one.letter is none) and piece.any(one => one.letter is not none)
}

fn is_range(piece: [Number]) -> Bool {
  // The ends are compared first, so that no range of billions is read.
  piece[piece.size - 1].digits - piece[0].digits < piece.size and read(written(piece)) == piece
}

fn written(range: [Number]) -> Text {
  if range.size == 1 { "{range[0]}" } else { "{range[0]}-{range[range.size - 1]}" }
}

// The apartments that a range stands for. One such as 1A-2B has no meaning, and stands for none.
fn read(range: Str) -> List<Number> {
  (low, high) = range.cut('-')
  (first, last) = (number(low), number(high else low))
  if first.letter is none and last.letter is none {
    return List.filled_by(Int(last.digits - first.digits) + 1, at => number("{first.digits + at}"))
  }

  if first.digits != last.digits { return [] }
  ",A,B,C,D,E,F,G,H,I,J,K,L,M,N,O,P,Q,R,S,T,U,V,W,X,Y,Z".split(',')
    .map(letter => number("{first.digits}{letter}"))
    .filter(one => rank(first) <= rank(one) <= rank(last))
}
