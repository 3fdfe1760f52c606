// A hash table of numbers, with linear probing. It doesn't hold the keys, so a search asks its
// caller whether each candidate is the one.

import masks
import ./bits { Packed }

// A search compares this many tags at once, which nearly always takes in the one that it wants.
const window = 16
const empty = 0

// A slot's tag is a byte of its key's hash. The slots don't wrap around: there are as many extra as
// were needed, and then a window of empty ones.
pub type Index { home_count: Size, tags: List<u8>, values: Packed }

// An index with room for `count` values, of which none is over `largest`.
pub fn Index.new(count: Size, largest: Size) -> Index {
  home_count = count * 4 / 3 + 1
  var index = Index { home_count, tags: [], values: Packed.new(largest) }
  index.grow_to(home_count + window)
  index
}

fn Index.grow_to(edit self, size: Size) {
  @tags.grow_to(size, empty)
  @values.grow_to(size)
}

pub inline fn Index.insert(edit self, hash: u64, value: Size) {
  var at = @home_of(hash)
  while @slots_with(empty, at) == 0 { at += window }
  at += @slots_with(empty, at).trailing_zeros()
  if at + 1 + window > @tags.size { @grow_to(at + 1 + window) }
  @tags[at] = tag_of(hash)
  @values.set(at, value)
}

pub inline fn Index.find(self, hash: u64, is_wanted: fn(Size) -> Bool) -> Size? {
  var at = @home_of(hash)
  @values.prefetch(at)
  loop {
    var candidates = @slots_with(tag_of(hash), at)
    while candidates != 0 {
      value = @values.at(at + candidates.trailing_zeros())
      if is_wanted(value) { return value }
      candidates &= candidates - 1
    }

    if @slots_with(empty, at) != 0 { return none }
    at += window
  }
}

inline fn Index.home_of(self, hash: u64) -> Size { Int(hash.mul_high(u64(@home_count))) }

inline fn tag_of(hash: u64) -> u8 { max(u8.wrap(hash), 1) }

// Has a bit for each slot of the window from `at` that has this tag.
inline fn Index.slots_with(self, tag: u8, at: Size) -> u16 {
  tags = @tags[at..at + window]
  masks.bitmask_x16(slot => tags[slot] == tag)
}
