part of words

proof fn first_zero(mask: u64, count: Count) {
  spec first = (~mask | (u64(1) << count)).trailing_zeros()

  claim first <= count by bits
  claim first == 0 or has_bit(mask, first - 1) by bits
  claim first == count or not has_bit(mask, first) by bits
}

proof fn last_one(mask: u64, count: Count, at: Count) {
  spec kept = mask & ((u64(1) << count) - 1)
  spec last = (kept | 1).bit_width() - 1

  claim if kept != 0 { 0 <= last < count and has_bit(mask, last) } by bits
  claim if at < count and has_bit(mask, at) { kept != 0 and at <= last } by bits
}

proof fn last_run(words: Words, search: Search) {
  spec kept = search.runs & ((u64(1) << search.passed) - 1)
  spec last = (kept | 1).bit_width() - 1
  spec run = latest_run(words.marks()[..search.passed])

  require search.passed <= words.count, words.are_runs(search.runs)

  claim if kept == 0 {
    run == vacant
  } else {
    0 <= last < search.passed and run == words.marks()[last].plot
  }

  runs = search.runs & ((u64(1) << search.passed) - 1)
  at = if runs == 0 { -1 } else { (runs | 1).bit_width() - 1 }
  last_one(search.runs, search.passed, 0)
  prove every later in at + 1..search.passed { not has_bit(search.runs, later) } by {
    last_one(search.runs, search.passed, later)
  }

  marks.latest_run_is(words.marks()[..search.passed], at)
}

proof fn totals_pass_same_marks(words: Words, counts: [Int], passed: Int, index: Int) {
  require words.is_sound(counts), 0 <= index < tallies.count_all(words.row(), counts)
  require 0 <= passed <= words.count, passed == 0 or words.marks()[passed - 1].before <= index
  require passed == words.count or index < words.marks()[passed].before
  claim marks.are_passed(words.marks(), passed, tallies.position_with(words.row(), counts, index))

  if passed > 0 {
    tallies.totals_follow_positions(words.row(), counts, index, words.marks()[passed - 1].position)
  }

  if passed < words.count {
    tallies.totals_follow_positions(words.row(), counts, index, words.marks()[passed].position)
  }
}

proof fn word_reads_back(mark: Mark, position_shift: Shift, total_shift: Shift) {
  require 0 < total_shift <= position_shift, mark.position < 1 << (32 - position_shift)
  require mark.before < 1 << (position_shift - total_shift), mark.plot < 1 << (total_shift - 1)
  require mark.kind is :run or (mark.kind is :gap) == (mark.plot == vacant)
  claim word_of(mark, position_shift, total_shift) returns _
  claim mark_in(word_of(mark, position_shift, total_shift), position_shift, total_shift) == mark

  fields_read_back(
    mark.position,
    mark.before,
    mark.plot,
    Int(mark.kind is :run),
    position_shift,
    total_shift,
  )
}

proof fn fields_read_back(
  position: Size,
  before: Size,
  plot: Size,
  flag: Size,
  position_shift: Shift,
  total_shift: Shift,
) {
  spec word = (position << position_shift) | (before << total_shift) | (plot << 1) | flag

  require 0 < total_shift <= position_shift, position < 1 << (32 - position_shift)
  require before < 1 << (position_shift - total_shift), plot < 1 << (total_shift - 1), flag <= 1

  claim 0 <= word < 1 << 32
  claim u32(word) >> position_shift == position and u32(word) & 1 == flag
  claim (u32(word) & ((u32(1) << position_shift) - 1)) >> total_shift == before
  claim (u32(word) & ((u32(1) << total_shift) - 1)) >> 1 == plot

  low = (plot << 1) | flag
  joined_splits(before, low, total_shift, position_shift)
  middle = (before << total_shift) | low
  joined_splits(position, middle, position_shift, 32)
  whole = (position << position_shift) | middle
  prove whole == (position << position_shift) | (before << total_shift) | (plot << 1) | flag
  masks_nest(u32(whole), position_shift, total_shift)
}

proof fn joined_splits(high: Size, low: Size, shift: Shift, width: Int) {
  spec joined = (high << shift) | low

  require shift <= width <= 32, high < 1 << (width - shift), low < 1 << shift

  claim 0 <= joined < 1 << width and joined < 1 << 32 by bits
  claim u32(joined) >> shift == high by bits
  claim u32(joined) & ((u32(1) << shift) - 1) == low by bits
}

proof fn masks_nest(word: u32, wide: Shift, narrow: Shift) {
  require narrow <= wide
  claim word & ((u32(1) << wide) - 1) & ((u32(1) << narrow) - 1)
    == word & ((u32(1) << narrow) - 1) by bits
}

proof fn words_are_written(bytes: [u8], plan: Plan) {
  require is_small(plan), plan.is_in_range(), word_size * plan.marks.size == bytes.size
  require every at, mark in plan.marks {
    has_le32(bytes, 4 * at, word_of(mark, position_shift_of(plan), total_shift_of(plan)))
  }

  claim has_words(bytes, plan)

  (position_shift, total_shift) = (position_shift_of(plan), total_shift_of(plan))
  prove every at, mark in plan.marks {
    mark_in(bytes.load_le32(word_size * at), position_shift, total_shift) == mark
  } by {
    word_reads_back(mark, position_shift, total_shift)
  }
}

// Whatever follows the words, they read back as the plan's marks.
pub proof fn reads_back(own: [u8], bytes: [u8], plan: Plan) {
  spec total_width = u64(plan.total).bit_width()

  require has_words(own, plan), plan.marks.size <= max_count
  require max(own.size, reach) <= bytes.size <= 1 << 48, bytes[..own.size] == own

  claim Words.read(bytes, plan.marks.size, plan.sides, total_width) returns _
  claim Words.read(bytes, plan.marks.size, plan.sides, total_width).marks() == plan.marks
}

proof fn stays_in_range(words: Words, counts: [Int], passed: Int, position: Int) {
  require words.is_sound(counts),
    counts.size > 0,
    0 <= passed <= words.count,
    position <= words.sides.size()
  claim latest_run(words.marks()[..passed]) < counts.size
  claim passed == 0 or words.marks()[passed - 1].plot < counts.size
  claim tallies.count_before(words.row(), counts, position + 1)
    <= tallies.count_all(words.row(), counts)
    < 1 << 31
}
