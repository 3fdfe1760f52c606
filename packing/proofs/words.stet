part of words

proof fn first_zero(mask: u64, count: Count) {
  spec first = (~mask | (u64(1) << count)).trailing_zeros()

  claim first <= count by bits
  claim first == 0 or has_bit(mask, first - 1) by bits
  claim first == count or not has_bit(mask, first) by bits
}

proof fn last_one(mask: u64, count: Count, at: Count) {
  spec kept = mask & ((u64(1) << count) - 1)
  spec last = (kept | 1).bit_width() - 1

  claim if kept != 0 { 0 <= last < count and has_bit(mask, last) } by bits
  claim if at < count and has_bit(mask, at) { kept != 0 and at <= last } by bits
}

proof fn last_run(words: Words, search: Search) {
  spec kept = search.runs & ((u64(1) << search.passed) - 1)
  spec last = (kept | 1).bit_width() - 1
  spec run = latest_run(words.marks()[..search.passed])

  require search.passed <= words.count, words.are_runs(search.runs)

  claim if kept == 0 {
    run == vacant
  } else {
    0 <= last < search.passed and run == words.marks()[last].plot
  }

  runs = search.runs & ((u64(1) << search.passed) - 1)
  at = if runs == 0 { -1 } else { (runs | 1).bit_width() - 1 }
  unfold words.are_runs(search.runs)
  last_one(search.runs, search.passed, 0)
  prove every later in at + 1..search.passed { not has_bit(search.runs, later) } by {
    last_one(search.runs, search.passed, later)
  }

  marks.latest_run_is(words.marks()[..search.passed], at)
}

proof fn totals_pass_same_marks(words: Words, counts: [Int], passed: Int, index: Int) {
  require words.is_sound(counts), 0 <= index < tallies.count_all(words.row(), counts)
  require 0 <= passed <= words.count, passed == 0 or words.marks()[passed - 1].before <= index
  require passed == words.count or index < words.marks()[passed].before
  claim marks.are_passed(words.marks(), passed, tallies.position_with(words.row(), counts, index))

  unfold words.is_sound(counts)
  if passed > 0 {
    tallies.totals_follow_positions(words.row(), counts, index, words.marks()[passed - 1].position)
  }

  if passed < words.count {
    tallies.totals_follow_positions(words.row(), counts, index, words.marks()[passed].position)
  }
}
