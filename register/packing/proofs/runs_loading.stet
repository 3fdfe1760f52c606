part of runs

spec fn is_next(next: Int, positions: Column, done: Int) -> Bool {
  0 <= done <= positions.size and next == (positions.values().get(done) else Int.max_value())
}

spec fn may_follow(earlier: [Mark], kind: Kind, position: Int) -> Bool {
  last = earlier.last() else return true
  last.position < position or (last.position == position and Int(last.kind) < Int(kind))
}

spec fn Tally.count_before(self, position: Int) -> Int {
  if position == @position {
    @before
  } else {
    @before + @units + (position - @position - 1) * @run_units
  }
}

spec fn Tally.sums_up(self, earlier: [Mark], size: Int, counts: [Int]) -> Bool {
  opaque

  last = earlier.last() else Mark { kind: :run, position: 0, plot: vacant, before: 0 }
  are_tallied(earlier, expand(earlier, size), counts)
    and @position == last.position
    and @before == last.before
    and @units == units_on(last.plot, counts)
    and @run_units == units_on(latest_run(earlier), counts)
}

proof fn tally_starts(size: Int, counts: [Int]) { claim Tally {}.sums_up([], size, counts) }

proof fn tally_is_exact(tally: Tally, earlier: [Mark], size: Int, counts: [Int], position: Int) {
  require tally.sums_up(earlier, size, counts), 0 <= position <= size
  require position == size or earlier.is_empty() or earlier[earlier.size - 1].position <= position
  claim tally.count_before(position) == count_before(expand(earlier, size), counts, position)
  claim are_tallied(earlier, expand(earlier, size), counts)

  marks.follows_from_mark(earlier, size, counts, earlier.size, position)
}

proof fn tally_moves_on(tally: Tally, earlier: [Mark], mark: Mark, size: Int, counts: [Int]) {
  require tally.sums_up(earlier, size, counts), may_follow(earlier, mark.kind, mark.position)
  require are_tallied([mark], expand(earlier, size), counts)
  claim every next: Tally {
    if next.position == mark.position
        and next.before == mark.before
        and next.units == units_on(mark.plot, counts)
        and next.run_units == (if mark.kind is :run { next.units } else { tally.run_units }) {
      next.sums_up(earlier + [mark], size, counts)
    }
  }

  // A new mark changes no plot before its own position, so the earlier totals stay right.
  marks.one_more_mark(earlier, mark, size, counts)
}
