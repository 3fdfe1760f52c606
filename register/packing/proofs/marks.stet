part of marks

// The plot of the last run.
pub spec fn latest_run(marks: [Mark]) -> Int {
  last = marks.last() else return vacant
  if last.kind is :run { last.plot } else { latest_run(marks[..marks.size - 1]) }
}

// `at` is -1 if there's no run.
pub proof fn latest_run_is(marks: [Mark], at: Int) {
  require -1 <= at < marks.size, at < 0 or marks[at].kind is :run
  require every later in at + 1..marks.size { marks[later].kind is not :run }
  claim latest_run(marks) == if at < 0 { vacant } else { marks[at].plot }

  if at < marks.size - 1 { latest_run_is(marks[..marks.size - 1], at) }
}

pub proof fn plots_are_known(marks: [Mark], position: Int, plot_count: Int) {
  require plot_count > 0, every mark in marks { mark.plot < plot_count }
  claim 0 <= plot_at(marks, position) < plot_count and 0 <= latest_run(marks) < plot_count

  if marks.size > 0 {
    plots_are_known(marks[..marks.size - 1], position, plot_count)
  }
}

proof fn later_marks_dont_count(marks: [Mark], passed: Int, position: Int) {
  require 0 <= passed <= marks.size,
    every at in passed..marks.size { position < marks[at].position }
  claim plot_at(marks, position) == plot_at(marks[..passed], position)

  if passed < marks.size {
    later_marks_dont_count(marks[..marks.size - 1], passed, position)
  }
}

pub proof fn run_goes_on(marks: [Mark], position: Int) {
  require every mark in marks { mark.position < position }
  claim plot_at(marks, position) == latest_run(marks)

  if marks.size > 0 { run_goes_on(marks[..marks.size - 1], position) }
}

// Whether just the first `passed` marks are at or before a position.
pub spec fn are_passed(marks: [Mark], passed: Int, position: Int) -> Bool {
  0 <= passed <= marks.size
    and (passed == 0 or marks[passed - 1].position <= position)
    and (passed == marks.size or position < marks[passed].position)
}

pub spec fn are_in_order(marks: [Mark]) -> Bool {
  opaque

  every j in 0..marks.size {
    every i in 0..j { marks[i].position <= marks[j].position }
  }
}

// From one mark up to the next, the plots are the mark's own and then those of its run.
pub proof fn plots_between_marks(marks: [Mark], size: Int, passed: Int) {
  require are_in_order(marks), 0 <= passed <= marks.size
  claim every at in 0..size {
    if are_passed(marks, passed, at) {
      is_at_mark = passed > 0 and marks[passed - 1].position == at
      expand(marks, size)[at]
        == if is_at_mark { marks[passed - 1].plot } else { latest_run(marks[..passed]) }
    }
  } by {
    // Past the last mark, a plot is of the latest run's kind.
    if passed == 0 or marks[passed - 1].position < at { run_goes_on(marks[..passed], at) }
  }
}

// A position's plot and running total follow from the last mark that's no later, and its run.
pub proof fn follows_from_mark(
  marks: [Mark],
  size: Int,
  counts: [Int],
  passed: Int,
  position: Int,
) {
  spec before = count_before(expand(marks, size), counts, position)
  spec mark = marks[passed - 1]
  spec run = latest_run(marks[..passed])

  require are_tallied(marks, expand(marks, size), counts)
  require 0 <= position <= size, are_passed(marks, passed, position)

  claim if passed == 0 { plot_at(marks, position) == vacant and before == 0 }
  claim if passed > 0 and mark.position == position {
    plot_at(marks, position) == mark.plot and before == mark.before
  }

  claim if passed > 0 and mark.position < position {
    plot_at(marks, position) == run
      and before
        == mark.before
          + units_on(mark.plot, counts)
          + (position - mark.position - 1) * units_on(run, counts)
  }

  start = if passed == 0 { 0 } else { marks[passed - 1].position + 1 }
  prove every at in start..position + 1 { plot_at(marks, at) == latest_run(marks[..passed]) } by {
    run_goes_on(marks[..passed], at)
  }

  if passed > 0 { later_marks_dont_count(marks, passed, start - 1) }
}

pub proof fn one_more_mark(marks: [Mark], mark: Mark, size: Int, counts: [Int]) {
  require are_tallied(marks, expand(marks, size), counts)
  require marks.is_empty() or marks[marks.size - 1].is_before(mark)
  require are_tallied([mark], expand(marks, size), counts)
  claim are_tallied(marks + [mark], expand(marks + [mark], size), counts)

  (row, longer) = (expand(marks, size), expand(marks + [mark], size))
  prove every at in 0..mark.position { longer[at] == row[at] }
}

// Whether the marks give the first `end` plots of an expanded street, and none is beyond those.
pub spec fn give_start_of(marks: [Mark], row: [Int], counts: [Int], end: Int) -> Bool {
  opaque

  0 <= end <= row.size
    and are_tallied(marks, row, counts)
    and (every mark in marks { mark.position < end })
    and every at in 0..end { plot_at(marks, at) == row[at] }
}

pub proof fn mark_gives_more(marks: [Mark], mark: Mark, row: [Int], counts: [Int]) {
  require give_start_of(marks, row, counts, mark.position), are_tallied([mark], row, counts)
  require row[mark.position] == mark.plot
  claim give_start_of(marks + [mark], row, counts, mark.position + 1)
}

pub proof fn run_gives_more(marks: [Mark], row: [Int], counts: [Int], start: Int, end: Int) {
  require give_start_of(marks, row, counts, start), 0 <= start <= end <= row.size
  require every at in start..end { row[at] == latest_run(marks) }
  claim give_start_of(marks, row, counts, end)

  prove every at in start..end { plot_at(marks, at) == row[at] } by { run_goes_on(marks, at) }
}

// The last mark that covers a position, or -1.
pub spec fn last_covering(marks: [Mark], position: Int) -> Int {
  claim -1 <= result < marks.size and (result < 0 or marks[result].covers(position))
  claim every later in result + 1..marks.size { not marks[later].covers(position) }
  claim plot_at(marks, position) == if result < 0 { vacant } else { marks[result].plot }

  last = marks.last() else return -1
  if last.covers(position) {
    marks.size - 1
  } else {
    last_covering(marks[..marks.size - 1], position)
  }
}

// Where one of the marks of a kind is among them all.
pub spec fn place_of(marks: [Mark], kind: Kind, rank: Int) -> Int {
  require 0 <= rank < of_kind(marks, kind).size
  claim 0 <= result < marks.size and marks[result] == of_kind(marks, kind)[rank]
  claim marks[result].kind == kind

  earlier = marks[..marks.size - 1]
  if rank < of_kind(earlier, kind).size { place_of(earlier, kind, rank) } else { earlier.size }
}

// Where a mark is among those of its kind.
pub spec fn rank_of(marks: [Mark], place: Int) -> Int {
  require 0 <= place < marks.size
  claim of_kind(marks, marks[place].kind).get(result) == marks[place]

  earlier = marks[..marks.size - 1]
  if place < earlier.size {
    rank_of(earlier, place)
  } else {
    of_kind(earlier, marks[place].kind).size
  }
}

pub proof fn places_rise(marks: [Mark], kind: Kind, first: Int, second: Int) {
  require 0 <= first < second < of_kind(marks, kind).size
  claim place_of(marks, kind, first) < place_of(marks, kind, second)

  earlier = marks[..marks.size - 1]
  if second < of_kind(earlier, kind).size { places_rise(earlier, kind, first, second) }
}

pub proof fn sound_plan_is_in_range(plan: Plan, counts: [Int]) {
  require plan.is_sound(counts), plan.total > 0
  claim plan.is_in_range()

  if plan.marks.is_empty() {
    follows_from_mark(plan.marks, plan.sides.size(), counts, 0, plan.sides.size())
  }
}
