// A street whose marks each fit in one 32-bit word, as nearly all do. It has the same runs, gaps
// and exceptions as its saved form, but a search compares 16 of them at once, with no branch.
//
// From its highest bit down, a word has a mark's position, its running total, its plot id, and a 1
// if it starts a run. The first two are as wide as in the saved form, and the id gets what's left.

part proofs/words

import masks
import ../offers { Offers, View }
import ./bits
import ./marks { Kind, Mark, Plan, Spot, are_tallied, expand, latest_run }
import ./plots { vacant }
import ./shapes { Shapes }
import ./sides { Sides }
import ./tallies

// One 64-bit mask has a bit for each mark.
const max_count = 63
const word_size = 4
const block_size = 16

// A search reads whole blocks, so this many bytes have to be readable from the first word on.
pub const reach = (max_count + 1) * word_size

pub type Count = Int where 0 <= it <= max_count
type Shift = Int where 0 <= it < 32

pub spec fn is_small(plan: Plan) -> Bool {
  plan.marks.size <= max_count
    and plan.total < 1 << 31
    and total_shift_of(plan) > 0
    and every mark in plan.marks {
      mark.plot < 1 << (total_shift_of(plan) - 1)
        and (mark.kind is not :exception or mark.plot != vacant)
    }
}

spec fn position_shift_of(plan: Plan) -> Int { 32 - u64(plan.sides.size()).bit_width() }
spec fn total_shift_of(plan: Plan) -> Int { position_shift_of(plan) - u64(plan.total).bit_width() }

pub fn fits(plan: Plan) -> Bool {
  claim if result { is_small(plan) }

  // A file may have a vacant exception, which a word couldn't tell from a gap.
  var plots = 0, has_vacant_exception = false
  for _at, mark in plan.marks {
    invariant plots >= 0 and every done in 0.._at { plan.marks[done].plot <= plots }
    invariant has_vacant_exception or every done in 0.._at {
      plan.marks[done].kind is not :exception or plan.marks[done].plot != vacant
    }

    plots |= mark.plot
    has_vacant_exception =
      has_vacant_exception | ((mark.kind is :exception) & (mark.plot == vacant))
  }

  width = bits.width_of(plan.sides.size()) + bits.width_of(plan.total) + bits.width_of(plots)
  plan.marks.size <= max_count and width < 32 and not has_vacant_exception
}

pub inline fn byte_size(count: Count) -> Size { count * word_size }

// Whether the bytes start with a word for each of the plan's marks.
pub spec fn has_words(bytes: [u8], plan: Plan) -> Bool {
  opaque

  (position_shift, total_shift) = (position_shift_of(plan), total_shift_of(plan))
  0 < total_shift <= position_shift < 32
    and word_size * plan.marks.size <= bytes.size
    and every at, mark in plan.marks {
      mark_in(bytes.load_le32(word_size * at), position_shift, total_shift) == mark
    }
}

spec fn mark_in(word: u32, position_shift: Shift, total_shift: Shift) -> Mark {
  before = (word & ((u32(1) << position_shift) - 1)) >> total_shift
  plot = (word & ((u32(1) << total_shift) - 1)) >> 1
  kind: Kind = if word & 1 == 1 { :run } else if plot == vacant { :gap } else { :exception }
  Mark { kind, position: word >> position_shift, plot, before }
}

// Appends the marks of a plan that fits.
pub fn write(plan: Plan, edit bytes: List<u8>) {
  claim bytes.size == old bytes.size + word_size * plan.marks.size
    and bytes[..old bytes.size] == old bytes
  claim if is_small(plan) and plan.is_in_range() { has_words(bytes[old bytes.size..], plan) }

  position_shift = 32 - bits.width_of(plan.sides.size())
  total_shift = position_shift - bits.width_of(plan.total)
  bytes.put_le32s(plan.marks, mark => word_of(mark, position_shift, total_shift))
  proof if is_small(plan) and plan.is_in_range() {
    words_are_written(bytes[old bytes.size..], plan)
  }
}

inline fn word_of(mark: Mark, position_shift: Int, total_shift: Int) -> u32 {
  place = (mark.position << position_shift) | (mark.before << total_shift)
  u32(place | (mark.plot << 1) | Int(mark.kind is :run))
}

// A view of what `write` wrote.
pub type Words {
  bytes: [u8],
  count: Count,
  pub readonly sides: Sides,
  position_shift: Shift,
  total_shift: Shift,
} where bytes.size == reach

pub inline fn Words.read(bytes: [u8], count: Count, sides: Sides, total_width: Int) -> Words {
  position_shift = 32 - bits.width_of(sides.size())
  total_shift = position_shift - total_width
  Words { bytes: bytes[..reach], count, sides, position_shift, total_shift }
}

inline fn Words.word(self, index: Count) -> u32 { @bytes.load_le32(index * word_size) }

inline fn Words.position_in(self, word: u32) -> u32 { word >> @position_shift }

inline fn Words.before_in(self, word: u32) -> u32 {
  (word & ((u32(1) << @position_shift) - 1)) >> @total_shift
}

inline fn Words.plot_in(self, word: u32) -> u32 { (word & ((u32(1) << @total_shift) - 1)) >> 1 }

spec fn Words.mark_in(self, word: u32) -> Mark { mark_in(word, @position_shift, @total_shift) }

pub spec fn Words.marks(self) -> [Mark] {
  opaque

  claim result.size == @count
  claim every index in 0..@count { result[index] == @mark_in(@word(index)) }

  range_list(0, @count).map(index => @mark_in(@word(index)))
}

// The expanded street that the words stand for.
pub spec fn Words.row(self) -> [Int] { expand(@marks(), @sides.size()) }

pub spec fn Words.is_sound(self, counts: [Int]) -> Bool {
  opaque

  are_tallied(@marks(), @row(), counts) and tallies.count_all(@row(), counts) < 1 << 31
}

// Makes `plan` the one that was written.
pub fn Words.read_plan(self, total: Size, edit plan: Plan) {
  claim plan.sides == @sides and plan.total == total and plan.marks == @marks()

  (plan.sides, plan.total) = (@sides, total)
  plan.marks.clear()
  for index in 0..@count {
    word = @word(index)
    plot = @plot_in(word)
    kind: Kind = if word & 1 == 1 { :run } else if plot == vacant { :gap } else { :exception }
    plan.marks.push(Mark { kind, position: @position_in(word), plot, before: @before_in(word) })
  }
}

// `passed` is how many marks are early, and `runs` has a bit for each mark that starts a run.
type Search { passed: Count, runs: u64 }

spec fn Words.are_runs(self, mask: u64) -> Bool {
  opaque

  every index in 0..@count { has_bit(mask, index) == (@marks()[index].kind is :run) }
}

// The early marks have to come first.
inline fn Words.search(self, is_early: fn(u32) -> Bool) -> Search {
  claim result.passed <= @count and @are_runs(result.runs)
  claim result.passed == 0 or is_early(@word(result.passed - 1))
  claim result.passed == @count or not is_early(@word(result.passed))

  var early = u64(masks.bitmask_x16(lane => is_early(@word(lane))))
  var runs = u64(masks.bitmask_x16(lane => @word(lane) & 1 == 1))
  if @count > block_size {
    early = masks.bitmask_x64(lane => is_early(@word(lane)))
    runs = masks.bitmask_x64(lane => @word(lane) & 1 == 1)
  }

  proof first_zero(early, @count)
  Search { passed: (~early | (u64(1) << @count)).trailing_zeros(), runs }
}

// The plot of the latest run among the marks that were passed.
inline fn Words.run_plot(self, search: Search) -> u32 {
  claim if search.passed <= @count and @are_runs(search.runs) {
    result == latest_run(@marks()[..search.passed])
  } by {
    last_run(self, search)
  }

  runs = search.runs & ((u64(1) << search.passed) - 1)
  plot = @plot_in(@word((runs | 1).bit_width() - 1))
  if runs == 0 { vacant } else { plot }
}

// Returns the spot at a position on the street.
internal inline fn Words.spot_at(self, position: Size, shapes: Shapes) -> Spot {
  proved require @is_sound(shapes.counts()) and position < @sides.size()
  claim never panics
  claim terminates

  // It has the expanded street's plot and running total, even in the middle of a run.
  claim result.position == position and result.is_in(@row(), shapes.counts())

  target = u32(position)
  search = @search(word => @position_in(word) <= target)
  proof stays_in_range(self, shapes.counts(), search.passed, position)
  proof marks.follows_from_mark(@marks(), @sides.size(), shapes.counts(), search.passed, position)
  if search.passed == 0 { return Spot { position, plot: vacant, before: 0 } }

  mark = @word(search.passed - 1)
  steps = position - @position_in(mark)
  (own_plot, run_plot) = (@plot_in(mark), @run_plot(search))
  plot = if steps == 0 { own_plot } else { run_plot }

  // At the mark itself, the last two terms cancel.
  before = @before_in(mark) + shapes.unit_count(own_plot) + (steps - 1) * shapes.unit_count(plot)
  Spot { position, plot, before }
}

// Returns the spot of the address that has `index` of the street's addresses before it.
internal inline fn Words.spot_of(self, index: Size, shapes: Shapes) -> Spot {
  proved require @is_sound(shapes.counts()) and index < tallies.count_all(@row(), shapes.counts())
  claim never panics
  claim terminates
  claim result.position == tallies.position_with(@row(), shapes.counts(), index)
  claim result.is_in(@row(), shapes.counts())

  target = u32(index)
  search = @search(word => @before_in(word) <= target)
  spec position = tallies.position_with(@row(), shapes.counts(), index)
  proof {
    totals_pass_same_marks(self, shapes.counts(), search.passed, index)
    stays_in_range(self, shapes.counts(), search.passed, position)
    marks.follows_from_mark(@marks(), @sides.size(), shapes.counts(), search.passed, position)
  }

  mark = @word(search.passed - 1)
  (own_plot, run_plot) = (@plot_in(mark), @run_plot(search))
  prove search.passed > 0
    and own_plot == @marks()[search.passed - 1].plot
    and own_plot < shapes.size()
  after_mark = @before_in(mark) + shapes.unit_count(own_plot)
  plot = if index < after_mark { own_plot } else { run_plot }

  // Taking the mark for a plot of the same kind, this is where that would start.
  units = shapes.unit_count(plot)
  start = after_mark - units
  proof {
    offset = index - tallies.count_before(@row(), shapes.counts(), position)
    prove plot == @row()[position]
    division_is_unique(index - start, units, position - @position_in(mark), offset)
  }

  steps = Int(u32(index - start) / u32(units))
  Spot { position: @position_in(mark) + steps, plot, before: start + steps * units }
}

// Fills `offered` with the closest houses on the typed number's side, or with all that there are.
internal inline fn Words.offer_closest(self, shapes: Shapes, edit offered: Offers) {
  spec view = View { typed: old offered.typed, sides: @sides, row: @row(), shapes }

  proved require @is_sound(shapes.counts()) and offered.houses.is_empty()
  claim offered.count == old offered.count and offered.are_complete(view)

  (start, end) = @sides.range(offered.typed.digits)
  target = start + Int(offered.typed.digits / 2)  // This may be past the end of the side.
  split = u32(min(target, end))
  search = @search(word => @position_in(word) < split)

  var below = Walk { position: Int(split) - 1, search }, above = Walk { position: split, search }
  @walk_down(edit below, start)
  @walk_up(edit above, end)
  spec var reached = 0  // Every house that's fewer steps away than this has been offered.
  while below.position >= start or above.position < end {
    invariant below.position < start or below.plot == @row()[below.position]
    invariant above.position >= end or above.plot == @row()[above.position]
    invariant offered.reach(view, reached)
      and view.are_next(below.position, above.position, reached)

    proof offers.search_goes_on(offered, view, below.position, above.position, reached)
    down = if below.position >= start { target - below.position } else { sides.max_side_size }
    up = if above.position < end { above.position - target } else { sides.max_side_size }
    lower = if down <= up { shapes.letters(below.plot) } else { 0 }
    upper = if up <= down { shapes.letters(above.plot) } else { 0 }
    offered.add(2 * min(down, up), lower, upper, proof_only(view))
    if offered.is_full() { return }

    spec reached = min(down, up) + 1
    if down <= up {
      below.position -= 1
      @walk_down(edit below, start)
    }

    if up <= down {
      above.position += 1
      @walk_up(edit above, end)
    }
  }

  proof offers.search_goes_on(offered, view, below.position, above.position, reached)
}

// A position, its plot, and the marks at or before it.
type Walk { position: Int, plot: u32 = vacant, search: Search }

// Whether none of the marks that a walk has yet to pass is at or before its position.
spec fn Words.can_walk_down(self, walk: Walk) -> Bool {
  passed = walk.search.passed
  @are_runs(walk.search.runs)
    and passed <= @count
    and walk.position < @sides.size()
    and (passed == @count or walk.position < @marks()[passed].position)
}

// Whether none of the marks that it has passed is after its position.
spec fn Words.can_walk_up(self, walk: Walk) -> Bool {
  passed = walk.search.passed
  @are_runs(walk.search.runs)
    and passed <= @count
    and walk.position >= 0
    and (passed == 0 or @marks()[passed - 1].position <= walk.position)
}

// Moves to the last occupied position that's no later, or else to one before `start`.
inline fn Words.walk_down(self, edit walk: Walk, start: Size) {
  proved require marks.are_in_order(@marks()) and @can_walk_down(walk)
  claim @can_walk_down(walk) and walk.position <= old walk.position
  claim walk.position < start or walk.plot == @row()[walk.position]
  claim every at in max(walk.position + 1, start)..old walk.position + 1 { @row()[at] == vacant }

  while walk.position >= start {
    invariant @can_walk_down(walk) and walk.position <= old walk.position
    invariant every at in max(walk.position + 1, start)..old walk.position + 1 {
      @row()[at] == vacant
    }

    proof marks.plots_between_marks(@marks(), @sides.size(), walk.search.passed)
    if walk.search.passed == 0 {
      walk.position = -1
      return
    }

    mark = @word(walk.search.passed - 1)
    mark_position = Int(@position_in(mark))
    if mark_position > walk.position {
      walk.search.passed -= 1
      continue
    }

    walk.plot = if mark_position == walk.position { @plot_in(mark) } else { @run_plot(walk.search) }
    if walk.plot != vacant { return }
    walk.position = min(mark_position, walk.position - 1)
  }
}

// Moves to the first occupied position that's no earlier, or else to one at or beyond `end`.
inline fn Words.walk_up(self, edit walk: Walk, end: Size) {
  proved require marks.are_in_order(@marks()) and @can_walk_up(walk) and end <= @sides.size()
  claim @can_walk_up(walk) and walk.position >= old walk.position
  claim walk.position >= end or walk.plot == @row()[walk.position]
  claim every at in old walk.position..min(walk.position, end) { @row()[at] == vacant }

  while walk.position < end {
    proof marks.plots_between_marks(@marks(), @sides.size(), walk.search.passed)
    passed = walk.search.passed
    next_mark = if passed < @count { Int(@position_in(@word(passed))) } else { end }
    if next_mark <= walk.position {
      walk.search.passed += 1
      continue
    }

    is_at_mark = passed > 0 and @position_in(@word(passed - 1)) == walk.position
    walk.plot = if is_at_mark { @plot_in(@word(passed - 1)) } else { @run_plot(walk.search) }
    if walk.plot != vacant { return }
    walk.position = if is_at_mark { walk.position + 1 } else { next_mark }
  }
}
