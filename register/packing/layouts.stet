// A layout is the set of doors in one building. Each is stored once, however many buildings share
// it, as runs of evenly spaced doors: 101 to 104 is one run, and so is 2A to 2F.

part proofs/layouts, proofs/packed_layouts

import bytes { Bytes }
import ../numbers { Number }
import ./bits { Packed }
import ./order

// 0 is the building's own address, with no apartment. The apartments follow in order.
pub type Door = Int where 0 <= it <= numbers.number_codes

pub fn door_of(apartment: Number?) -> Door {
  claim apartment_of(result) == apartment

  if apartment is some(number) { numbers.code_of(number) + 1 } else { 0 }
}

pub fn apartment_of(door: Door) -> Number? {
  if door == 0 { none } else { numbers.number_of(door - 1) }
}

pub fn apartments_of(doors: [Door]) -> List<Number> {
  claim every apartment: Number { result.has(apartment) == doors.has(door_of(apartment)) }
  claim if order.is_rising(doors) { numbers.are_rising(result) }

  doors.filter_map(apartment_of)
}

type Run { first: Size, step: Size, size: Size }

fn Run.door_at(self, index: Int) -> Int { @first + index * @step }

fn Run.index_of(self, door: Door) -> Size? {
  require @step > 0

  // A door between two of the run's steps, or beyond either end, is never found.
  claim if result is some(index) { index < @size and door == @first + index * @step }
  claim every index in 0..@size {
    if door == @first + index * @step { result == index }
  }

  distance = door - @first
  if distance < 0 or distance % @step != 0 or distance / @step >= @size { return none }
  distance / @step
}

pub type Layouts {
  run_totals: Packed,  // For each layout and then for the end, how many runs come before it.
  firsts: Packed,
  steps: Packed,
  door_totals: Packed,  // For each run and then for the end, how many doors come before it.
}

pub Layouts is Bytes

// What the methods below rely on: the totals add up, and each layout's runs follow one another.
pub spec fn Layouts.is_valid(self) -> Bool {
  run_totals = @run_totals.values()
  order.are_totals(run_totals, @size())
    and order.is_rising(run_totals)
    and run_totals[@size()] == @firsts.size
    and @steps.size == @firsts.size
    and order.are_totals(@door_totals.values(), @firsts.size)
    and order.is_rising(@door_totals.values())
    and every layout in 0..@size() { @are_in_order(run_totals[layout], run_totals[layout + 1]) }
}

spec fn Layouts.are_in_order(self, start: Int, end: Int) -> Bool {
  opaque

  0 <= start
    and end <= min(@firsts.size, @steps.size)
    and end < @door_totals.size
    and every run in start..end {
      @steps.values()[run] > 0
        and @last_door(run) <= numbers.number_codes
        and (run == start or @last_door(run - 1) < @firsts.values()[run])
    }
}

spec fn Layouts.last_door(self, run: Int) -> Int {
  require 0 <= run < min(@firsts.size, @steps.size), run + 1 < @door_totals.size

  size = @door_totals.values()[run + 1] - @door_totals.values()[run]
  @firsts.values()[run] + (size - 1) * @steps.values()[run]
}

// The door that has `total` others before it, counting those of every layout.
spec fn Layouts.door(self, total: Int) -> Int {
  opaque

  run = order.owner(@door_totals.values(), total)
  if not (0 <= run < min(@firsts.size, @steps.size)) { return 0 }
  @firsts.values()[run] + (total - @door_totals.values()[run]) * @steps.values()[run]
}

// How many doors come before a layout's.
spec fn Layouts.doors_before(self, layout: Int) -> Int {
  @door_totals.values().get(@run_totals.values().get(layout) else 0) else 0
}

// A layout's doors, with its runs expanded.
pub spec fn Layouts.expanded(self, layout: Int) -> [Int] {
  opaque

  range_list(@doors_before(layout), @doors_before(layout + 1)).map(total => @door(total))
}

// Each layout's doors have to be in order, with at least one and no repeats.
internal fn Layouts.of(layouts: [List<Door>]) -> Layouts {
  proved require every doors in layouts { doors.size > 0 and order.is_rising(doors) }
  claim result.has_just(layouts)

  var runs = List<Run>(), run_totals: List<Int> = [0]
  for _done, doors in layouts {
    invariant are_runs_of(runs, run_totals, layouts[.._done])

    add_runs(doors, edit runs)
    run_totals.push(runs.size)
  }

  packed = Layouts {
    run_totals: Packed.of(run_totals),
    firsts: Packed.of(runs.map(run => run.first)),
    steps: Packed.of(runs.map(run => run.step)),
    door_totals: Packed.totals_of(runs.map(run => run.size)),
  }

  proof packed_runs_read_back(packed, runs, layouts)
  packed
}

pub spec fn Layouts.has_just(self, layouts: [List<Int>]) -> Bool {
  @is_valid()
    and @size() == layouts.size
    and every layout, doors in layouts { @expanded(layout) == doors }
}

inline fn add_runs(doors: [Door], edit runs: List<Run>) {
  proved require order.is_rising(doors)
  claim runs.size >= old runs.size and runs[..old runs.size] == old runs
  claim unrolled(runs[old runs.size..]) == doors
  claim every at in old runs.size..runs.size { runs[at].size > 0 and runs[at].step > 0 }

  var done = 0
  while done < doors.size {
    run = longest_run(doors[done..])
    done += run.size
    runs.push(run)
  }
}

// Any part of a run is a run too, so always taking the longest leaves the fewest.
fn longest_run(doors: [Door]) -> Run {
  proved require order.is_rising(doors)
  claim 0 < result.size <= doors.size and result.step > 0 and result.doors() == doors[..result.size]

  step = if doors.size > 1 { doors[1] - doors[0] } else { 1 }
  var size = 1
  while size < doors.size and doors[size] - doors[size - 1] == step { size += 1 }

  Run { first: doors[0], step, size }
}

pub fn Layouts.door_count(self, layout: Size) -> Size {
  claim layout < @size() and result == @expanded(layout).size

  (start, end) = @run_totals.range(layout)
  @door_totals.at(end) - @door_totals.at(start)
}

// Returns how many of the layout's doors come before this one, or none if it has no such door.
internal fn Layouts.index_of(self, layout: Size, door: Door) -> Size? {
  proved require @is_valid() and layout < @size()
  claim never panics
  claim terminates
  claim order.is_index_of(result, @expanded(layout), door)

  (start, end) = @run_totals.range(layout)
  proof firsts_are_sorted(self, layout)
  run = @firsts.find_range(start, end, door)
  proof only_one_run_has(self, layout, run, door)
  prove every i in @offset(layout, run)..@offset(layout, run + 1) {
    if @expanded(layout)[i] == door { @run(run).index_of(door) == i - @offset(layout, run) }
  }

  @door_totals.at(run) - @door_totals.at(start) + try @run(run).index_of(door)
}

internal fn Layouts.door_at(self, layout: Size, index: Size) -> Door {
  proved require @is_valid() and layout < @size() and index < @expanded(layout).size
  claim never panics
  claim terminates
  claim result == @expanded(layout)[index]

  (start, end) = @run_totals.range(layout)
  total = @door_totals.at(start) + index
  proof size_of_layout(self, layout)
  run = @door_totals.find_range(start, end, total)
  proof door_is(self, layout, run, index)
  prove 0
    <= (total - @door_totals.values()[run]) * @steps.values()[run]
    <= numbers.number_codes - @firsts.values()[run]
  @run(run).door_at(total - @door_totals.at(run))
}

internal fn Layouts.doors(self, layout: Size) -> List<Door> {
  proved require @is_valid() and layout < @size()
  claim result == @expanded(layout)

  (start, end) = @run_totals.range(layout)
  var doors = List<Door>()
  for id in start..end {
    invariant doors.size == @door_totals.values()[id] - @doors_before(layout)

    run = @run(id)
    for index in 0..run.size {
      invariant doors == @expanded(layout)[..doors.size]

      proof door_is(self, layout, id, doors.size)
      doors.push(run.door_at(index))
    }
  }

  doors
}

inline fn Layouts.run(self, run: Size) -> Run {
  (before, after) = @door_totals.range(run)
  Run { first: @firsts.at(run), step: @steps.at(run), size: after - before }
}

pub fn Layouts.size(self) -> Int { @run_totals.size - 1 }

// Whether the other methods can rely on these layouts, which may have come from a file.
pub fn Layouts.is_sound(self) -> Bool {
  claim if result { @is_valid() }

  run_count = @run_totals.checked_total(@size()) else return false
  if @firsts.size != run_count or @steps.size != run_count { return false }
  if @door_totals.checked_total(run_count) is none { return false }

  for layout in 0..@size() {
    (start, end) = @run_totals.range(layout)
    var last_door: i128 = -1
    for id in start..end {
      invariant every done in start..id {
        @steps.values()[done] > 0
          and @last_door(done) <= last_door
          and (done == start or @last_door(done - 1) < @firsts.values()[done])
      }

      run = @run(id)
      if run.step == 0 or run.first <= last_door { return false }
      last_door = i128(run.size - 1) * run.step + run.first
    }

    if last_door > numbers.number_codes { return false }
  }

  true
}
