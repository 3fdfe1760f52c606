// A layout is the set of doors in one building. Each is stored once, however many buildings share
// it, as runs of evenly spaced doors: 101 to 104 is one run, and so is 2A to 2F.

import bytes { Bytes }
import ./bits { Packed }
import ./numbers { Number }

// 0 is the building's own address, with no apartment. The apartments follow in order.
pub type Door = Int where 0 <= it <= numbers.number_codes

pub fn door_of(apartment: Number?) -> Door {
  claim apartment_of(result) == apartment

  if apartment is some(number) { numbers.code_of(number) + 1 } else { 0 }
}

pub fn apartment_of(door: Door) -> Number? {
  if door == 0 { none } else { numbers.number_of(door - 1) }
}

type Run { first: Size, step: Size, size: Size }

fn Run.door_at(self, index: Int) -> Int { @first + index * @step }

fn Run.index_of(self, door: Door) -> Size? {
  require @step > 0

  // A door between two of the run's steps, or beyond either end, is never found.
  claim if result is some(index) { index < @size and door == @first + index * @step }
  claim every index in 0..@size {
    if door == @first + index * @step { result == index }
  }

  distance = door - @first
  if distance < 0 or distance % @step != 0 or distance / @step >= @size { return none }
  distance / @step
}

pub type Layouts {
  run_totals: Packed,  // For each layout and then for the end, how many runs come before it.
  firsts: Packed,
  steps: Packed,
  door_totals: Packed,  // For each run and then for the end, how many doors come before it.
}

pub Layouts is Bytes

// Each layout's doors have to be in order, with at least one and no repeats.
pub fn Layouts.of(layouts: [List<Door>]) -> Layouts {
  var runs = List<Run>(), run_totals: List<Int> = [0]
  for doors in layouts {
    var done = 0
    while done < doors.size {
      run = longest_run(doors[done..])
      done += run.size
      runs.push(run)
    }

    run_totals.push(runs.size)
  }

  Layouts {
    run_totals: Packed.of(run_totals),
    firsts: Packed.of(runs.map(run => run.first)),
    steps: Packed.of(runs.map(run => run.step)),
    door_totals: Packed.totals_of(runs.map(run => run.size)),
  }
}

// Any part of a run is a run too, so always taking the longest leaves the fewest.
fn longest_run(doors: [Door]) -> Run {
  step = if doors.size > 1 { doors[1] - doors[0] } else { 1 }
  var size = 1
  while size < doors.size and doors[size] - doors[size - 1] == step { size += 1 }
  Run { first: doors[0], step, size }
}

pub fn Layouts.door_count(self, layout: Size) -> Size {
  (start, end) = @run_totals.range(layout)
  @door_totals.at(end) - @door_totals.at(start)
}

// Returns how many of the layout's doors come before this one, or none if it has no such door.
pub fn Layouts.index_of(self, layout: Size, door: Door) -> Size? {
  (start, end) = @run_totals.range(layout)
  run = @firsts.find_range(start, end, door)
  @door_totals.at(run) - @door_totals.at(start) + try @run(run).index_of(door)
}

pub fn Layouts.door_at(self, layout: Size, index: Size) -> Door {
  (start, end) = @run_totals.range(layout)
  total = @door_totals.at(start) + index
  run = @door_totals.find_range(start, end, total)
  @run(run).door_at(total - @door_totals.at(run))
}

pub fn Layouts.doors(self, layout: Size) -> List<Door> {
  (start, end) = @run_totals.range(layout)
  var doors = List<Door>()
  for id in start..end {
    run = @run(id)
    for index in 0..run.size { doors.push(run.door_at(index)) }
  }

  doors
}

inline fn Layouts.run(self, run: Size) -> Run {
  (before, after) = @door_totals.range(run)
  Run { first: @firsts.at(run), step: @steps.at(run), size: after - before }
}

pub fn Layouts.size(self) -> Int { @run_totals.size - 1 }

// Whether the other methods can rely on these layouts, which may have come from a file.
pub fn Layouts.is_sound(self) -> Bool {
  run_count = @run_totals.checked_total(@size()) else return false
  if @firsts.size != run_count or @steps.size != run_count { return false }
  if @door_totals.checked_total(run_count) is none { return false }

  for layout in 0..@size() {
    (start, end) = @run_totals.range(layout)
    var last_door: i128 = -1
    for id in start..end {
      run = @run(id)
      if run.step == 0 or run.first <= last_door { return false }
      last_door = i128(run.size - 1) * run.step + run.first
    }

    if last_door > numbers.number_codes { return false }
  }

  true
}
