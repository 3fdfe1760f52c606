// Most layouts are a grid: floors that are evenly spaced, each with the same run of doors, and at
// most one door missing. A grid finds a door by two divisions, with no search.

import ./layouts { Door }
import ./order

// A larger layout is left as runs, since recognizing a grid means listing its doors.
pub const max_size = 1000

pub type Grid {
  first: u32,
  floor_step: u32,
  door_step: u32,
  width: u16,  // How many doors a floor has.
  gap: u16,    // The cell that has no door. It's `size` if they all have one.
  pub readonly size: u16,
} where floor_step > 0 and door_step > 0 and width > 0

pub const empty = Grid { first: 0, floor_step: 1, door_step: 1, width: 1, gap: 0, size: 0 }

// Each floor ends before the next starts, and every door's number fits in 32 bits.
pub spec fn Grid.is_valid(self) -> Bool {
  (@width - 1) * @door_step < @floor_step and every index in 0..@size { @door(index) < 1 << 32 }
}

// The door that has `index` others before it.
pub spec fn Grid.door(self, index: Int) -> Int {
  opaque

  cell = if index < @gap { index } else { index + 1 }
  @first + cell / @width * @floor_step + cell % @width * @door_step
}

pub spec fn Grid.has_just(self, doors: [Int]) -> Bool {
  @is_valid()
    and @size == doors.size
    and every index in 0..doors.size { @door(index) == doors[index] }
}

// Returns a grid with exactly these doors, which have to be in order, if it finds one.
internal fn Grid.of(doors: [Door]) -> Grid? {
  require 0 < doors.size <= max_size
  proved require order.is_rising(doors)
  claim if result is some(grid) { grid.has_just(doors) }

  if u32.of(doors[doors.size - 1]) is none { return none }
  step = if doors.size > 1 { doors[1] - doors[0] } else { 1 }
  var width = 1
  while width < doors.size and doors[width] - doors[width - 1] == step {
    invariant 1 <= width <= doors.size and doors[width - 1] == doors[0] + (width - 1) * step

    width += 1
  }

  // Either the doors are one run, as if each had a floor, or the first run is the first floor.
  fit(doors, 1, step, 1) else fit(doors, width, try doors.get(width) - doors[0], step)
}

fn fit(doors: [Door], width: Size, floor_step: Size, door_step: Size) -> Grid? {
  proved require (width - 1) * door_step < floor_step, every door in doors { door < 1 << 32 }
  claim if result is some(found) { found.has_just(doors) }

  var grid = Grid {
    first: u32(doors[0]),
    floor_step: u32(floor_step),
    door_step: u32(door_step),
    width: u16(width),
    gap: u16(doors.size),
    size: u16(doors.size),
  }

  for index, door in doors {
    invariant every done in 0..index { grid.door(done) == doors[done] }

    if grid.door_at(index) == door { continue }
    if grid.gap < index { return none }
    grid.gap = u16(index)
    if grid.door_at(index) != door { return none }
  }

  grid
}

pub inline fn Grid.door_at(self, index: Int) -> Size {
  require 0 <= index < @size
  claim result == @door(index)

  cell = u32(index) + u32(Int(index >= @gap))
  Int(@first) + Int(cell / @width) * @floor_step + Int(cell % @width) * @door_step
}

// Returns how many of the grid's doors come before this one, or none if it has no such door.
pub inline fn Grid.index_of(self, door: Door) -> Size? {
  // A door between two cells, in the gap or beyond either end is never found.
  claim if result is some(index) { index < @size and @door(index) == door }

  // Each of its doors is found.
  claim every index in 0..@size {
    if @is_valid() and @door(index) == door { result == index }
  }

  distance = try u32.of(door - @first)
  within_floor = distance % @floor_step
  column = within_floor / @door_step
  cell = Int(distance / @floor_step) * @width + column
  index = cell - Int(cell > @gap)
  is_door = (within_floor % @door_step == 0) & (column < @width) & (cell != @gap) & (index < @size)
  if is_door { index } else { none }
}
