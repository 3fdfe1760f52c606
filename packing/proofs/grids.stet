part of grids

// Dividing by the two steps gives back a door's floor and column.
proof fn door_divides(grid: Grid, index: Int) {
  spec distance = grid.door(index) - grid.first
  spec column = distance % grid.floor_step / grid.door_step

  require grid.is_valid(), 0 <= index < grid.size

  claim 0 <= distance < 1 << 32
    and distance % grid.floor_step % grid.door_step == 0
    and column < grid.width
  claim distance / grid.floor_step * grid.width + column
    == if index < grid.gap { index } else { index + 1 }

  cell = if index < grid.gap { index } else { index + 1 }
  mul_monotonic(cell % grid.width, grid.width - 1, grid.door_step)
  index_splits(cell % grid.width, 0, grid.door_step)
  index_splits(cell / grid.width, cell % grid.width * grid.door_step, grid.floor_step)
}
