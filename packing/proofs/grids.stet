part of grids
