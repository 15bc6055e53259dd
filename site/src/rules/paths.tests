import ./grid { cell_at }

// A mask whose northwest corner is drawn here, with a dot for each open cell. The rest is closed.
fn mask_of(rows: [Str]) -> Mask {
  var open = List.filled(cell_count, false)
  for y, line in rows {
    for x, mark in line.bytes { open[cell_at(x, y)] = mark == '.' }
  }

  open
}

test "a path goes round a wall" {
  search = Search(mask_of([".#.", ".#.", "..."]), cell_at(2, 0))
  steps = [(0, 0), (0, 1), (0, 2), (1, 2), (2, 2), (2, 1), (2, 0)]
  expect search.path_from(cell_at(0, 0)) == some(steps.map(((x, y)) => cell_at(x, y)))
}

test "cells that touch only at a corner aren't joined" {
  expect Search(mask_of([".#", "#."]), cell_at(0, 0)).path_from(cell_at(1, 1)) is none
}

test "a closed cell isn't joined even to itself" {
  expect not Search(mask_of(["#."]), cell_at(0, 0)).reaches(cell_at(0, 0))
  expect not Search(mask_of(["#."]), cell_at(0, 0)).reaches(cell_at(1, 0))
}

test "a search doesn't wrap round the edge of the map" {
  open = List.filled_by(cell_count, cell => grid.column(cell) != 100)
  search = Search(open, cell_at(0, 5))
  expect search.reaches(cell_at(99, grid.height - 1))
  expect not search.reaches(cell_at(grid.width - 1, 4))
}

test "over open ground, a path is shortest and keeps to the straight line" {
  search = Search(List.filled(cell_count, true), cell_at(70, 40))
  path = search.path_from(cell_at(10, 10)) else panic("it's all open")
  expect path.size == 60 + 30 + 1
  expect path.all(cell => (grid.column(cell) - 10 - 2 * (grid.row(cell) - 10)).abs() <= 2)
}
