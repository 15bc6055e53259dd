// The map is a rectangle of square cells, numbered in rows from the northwest corner.

pub const width = 224
pub const height = 112
pub const cell_count = width * height
pub const cell_km = 15

pub type Cell = Int where 0 <= it < cell_count
pub type Column = Int where 0 <= it < width
pub type Row = Int where 0 <= it < height

// The sides of a cell are numbered west, east, north and south.
pub type Side = Int where 0 <= it < 4

// Heights and depths are whole millimeters, so that moving some never rounds any away.
pub const meter = 1000

pub fn cell_at(x: Column, y: Row) -> Cell {
  claim column(result) == x and row(result) == y

  y * width + x
}

pub fn column(cell: Cell) -> Column { cell % width }
pub fn row(cell: Cell) -> Row { cell / width }

// Whether a cell is at least this many cells in from every edge of the map.
pub spec fn is_inside(cell: Cell, margin: Int) -> Bool {
  margin <= column(cell) < width - margin and margin <= row(cell) < height - margin
}

pub fn is_on_rim(cell: Cell) -> Bool {
  claim result == not is_inside(cell, 1)

  column(cell) == 0 or column(cell) == width - 1 or row(cell) == 0 or row(cell) == height - 1
}

// Whether two cells share a side. Cells that only touch at a corner don't.
pub spec fn are_neighbors(a: Cell, b: Cell) -> Bool {
  (column(a) - column(b)).abs() + (row(a) - row(b)).abs() == 1
}

// The cell across this side. At the edge of the map there's none, and it's the cell itself.
pub fn neighbor(cell: Cell, side: Side) -> Cell {
  claim result == cell or are_neighbors(cell, result)

  match side {
    0 if column(cell) > 0 => cell - 1
    1 if column(cell) < width - 1 => cell + 1
    2 if cell >= width => cell - width
    3 if cell < cell_count - width => cell + width
    else => cell
  }
}

pub proof fn every_neighbor_has_a_side(a: Cell, b: Cell) {
  require are_neighbors(a, b)
  claim b == neighbor(a, 0) or b == neighbor(a, 1) or b == neighbor(a, 2) or b == neighbor(a, 3)
}

pub proof fn neighbors_are_mutual(cell: Cell) {
  claim every side: Side {
    any back: Side { neighbor(neighbor(cell, side), back) == cell }
  }
}

pub fn distance_squared(a: Cell, b: Cell) -> Int {
  (across, down) = (column(a) - column(b), row(a) - row(b))
  across * across + down * down
}
