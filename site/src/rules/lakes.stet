// Lets the water in each basin run downhill until it's at rest.
import ./grid { Cell, Side, cell_count, neighbor }
import ./paths { Mask }

// A height or a depth for each cell. While water is on its way, one cell may have all of a basin's.
pub type Levels = List<Int> where it.size == cell_count
pub type Amounts = List<Size> where it.size == cell_count

// A cell's floor is its ground and its ice. It's in a basin if that's below its brim.
pub data Basins { floors: Levels, brims: Levels }

fn Basins.has(self, cell: Cell) -> Bool { @floors[cell] < @brims[cell] }

pub spec fn total_in(region: Mask, amount: fn(Cell) -> Int) -> Int {
  range_list(0, cell_count).sum(cell => if region[cell] { amount(cell) } else { 0 })
}

// Whether a region has all of each basin, or none of it.
pub spec fn splits_none(basin_cells: Mask, region: Mask) -> Bool {
  every cell: Cell {
    every side: Side {
      beside = neighbor(cell, side)
      if basin_cells[cell] and basin_cells[beside] { region[cell] == region[beside] }
    }
  }
}

// Moves the water in the basins to where it comes to rest. None of it may stand above its brim.
pub fn level(edit depths: Amounts, basins: Basins) {
  // Water is at rest up to these levels, and whatever stands above them is loose. At first all of
  // it is, and runs to the bottom of its slope.
  var levels: Levels = basins.floors
  for cell in 0..cell_count {
    if basins.has(cell) and depths[cell] > 0 {
      amount = replace(edit depths[cell], 0)
      depths[bottom_from(basins, levels, cell)] += amount
    }
  }

  var due = Set<Cell>()
  for cell in 0..cell_count {
    if is_heaped(basins, depths, levels, cell) { due.add(cell) }
  }

  // A pool that another has overflowed into waits for the next round. So the small ones fill first,
  // and a large one isn't spread again for each that it meets.
  while due.size > 0 {
    var fed = Set<Cell>()
    for cell in due {
      if fed.has(cell) or not is_heaped(basins, depths, levels, cell) { continue }
      pool = Pool.around(basins, depths, levels, cell)
      if pool.fill(edit depths, edit levels, basins) is some(bottom) { fed.add(bottom) }
    }

    due = fed
  }
}

// Water seldom shares out evenly, so a cell may keep one loose millimeter.
fn is_heaped(basins: Basins, depths: Amounts, levels: Levels, cell: Cell) -> Bool {
  basins.has(cell) and basins.floors[cell] + depths[cell] > levels[cell] + 1
}

// Where the steepest way down from a cell ends.
fn bottom_from(basins: Basins, levels: Levels, start: Cell) -> Cell {
  var here = start
  loop {
    var lowest = here
    for side in 0..4 {
      there = neighbor(here, side)
      if basins.has(there) and levels[there] < levels[lowest] { lowest = there }
    }

    if lowest == here { return here }
    here = lowest
  }
}

// Cells whose water would fill them all to one level, with some to spare. That runs off by the
// outlet, and if there's none it's less than a millimeter for each cell.
data Pool { cells: List<Cell>, level: Int, spare: Size, outlet: Cell? = none }

// Spreads from a cell to the lowest on its shore, for as long as the water that it has gathered can
// rise that far, or until the ground falls away.
fn Pool.around(basins: Basins, depths: Amounts, levels: Levels, start: Cell) -> Pool {
  var cells = List<Cell>(), level = levels[start], spare = 0
  var shore = Heap<Cell>(), seen = Set<Cell>()
  shore.push(start, (a, b) => levels[a] < levels[b])
  seen.add(start)
  while shore.pop((a, b) => levels[a] < levels[b]) is some(here) {
    if levels[here] < level { return Pool { cells, level, spare, outlet: here } }
    needed = (levels[here] - level) * cells.size
    if needed > spare { break }

    level = levels[here]
    spare += basins.floors[here] + depths[here] - level - needed
    cells.push(here)
    for side in 0..4 {
      there = neighbor(here, side)
      if basins.has(there) and not seen.has(there) {
        shore.push(there, (a, b) => levels[a] < levels[b])
        seen.add(there)
      }
    }
  }

  Pool { level: level + spare / cells.size, spare: spare % cells.size, cells }
}

// Brings the pool to its level, and says where its spare water has run to, if it has an outlet.
fn Pool.fill(self, edit depths: Amounts, edit levels: Levels, basins: Basins) -> Cell? {
  for k, cell in @cells {
    odd = if @outlet is none and k < @spare { 1 } else { 0 }
    (levels[cell], depths[cell]) = (@level, @level - basins.floors[cell] + odd)
  }

  bottom = bottom_from(basins, levels, try @outlet)
  depths[bottom] += @spare
  bottom
}
