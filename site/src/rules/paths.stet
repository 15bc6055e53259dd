// Which cells can be reached from which. The sea spreads by this, and so does anything that walks.
import ./grid { Cell, Side, are_neighbors, cell_count, neighbor }

// Says of each cell whether it can be crossed.
pub type Mask = List<Bool> where it.size == cell_count

// Whether `path` leads from one cell to the other over open cells, without a gap.
pub spec fn is_path(open: Mask, path: [Cell], from: Cell, to: Cell) -> Bool {
  path.size > 0
    and path[0] == from
    and path[path.size - 1] == to
    and (every k in 0..path.size { open[path[k]] })
    and (every k in 1..path.size { are_neighbors(path[k - 1], path[k]) })
}

// Unlike a List, this has no limit on its size, so a proof can always make it longer.
pub spec data Walk { cells: [Cell] }

pub spec fn are_joined(open: Mask, from: Cell, to: Cell) -> Bool {
  any walk: Walk { is_path(open, walk.cells, from, to) }
}

const never_reached = -1

// Says in what order a search reached the cells.
type Turns = List<i32> where it.size == cell_count

// Whether the search came to this cell from a neighbor that it had reached already.
spec fn has_step_back(turns: Turns, cell: Cell) -> Bool {
  any side: Side { 0 <= turns[neighbor(cell, side)] < turns[cell] }
}

// Whether the search went on from this cell to all of its open neighbors.
spec fn has_spread(open: Mask, turns: Turns, cell: Cell) -> Bool {
  every side: Side {
    if open[neighbor(cell, side)] { turns[neighbor(cell, side)] >= 0 }
  }
}

// A breadth-first search, which has found all that can be reached from `source` over `open` cells.
pub type Search { pub readonly open: Mask, pub readonly source: Cell, turns: Turns }
  claim @open[@source] == (@turns[@source] >= 0)
  claim every cell: Cell {
    if @turns[cell] >= 0 {
      @open[cell]
        and has_spread(@open, @turns, cell)
        and (cell == @source or has_step_back(@turns, cell))
    }
  }

pub fn Search.new(take open: Mask, source: Cell) -> Search {
  claim result.open == open and result.source == source

  var turns: Turns = List.filled(cell_count, i32(never_reached)), queue = List<Cell>(), next = 0
  if open[source] {
    turns[source] = 0
    queue.push(source)
  }

  while next < queue.size {
    invariant open[source] == (turns[source] >= 0)
    invariant every k in 0..queue.size { turns[queue[k]] == k }
    invariant every cell: Cell {
      if turns[cell] >= 0 {
        open[cell]
          and turns[cell] < queue.size
          and queue[turns[cell]] == cell
          and (cell == source or has_step_back(turns, cell))
          and (turns[cell] >= next or has_spread(open, turns, cell))
      }
    }

    here = queue[next]
    for side in 0..4 {
      there = neighbor(here, side)
      if open[there] and turns[there] < 0 {
        turns[there] = i32(queue.size)
        queue.push(there)
      }
    }

    next += 1
  }

  Search { open, source, turns }
}

pub fn Search.reaches(self, cell: Cell) -> Bool {
  claim result == are_joined(@open, cell, @source)

  proof reaches_only_joined(self, cell)
  proof reaches_all_joined(self, cell)
  @turns[cell] >= 0
}

// A shortest way from `start` back to the source, if there's any.
pub fn Search.path_from(self, start: Cell) -> List<Cell>? {
  claim (result is none) == (not are_joined(@open, start, @source))
  claim if result is some(path) { is_path(@open, path, start, @source) }

  if not @reaches(start) { return none }
  var path: List<Cell> = [start], here = start
  while here != @source {
    invariant @turns[here] >= 0 and is_path(@open, path, start, here)

    here = @step_back(here, start)
    path.push(here)
  }

  path
}

// A grid has many shortest paths. This picks the step that stays nearest the straight line from
// `start` to the source.
fn Search.step_back(self, here: Cell, start: Cell) -> Cell {
  require @turns[here] >= 0 and here != @source
  claim 0 <= @turns[result] < @turns[here] and are_neighbors(here, result)

  var best = here
  for side in 0..4 {
    there = neighbor(here, side)
    if not (0 <= @turns[there] < @turns[here]) { continue }
    if best == here or off_line(there, start, @source) < off_line(best, start, @source) {
      best = there
    }
  }

  best
}

// Grows with a cell's distance from the line through `a` and `b`.
fn off_line(cell: Cell, a: Cell, b: Cell) -> Int {
  (x, y) = (grid.column(cell) - grid.column(a), grid.row(cell) - grid.row(a))
  (x * (grid.row(b) - grid.row(a)) - y * (grid.column(b) - grid.column(a))).abs()
}

// ## Why a search reaches exactly the cells that are joined to its source

// Stepping back from a cell that was reached has to end at the source.
spec fn way_back(search: Search, cell: Cell) -> [Cell] {
  require search.turns[cell] >= 0
  claim is_path(search.open, result, cell, search.source) and result.size <= search.turns[cell] + 1
  decreases search.turns[cell]

  if cell == search.source {
    [cell]
  } else {
    [cell] + way_back(search, search.step_back(cell, cell))
  }
}

proof fn reaches_only_joined(search: Search, cell: Cell) {
  claim if search.turns[cell] >= 0 { are_joined(search.open, cell, search.source) }

  if search.turns[cell] >= 0 {
    path_joins(search.open, Walk { cells: way_back(search, cell) }, cell, search.source)
  }
}

pub proof fn path_joins(open: Mask, walk: Walk, from: Cell, to: Cell) {
  require is_path(open, walk.cells, from, to)
  claim are_joined(open, from, to)
}

proof fn reaches_all_joined(search: Search, cell: Cell) {
  claim if are_joined(search.open, cell, search.source) { search.turns[cell] >= 0 }

  prove every walk: Walk {
    if is_path(search.open, walk.cells, cell, search.source) { search.turns[cell] >= 0 }
  } by {
    reaches_along(search, walk.cells, cell, 0)
  }
}

// The search spreads back along any path to its source, one cell at a time.
proof fn reaches_along(search: Search, path: [Cell], from: Cell, k: Int) {
  require is_path(search.open, path, from, search.source) and 0 <= k < path.size
  claim search.turns[path[k]] >= 0
  decreases path.size - k

  if k + 1 < path.size {
    reaches_along(search, path, from, k + 1)
    grid.every_neighbor_has_a_side(path[k + 1], path[k])
  }
}

// A path can be made a cell longer.
pub proof fn joins_neighbor(open: Mask, cell: Cell, beside: Cell, to: Cell) {
  require open[cell] and are_neighbors(cell, beside) and are_joined(open, beside, to)
  claim are_joined(open, cell, to)

  prove every walk: Walk {
    if is_path(open, walk.cells, beside, to) { are_joined(open, cell, to) }
  } by {
    path_joins(open, Walk { cells: [cell] + walk.cells }, cell, to)
  }
}

// No path leaves a region that has no open cell beside it.
pub proof fn stays_inside(open: Mask, region: Mask, from: Cell, to: Cell) {
  require region[from] and is_sealed(open, region)
  claim if are_joined(open, from, to) { region[to] }

  prove every walk: Walk {
    if is_path(open, walk.cells, from, to) { region[to] }
  } by {
    stays_inside_along(open, region, walk.cells, walk.cells.size - 1)
  }
}

pub spec fn is_sealed(open: Mask, region: Mask) -> Bool {
  every cell: Cell {
    every side: Side {
      if region[cell] and open[neighbor(cell, side)] { region[neighbor(cell, side)] }
    }
  }
}

proof fn stays_inside_along(open: Mask, region: Mask, path: [Cell], k: Int) {
  require 0 <= k < path.size and is_path(open, path, path[0], path[path.size - 1])
  require region[path[0]] and is_sealed(open, region)
  claim region[path[k]]
  decreases k

  if k > 0 {
    stays_inside_along(open, region, path, k - 1)
    grid.every_neighbor_has_a_side(path[k - 1], path[k])
  }
}

// One path can be followed by another.
pub proof fn joins_through(open: Mask, from: Cell, middle: Cell, to: Cell) {
  require are_joined(open, from, middle) and are_joined(open, middle, to)
  claim are_joined(open, from, to)

  prove every walk: Walk {
    if is_path(open, walk.cells, from, middle) { are_joined(open, from, to) }
  } by {
    joins_along(open, walk.cells, to, 0)
  }
}

proof fn joins_along(open: Mask, path: [Cell], to: Cell, k: Int) {
  require 0 <= k < path.size and is_path(open, path, path[0], path[path.size - 1])
  require are_joined(open, path[path.size - 1], to)
  claim are_joined(open, path[k], to)
  decreases path.size - k

  if k + 1 < path.size {
    joins_along(open, path, to, k + 1)
    joins_neighbor(open, path[k], path[k + 1], to)
  }
}
