// How high water can stand on each cell before it runs off to the ocean.
import ./grid { Cell, Side, cell_count, neighbor }
import ./paths { Flood, Walk, is_path }
import ./water { Depths, Heights, inlet, is_above_brim, low_cells }

pub type Brims = List<Int> where it.size == cell_count

// Each cell's brim, which for the sea is its level. Searching all the high land would be slow, so a
// brim that's above `ceiling` is given as `ceiling`.
pub fn find(ground: Heights, ice: Depths, sea: Flood, level: Int, ceiling: Int) -> Brims {
  proved require sea.source == inlet and sea.open == low_cells(ground, ice, level)
  proved require level <= ceiling
  claim every cell: Cell { level <= result[cell] <= ceiling }
  claim every cell: Cell { drains_neighbors(ground, ice, result, cell) }
  claim every cell: Cell {
    if sea.reaches(cell) { result[cell] == level }
  }

  claim every cell: Cell {
    every height: Int {
      if not sea.reaches(cell) and height <= ceiling {
        is_above_brim(ground, ice, cell, height) == (height > result[cell])
      }
    }
  }

  // The search starts from the inlet, and from the sea along any coast that's low enough.
  var brims: Brims = List.filled(cell_count, ceiling), queue: List<Cell> = [inlet], next = 0
  brims[inlet] = min(Int(ground[inlet]) + ice[inlet], ceiling)
  for cell in 0..cell_count {
    invariant queue.has(inlet)
    invariant every other: Cell {
      brims[other]
        == if other < cell and sea.reaches(other) {
          level
        } else if other == inlet {
          min(ground[inlet] + ice[inlet], ceiling)
        } else {
          ceiling
        }
    }

    invariant every other: Cell {
      if other < cell and not sea.reaches(other) and ground[other] + ice[other] < ceiling {
        every side: Side {
          if sea.reaches(neighbor(other, side)) { queue.has(neighbor(other, side)) }
        }
      }
    }

    if sea.reaches(cell) {
      brims[cell] = level
    } else if Int(ground[cell]) + ice[cell] < ceiling {
      for side in 0..4 {
        if sea.reaches(neighbor(cell, side)) { queue.push(neighbor(cell, side)) }
      }
    }
  }

  prove every cell: Cell {
    if brims[cell] < ceiling { is_above_brim(ground, ice, cell, brims[cell] + 1) }
  } by {
    if sea.reaches(cell) {
      runs_off_higher(ground, ice, cell, level, level + 1)
    } else {
      paths.path_joins(
        low_cells(ground, ice, brims[cell] + 1),
        Walk { cells: [inlet] },
        inlet,
        inlet,
      )
    }
  }

  prove every cell: Cell {
    drains_neighbors(ground, ice, brims, cell) or queue.has(cell)
  } by {
    grid.neighbors_are_mutual(cell)
  }

  // A cell goes back in the queue whenever a lower way out of it is found.
  while next < queue.size {
    invariant brims[inlet] <= max(level, ground[inlet] + ice[inlet])
    invariant every cell: Cell {
      level <= brims[cell] <= ceiling and (if sea.reaches(cell) { brims[cell] == level })
    }

    invariant every cell: Cell {
      if brims[cell] < ceiling { is_above_brim(ground, ice, cell, brims[cell] + 1) }
    }

    invariant every cell: Cell {
      drains_neighbors(ground, ice, brims, cell) or queue[next..].has(cell)
    }

    here = queue[next]
    for side in 0..4 {
      invariant next < queue.size and queue[next] == here
      invariant every cell: Cell {
        cell == here or drains_neighbors(ground, ice, brims, cell) or queue[next + 1..].has(cell)
      }

      invariant every done in 0..side {
        brims[neighbor(here, done)]
          <= max(brims[here], ground[neighbor(here, done)] + ice[neighbor(here, done)])
      }

      there = neighbor(here, side)
      brim = max(brims[here], Int(ground[there]) + ice[there])
      if brim < brims[there] {
        proof runs_off_higher(ground, ice, here, brims[here] + 1, brim + 1)
        proof paths.joins_neighbor(low_cells(ground, ice, brim + 1), there, here, inlet)
        brims[there] = brim
        queue.push(there)
      }
    }

    next += 1
  }

  prove every cell: Cell {
    every height: Int {
      if not sea.reaches(cell) and height <= ceiling {
        is_above_brim(ground, ice, cell, height) == (height > brims[cell])
      }
    }
  } by {
    if height <= brims[cell] {
      runs_off_higher(ground, ice, cell, height, brims[cell])
      no_lower_way_out(ground, ice, brims, level, cell)
    }
  }

  brims
}

// ## Why those are the brims

// Whether the way out through this cell has been offered to all of its neighbors.
pub spec fn drains_neighbors(ground: Heights, ice: Depths, brims: Brims, cell: Cell) -> Bool {
  every side: Side {
    there = neighbor(cell, side)
    brims[there] <= max(brims[cell], ground[there] + ice[there])
  }
}

pub proof fn runs_off_higher(ground: Heights, ice: Depths, cell: Cell, low: Int, high: Int) {
  claim if low <= high and is_above_brim(ground, ice, cell, low) {
    is_above_brim(ground, ice, cell, high)
  }
}

proof fn no_lower_way_out(ground: Heights, ice: Depths, brims: Brims, level: Int, cell: Cell) {
  require brims[inlet] <= max(level, ground[inlet] + ice[inlet])
  require every other: Cell { drains_neighbors(ground, ice, brims, other) }
  claim if is_above_brim(ground, ice, cell, brims[cell]) { brims[cell] <= level }

  prove every walk: Walk {
    if is_path(low_cells(ground, ice, brims[cell]), walk.cells, cell, inlet) {
      brims[cell] <= level
    }
  } by {
    drains_along(ground, ice, brims, level, brims[cell], walk.cells, 0)
  }
}

// A way out that stays below `height` is passed back along it, one cell at a time.
proof fn drains_along(
  ground: Heights,
  ice: Depths,
  brims: Brims,
  level: Int,
  height: Int,
  path: [Cell],
  k: Int,
) {
  require brims[inlet] <= max(level, ground[inlet] + ice[inlet])
  require every cell: Cell { drains_neighbors(ground, ice, brims, cell) }
  require 0 <= k < path.size and is_path(low_cells(ground, ice, height), path, path[0], inlet)
  claim brims[path[k]] <= max(level, height - 1)
  decreases path.size - k

  if k + 1 < path.size {
    drains_along(ground, ice, brims, level, height, path, k + 1)
    grid.every_neighbor_has_a_side(path[k + 1], path[k])
  }
}
