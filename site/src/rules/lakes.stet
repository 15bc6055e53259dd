// Lets the water in each basin run downhill until it's at rest.
import ./basins {
  Amounts, Basins, Levels, has_run_down, is_walled, keeps_own_water, loses_none, runs_on, volume,
  volume_grows_at,
}
import ./grid { Cell, Side, are_neighbors, cell_count, neighbor }
import ./paths { Mask, Walk, are_joined, is_path }
import ./water { highest_brim, water_supply }

pub spec fn surfaces(basins: Basins, depths: Amounts) -> Levels {
  List.filled_by(cell_count, cell => basins.floors[cell] + depths[cell])
}

pub spec fn is_within_brims(basins: Basins, depths: Amounts) -> Bool {
  every cell: Cell {
    if basins.holds[cell] { basins.floors[cell] + depths[cell] <= basins.brims[cell] }
  }
}

pub spec fn wet_cells(basins: Basins, depths: Amounts) -> Mask {
  List.filled_by(cell_count, cell => basins.holds[cell] and depths[cell] > 0)
}

// No cell of a lake, or beside it, is more than a millimeter below any of its surface.
pub spec fn is_at_rest(basins: Basins, depths: Amounts) -> Bool {
  every cell: Cell {
    every other: Cell {
      if are_joined(wet_cells(basins, depths), cell, other) {
        lowest = basins.floors[cell] + depths[cell] - 1
        basins.floors[other] + depths[other] >= lowest and every side: Side {
          beside = neighbor(other, side)
          wet_cells(basins, depths)[beside] or basins.floors[beside] >= lowest
        }
      }
    }
  }
}

// Where the water in the basins comes to rest.
pub fn level(basins: Basins, take depths: Amounts) -> Amounts {
  proved require is_within_brims(basins, depths) and depths.sum() <= water_supply
  claim is_at_rest(basins, result) and is_within_brims(basins, result)
  claim has_run_down(basins, surfaces(basins, result), old depths, result)

  spec start = depths
  var runoff = Runoff(basins, depths), due = Set<Cell>()
  for cell in 0..cell_count {
    invariant every done in 0..cell { not runoff.is_heaped(done) or due.has(done) }

    if runoff.is_heaped(cell) { due.add(cell) }
  }

  // A pool that another has overflowed into waits for the next round. So the small ones fill first,
  // and a large one isn't spread again for each that it meets.
  while due.size > 0 {
    invariant every cell: Cell { not runoff.is_heaped(cell) or due.has(cell) }

    var fed = Set<Cell>()
    for cell in due {
      invariant every other: Cell {
        not runoff.is_heaped(other) or fed.has(other) or _rest.has(other)
      }

      if fed.has(cell) or not runoff.is_heaped(cell) { continue }
      spec before = runoff
      if runoff.fill(runoff.pool_around(cell)) is some(bottom) { fed.add(bottom) }
      proof runs_on(basins, before.levels, runoff.levels, start, before.depths, runoff.depths)
    }

    due = fed
  }

  proof ends_at_rest(runoff, start)
  runoff.depths
}

// Water is at rest up to `levels`, and whatever stands above them is loose.
type Runoff { basins: read Basins, depths: Amounts, levels: Levels }
  claim @depths.sum() <= water_supply
  claim every cell: Cell {
    @basins.floors[cell] <= @levels[cell] <= @basins.floors[cell] + @depths[cell]
  }
  claim every cell: Cell {
    if @basins.holds[cell] and @depths[cell] > 0 { is_bottom(@basins, @levels, cell) }
  }

spec fn is_bottom(basins: Basins, levels: Levels, cell: Cell) -> Bool {
  every side: Side {
    if basins.holds[neighbor(cell, side)] { levels[neighbor(cell, side)] >= levels[cell] }
  }
}

// At first all the water is loose, and has run to the bottom of its slope.
fn Runoff.new(basins: Basins, take depths: Amounts) -> Runoff {
  proved require depths.sum() <= water_supply
  claim identical(result.basins, basins)
  claim has_run_down(basins, result.levels, old depths, result.depths)

  for cell in 0..cell_count {
    invariant every done in 0..cell {
      if basins.holds[done] and depths[done] > 0 { is_bottom(basins, basins.floors, done) }
    }

    if basins.holds[cell] and depths[cell] > 0 {
      spec before = depths
      amount = replace(edit depths[cell], 0)
      depths[bottom_from(basins, basins.floors, cell)] += amount
      prove every region: Mask {
        if is_walled(basins, basins.floors, region) {
          volume(region, depths) >= volume(region, before)
        }
      } by {
        loses_none(region, before, depths)
      }
    }
  }

  Runoff { basins, depths, levels: basins.floors }
}

// Water seldom shares out evenly, so a cell may keep one loose millimeter.
fn Runoff.is_heaped(self, cell: Cell) -> Bool {
  @basins.holds[cell] and @basins.floors[cell] + @depths[cell] > @levels[cell] + 1
}

// Where the steepest way down from a cell ends.
fn bottom_from(basins: Basins, levels: Levels, start: Cell) -> Cell {
  proved require basins.holds[start] and every cell: Cell { basins.floors[cell] <= levels[cell] }
  claim basins.holds[result] and is_bottom(basins, levels, result)
  claim every region: Mask {
    if is_walled(basins, levels, region) and region[start] { region[result] }
  }

  var here = start
  loop {
    var lowest = here
    for side in 0..4 {
      invariant lowest == here
        or (levels[lowest] < levels[here] and any way: Side { lowest == neighbor(here, way) })
      invariant every done in 0..side {
        if basins.holds[neighbor(here, done)] { levels[neighbor(here, done)] >= levels[lowest] }
      }

      there = neighbor(here, side)
      if basins.holds[there] and levels[there] < levels[lowest] { lowest = there }
    }

    if lowest == here { return here }
    here = lowest
  }
}

// ## Pools

// Cells whose water would fill them all to one level, with some to spare. That runs off by the
// outlet, and if there's none it's less than a millimeter for each cell.
data Pool { cells: List<Cell>, level: Int, spare: Int, outlet: Cell? = none }

spec fn touches(cells: [Cell], cell: Cell) -> Bool {
  any j in 0..cells.size { are_neighbors(cells[j], cell) }
}

// The cells are all in one piece of a basin, and have this much more water than fills them to
// `level`.
spec fn fills(runoff: Runoff, cells: [Cell], level: Int, spare: Int) -> Bool {
  cells.all_distinct(cell => cell)
    and (every k in 1..cells.size { touches(cells[..k], cells[k]) })
    and (every cell in cells { runoff.basins.holds[cell] and runoff.levels[cell] <= level })
    and spare >= 0
    and cells.sum(cell => runoff.basins.floors[cell] + runoff.depths[cell])
      == level * cells.size + spare
}

// Water at this level could run from the cell to no other but those of the pool.
spec fn is_banked(runoff: Runoff, cells: [Cell], level: Int, cell: Cell) -> Bool {
  every side: Side {
    beside = neighbor(cell, side)
    if runoff.basins.holds[beside] { cells.has(beside) or runoff.levels[beside] >= level }
  }
}

spec fn is_pool(runoff: Runoff, pool: Pool) -> Bool {
  fills(runoff, pool.cells, pool.level, pool.spare)
    and pool.level <= highest_brim + 2 * water_supply
    and (every cell in pool.cells {
      if pool.outlet is none or pool.level > runoff.basins.floors[cell] {
        is_banked(runoff, pool.cells, pool.level, cell)
      }
    })
    and if pool.outlet is some(outlet) {
      runoff.basins.holds[outlet]
        and touches(pool.cells, outlet)
        and runoff.levels[outlet] < pool.level
    } else {
      pool.spare < pool.cells.size
    }
}

// Spreads from a cell to the lowest on its shore, for as long as the water that it has gathered can
// rise that far, or until the ground falls away.
fn Runoff.pool_around(self, start: Cell) -> Pool {
  proved require @basins.holds[start]
  claim is_pool(self, result) and result.cells.has(start)

  var cells = List<Cell>(), level = @levels[start], spare = 0
  var covered = Set<Cell>(), shore = Heap<Cell>()
  shore.push(start, (a, b) => @levels[a] < @levels[b])
  loop {
    invariant is_heap(shore.items(), (a, b) => @levels[a] < @levels[b])
    invariant fills(self, cells, level, spare)
    invariant every cell: Cell { covered.has(cell) == cells.has(cell) }
    invariant if cells.is_empty() {
      shore.items() == [start] and level == @levels[start]
    } else {
      cells.has(start)
        and every cell in shore.items() { @basins.holds[cell] and touches(cells, cell) }
    }

    invariant any cell: Cell { level == @levels[cell] }
    invariant spare <= cells.size * water_supply
    invariant every cell in cells {
      every side: Side {
        beside = neighbor(cell, side)
        if @basins.holds[beside] { cells.has(beside) or shore.items().has(beside) }
      }
    }

    invariant every cell in cells {
      if level > @basins.floors[cell] { is_banked(self, cells, level, cell) }
    }

    proof pigeonhole_in_range(cells, cell => cell, 0, cell_count)
    here = shore.pop((a, b) => @levels[a] < @levels[b]) else break
    if covered.has(here) { continue }
    if @levels[here] < level { return Pool { cells, level, spare, outlet: here } }
    needed = (@levels[here] - level) * cells.size
    if needed > spare { break }

    level = @levels[here]
    spare += @basins.floors[here] + @depths[here] - level - needed
    cells.push(here)
    covered.add(here)
    spec waiting = shore.items()
    for side in 0..4 {
      invariant is_heap(shore.items(), (a, b) => @levels[a] < @levels[b])
      invariant every cell in waiting { shore.items().has(cell) }
      invariant every cell in shore.items() { @basins.holds[cell] and touches(cells, cell) }
      invariant every done in 0..side {
        beside = neighbor(here, done)
        if @basins.holds[beside] { cells.has(beside) or shore.items().has(beside) }
      }

      there = neighbor(here, side)
      if @basins.holds[there] and not covered.has(there) {
        shore.push(there, (a, b) => @levels[a] < @levels[b])
      }
    }
  }

  Pool { level: level + spare / cells.size, spare: spare % cells.size, cells }
}

// Brings a pool to its level, and says where its spare water has run to, if it has an outlet.
fn Runoff.fill(edit self, pool: Pool) -> Cell? {
  spec before = old self
  proved require is_pool(self, pool)
  claim identical(@basins, before.basins)
  claim every cell: Cell { @levels[cell] >= before.levels[cell] }
  claim has_run_down(@basins, @levels, before.depths, @depths)
  claim every cell: Cell {
    if @is_heaped(cell) and result != cell { before.is_heaped(cell) and not pool.cells.has(cell) }
  }

  odd = if pool.outlet is none { pool.spare } else { 0 }
  for k, cell in pool.cells {
    invariant @depths.sum()
        + pool.cells[..k].sum(done => before.basins.floors[done] + before.depths[done])
      == before.depths.sum() + pool.level * k + min(k, odd)
    invariant every other: Cell {
      if pool.cells[..k].has(other) {
        @levels[other] == pool.level
          and 0 <= @basins.floors[other] + @depths[other] - pool.level <= min(odd, 1)
      } else {
        @levels[other] == before.levels[other] and @depths[other] == before.depths[other]
      }
    }

    @levels[cell] = pool.level
    @depths[cell] = pool.level - @basins.floors[cell] + if k < odd { 1 } else { 0 }
  }

  bottom = pool.outlet.map(outlet => bottom_from(@basins, @levels, outlet))
  if bottom is some(cell) { @depths[cell] += pool.spare }
  prove every region: Mask {
    if is_walled(@basins, @levels, region) {
      volume(region, @depths) >= volume(region, before.depths)
    }
  } by {
    is_on_one_side(@basins, @levels, pool, region)
    loses_none(region, before.depths, @depths)
  }

  bottom
}

// ## Why that leaves the water at rest

// Water can run all over a pool that has been filled, and out by its outlet.
proof fn is_on_one_side(basins: Basins, levels: Levels, pool: Pool, region: Mask) {
  require is_walled(basins, levels, region)
  require every k in 1..pool.cells.size { touches(pool.cells[..k], pool.cells[k]) }
  require every cell in pool.cells {
    basins.holds[cell] and basins.floors[cell] <= levels[cell] == pool.level
  }

  require if pool.outlet is some(outlet) {
    basins.holds[outlet] and touches(pool.cells, outlet) and basins.floors[outlet] <= pool.level
  }

  claim every cell in pool.cells { region[cell] == region[pool.cells[0]] }
  claim if pool.outlet is some(outlet) and region[pool.cells[0]] { region[outlet] }

  spreads_along(pool.cells, region, pool.cells.size)
}

proof fn spreads_along(cells: [Cell], region: Mask, count: Int) {
  require 0 <= count <= cells.size
  require every k in 1..cells.size { touches(cells[..k], cells[k]) }
  require every a in cells {
    every b in cells {
      if are_neighbors(a, b) and region[a] { region[b] }
    }
  }

  claim every k in 0..count { region[cells[k]] == region[cells[0]] }
  decreases count

  if count > 1 { spreads_along(cells, region, count - 1) }
}

proof fn ends_at_rest(runoff: Runoff, start: Amounts) {
  require every cell: Cell { not runoff.is_heaped(cell) }
  require is_within_brims(runoff.basins, start)
  require has_run_down(runoff.basins, runoff.levels, start, runoff.depths)
  claim is_at_rest(runoff.basins, runoff.depths) and is_within_brims(runoff.basins, runoff.depths)
  claim has_run_down(runoff.basins, surfaces(runoff.basins, runoff.depths), start, runoff.depths)

  (land, depths) = (runoff.basins, runoff.depths)
  runs_on(land, runoff.levels, surfaces(land, depths), start, depths, depths)
  stays_within_brims(runoff, start)
  prove every cell: Cell {
    every other: Cell {
      every walk: Walk {
        if is_path(wet_cells(land, depths), walk.cells, cell, other) {
          runoff.levels[cell] == runoff.levels[other]
        }
      }
    }
  } by {
    is_level_along(runoff, walk.cells, walk.cells.size - 1)
  }
}

proof fn is_level_along(runoff: Runoff, path: [Cell], k: Int) {
  require 0 <= k < path.size
  require is_path(wet_cells(runoff.basins, runoff.depths), path, path[0], path[path.size - 1])
  claim runoff.levels[path[k]] == runoff.levels[path[0]]
  decreases k

  if k > 0 {
    is_level_along(runoff, path, k - 1)
    grid.every_neighbor_has_a_side(path[k - 1], path[k])
    grid.every_neighbor_has_a_side(path[k], path[k - 1])
  }
}

// If one cell is full to its brim then so is its whole basin, which leaves no water to go higher.
proof fn stays_within_brims(runoff: Runoff, start: Amounts) {
  require every cell: Cell { not runoff.is_heaped(cell) }
  require is_within_brims(runoff.basins, start)
  require has_run_down(runoff.basins, runoff.levels, start, runoff.depths)
  claim is_within_brims(runoff.basins, runoff.depths)

  land = runoff.basins
  full: Mask =
    List.filled_by(cell_count, cell => land.holds[cell] and runoff.levels[cell] >= land.brims[cell])
  prove every cell: Cell {
    every side: Side {
      beside = neighbor(cell, side)
      if land.holds[cell] and land.holds[beside] { full[cell] == full[beside] }
    }
  } by {
    grid.neighbors_are_mutual(cell)
  }

  keeps_own_water(land, runoff.levels, start, runoff.depths, full)
  prove every cell: Cell {
    if full[cell] { runoff.depths[cell] <= start[cell] }
  } by {
    if runoff.depths[cell] > start[cell] { volume_grows_at(full, start, runoff.depths, cell) }
  }
}
