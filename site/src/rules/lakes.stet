// Lets water run downhill and fill what it meets, until it's at rest or has reached the ocean.
import ./basins {
  Amounts, Land, Levels, cells_below, has_run_down, has_way_out, is_walled, loses_none, runs_on,
  volume,
}
import ./bounds { ground_range, highest_brim, inlet, water_supply }
import ./grid { Cell, Side, are_neighbors, cell_count, meter, neighbor }
import ./paths { Mask, Walk, are_joined, is_path }
import ./rivers { Reach, Tracks, lead_down }

// What has reached the ocean stands on no cell.
pub spec fn surfaces(land: Land, depths: Amounts) -> Levels {
  List.filled_by(
    cell_count,
    cell => land.floors[cell] + if land.holds[cell] { depths[cell] } else { 0 },
  )
}

pub spec fn is_within_brims(land: Land, depths: Amounts) -> Bool {
  every cell: Cell {
    if land.holds[cell] {
      not has_way_out(land, cell, land.floors[cell] + depths[cell])
    }
  }
}

pub spec fn wet_cells(land: Land, depths: Amounts) -> Mask {
  List.filled_by(cell_count, cell => land.holds[cell] and depths[cell] > 0)
}

// No cell of a lake, or beside it, is more than a millimeter below any of its surface.
pub spec fn is_at_rest(land: Land, depths: Amounts) -> Bool {
  every cell: Cell {
    every other: Cell {
      if are_joined(wet_cells(land, depths), cell, other) {
        lowest = land.floors[cell] + depths[cell] - 1
        land.floors[other] + depths[other] >= lowest and every side: Side {
          beside = neighbor(other, side)
          wet_cells(land, depths)[beside] or land.floors[beside] >= lowest
        }
      }
    }
  }
}

// Where the water comes to rest, and the ways that it took. What reaches the ocean is left on the
// cell where it got there.
pub fn level(land: Land, take depths: Amounts) -> (Amounts, Tracks) {
  proved require depths.sum() <= water_supply
  claim is_at_rest(land, result.0) and is_within_brims(land, result.0)
  claim has_run_down(land, surfaces(land, result.0), old depths, result.0)
  claim lead_down(result.1, land)

  spec start = depths
  var runoff = Runoff(land, depths), due = Set<Cell>()
  for cell in 0..cell_count {
    invariant every done in 0..cell { not runoff.is_heaped(done) or due.has(done) }

    if runoff.is_heaped(cell) { due.add(cell) }
  }

  // A pool that another has overflowed into waits for the next round. So the small ones fill first,
  // and a large one isn't spread again for each that it meets.
  while due.size > 0 {
    invariant every cell: Cell { not runoff.is_heaped(cell) or due.has(cell) }

    var fed = Set<Cell>()
    for cell in due {
      invariant every other: Cell {
        not runoff.is_heaped(other) or fed.has(other) or _rest.has(other)
      }

      if fed.has(cell) or not runoff.is_heaped(cell) { continue }
      spec before = runoff
      if runoff.fill(runoff.pool_around(cell)) is some(bottom) { fed.add(bottom) }
      proof runs_on(land, before.levels, runoff.levels, start, before.depths, runoff.depths)
    }

    due = fed
  }

  proof ends_at_rest(runoff, start)
  (runoff.depths, runoff.tracks)
}

// Water is at rest up to `levels`, and whatever stands above them is loose. A cell `has_room` if
// its pool ran out of water before it found an outlet.
type Runoff { land: read Land, depths: Amounts, levels: Levels, has_room: Mask, tracks: Tracks }
  claim @depths.sum() <= water_supply and lead_down(@tracks, @land)
  claim every cell: Cell {
    @land.floors[cell] <= @levels[cell] <= @land.floors[cell] + @depths[cell]
      and (@land.holds[cell] or @levels[cell] == @land.floors[cell])
  }
  claim every cell: Cell {
    if @land.holds[cell] and @depths[cell] > 0 { is_bottom(@levels, cell) }
  }
  claim every cell: Cell {
    if @has_room[cell] { not has_way_out(@land, cell, @levels[cell] + 1) }
  }

spec fn is_bottom(levels: Levels, cell: Cell) -> Bool {
  every side: Side { levels[neighbor(cell, side)] >= levels[cell] }
}

// At first all the water is loose, and has run to the bottom of its slope.
fn Runoff.new(land: Land, take depths: Amounts) -> Runoff {
  proved require depths.sum() <= water_supply
  claim identical(result.land, land)
  claim has_run_down(land, result.levels, old depths, result.depths)

  // A sweep each way gathers most of it into rivers, which leaves few to follow to their ends.
  var tracks = Tracks()
  for k in 0..2 * cell_count {
    from: Cell = if k < cell_count { k } else { 2 * cell_count - 1 - k }
    if not land.holds[from] or depths[from] == 0 { continue }
    to = way_down(land, land.floors, from)
    if to == from { continue }
    tracks.note(Reach { from, to, meters: F32(depths[from]) / meter })
    shift(land, edit depths, from, to)
  }

  for cell in 0..cell_count {
    if land.holds[cell] and depths[cell] > 0 {
      bottom = run_down(land, land.floors, edit tracks, cell, depths[cell])
      shift(land, edit depths, cell, bottom)
    }
  }

  Runoff { land, depths, levels: land.floors, has_room: List.filled(cell_count, false), tracks }
}

// Moves all of a cell's water to one that's downhill from it.
fn shift(land: Land, edit depths: Amounts, from: Cell, to: Cell) {
  proved require depths.sum() <= water_supply and every region: Mask {
    if is_walled(land, land.floors, region) and region[from] { region[to] }
  }

  claim has_run_down(land, land.floors, old depths, depths)
  claim every cell: Cell {
    cell == to or depths[cell] == if cell == from { 0 } else { (old depths)[cell] }
  }

  spec before = depths
  amount = replace(edit depths[from], 0)
  depths[to] += amount
  prove every region: Mask {
    if is_walled(land, land.floors, region) { volume(region, depths) >= volume(region, before) }
  } by {
    loses_none(region, before, depths)
  }
}

// Water seldom shares out evenly, so a cell that has room may keep one loose millimeter.
fn Runoff.is_heaped(self, cell: Cell) -> Bool {
  kept = if @has_room[cell] { 1 } else { 0 }
  @land.holds[cell] and @land.floors[cell] + @depths[cell] > @levels[cell] + kept
}

// The neighbor with the lowest floor, of those whose water stands lower than this cell's. If
// there's none, it's the cell itself.
fn way_down(land: Land, levels: Levels, here: Cell) -> Cell {
  claim if result == here {
    is_bottom(levels, here)
  } else {
    levels[result] < levels[here] and any side: Side { result == neighbor(here, side) }
  }

  // No way down is steeper.
  claim every side: Side {
    there = neighbor(here, side)
    if levels[there] < levels[here] { land.floors[result] <= land.floors[there] }
  }

  var steepest = here
  for side in 0..4 {
    there = neighbor(here, side)
    is_steeper = steepest == here or land.floors[there] < land.floors[steepest]
    if is_steeper and levels[there] < levels[here] { steepest = there }
  }

  steepest
}

// Follows this much water down the steepest way from a cell, and says where that ends.
fn run_down(land: Land, levels: Levels, edit tracks: Tracks, start: Cell, amount: Size) -> Cell {
  proved require every cell: Cell {
    levels[cell] == land.floors[cell]
      or (levels[cell] > land.floors[cell] and is_bottom(levels, cell))
  }

  proved require lead_down(tracks, land)
  claim lead_down(tracks, land)
  claim not land.holds[result] or is_bottom(levels, result)
  claim every region: Mask {
    if is_walled(land, levels, region) and region[start] { region[result] }
  }

  var here = start
  while land.holds[here] {
    there = way_down(land, levels, here)
    if there == here { break }
    if amount > 0 {
      tracks.note(Reach { from: here, to: there, meters: F32(amount) / meter })
    }

    here = there
  }

  here
}

// ## Pools

// Cells whose water would fill them all to one level, with some to spare. That runs off from the
// outlet, which is one of them, and if there's none it's less than a millimeter for each cell.
data Pool { cells: List<Cell>, level: Int, spare: Int, outlet: Cell? = none }

spec fn touches(cells: [Cell], cell: Cell) -> Bool {
  any j in 0..cells.size { are_neighbors(cells[j], cell) }
}

// The cells are all in one piece, and have this much more water than fills them to `level`.
spec fn fills(runoff: Runoff, cells: [Cell], level: Int, spare: Int) -> Bool {
  cells.all_distinct(cell => cell)
    and (every k in 1..cells.size { touches(cells[..k], cells[k]) })
    and (every cell in cells { runoff.levels[cell] <= level })
    and spare >= 0
    and cells.sum(cell => runoff.land.floors[cell] + runoff.depths[cell])
      == level * cells.size + spare
}

// Water at this level could run from the cell to no other but those of the pool.
spec fn is_banked(runoff: Runoff, cells: [Cell], level: Int, cell: Cell) -> Bool {
  every side: Side {
    beside = neighbor(cell, side)
    cells.has(beside) or runoff.levels[beside] >= level
  }
}

spec fn is_pool(runoff: Runoff, pool: Pool) -> Bool {
  fills(runoff, pool.cells, pool.level, pool.spare)
    and -ground_range <= pool.level <= highest_brim + 2 * water_supply
    and (every cell in pool.cells {
      if pool.level > runoff.land.floors[cell] {
        runoff.land.holds[cell] and is_banked(runoff, pool.cells, pool.level, cell)
      }
    })
    and if pool.outlet is some(outlet) {
      pool.cells.has(outlet)
    } else {
      pool.spare < pool.cells.size and every cell in pool.cells {
        runoff.land.holds[cell] and is_banked(runoff, pool.cells, pool.level + 1, cell)
      }
    }
}

// Spreads from a cell to the lowest on its shore, for as long as the water that it has gathered can
// rise that far, or until the ground falls away.
fn Runoff.pool_around(self, start: Cell) -> Pool {
  proved require @land.holds[start]
  claim is_pool(self, result) and result.cells.has(start)

  var cells = List<Cell>(), level = @levels[start], spare = 0
  var covered = Set<Cell>(), shore = Heap<Cell>()
  shore.push(start, (a, b) => @levels[a] < @levels[b])
  loop {
    invariant is_heap(shore.items(), (a, b) => @levels[a] < @levels[b])
    invariant fills(self, cells, level, spare)
    invariant every cell: Cell { covered.has(cell) == cells.has(cell) }
    invariant if cells.is_empty() {
      shore.items() == [start] and level == @levels[start]
    } else {
      cells.has(start) and every cell in shore.items() { touches(cells, cell) }
    }

    invariant any cell: Cell { level == @levels[cell] }
    invariant spare <= cells.size * water_supply
    invariant every cell in cells {
      every side: Side {
        beside = neighbor(cell, side)
        cells.has(beside) or shore.items().has(beside)
      }
    }

    invariant every cell in cells {
      if level > @land.floors[cell] { is_banked(self, cells, level, cell) }
    }

    proof pigeonhole_in_range(cells, cell => cell, 0, cell_count)
    here = shore.pop((a, b) => @levels[a] < @levels[b]) else break
    if covered.has(here) { continue }
    if @levels[here] < level { return Pool { outlet: cells.last(), cells, level, spare } }
    needed = (@levels[here] - level) * cells.size
    if needed > spare { break }

    level = @levels[here]
    spare += @land.floors[here] + @depths[here] - level - needed
    cells.push(here)
    if not @land.holds[here] { return Pool { cells, level, spare, outlet: here } }
    covered.add(here)
    spec waiting = shore.items()
    for side in 0..4 {
      invariant is_heap(shore.items(), (a, b) => @levels[a] < @levels[b])
      invariant every cell in waiting { shore.items().has(cell) }
      invariant every cell in shore.items() { touches(cells, cell) }
      invariant every done in 0..side {
        beside = neighbor(here, done)
        cells.has(beside) or shore.items().has(beside)
      }

      there = neighbor(here, side)
      if not covered.has(there) { shore.push(there, (a, b) => @levels[a] < @levels[b]) }
    }
  }

  Pool { level: level + spare / cells.size, spare: spare % cells.size, cells }
}

// Brings a pool to its level, and says where its spare water has run to, if it has an outlet.
fn Runoff.fill(edit self, pool: Pool) -> Cell? {
  spec before = old self
  proved require is_pool(self, pool)
  claim identical(@land, before.land)
  claim every cell: Cell { @levels[cell] >= before.levels[cell] }
  claim has_run_down(@land, @levels, before.depths, @depths)
  claim every cell: Cell {
    if @is_heaped(cell) and result != cell { before.is_heaped(cell) and not pool.cells.has(cell) }
  }

  if pool.outlet is some(outlet)
      and pool.cells.any(cell => cell != outlet and @land.floors[cell] == pool.level) {
    loose = Map.of(
      pool.cells,
      cell => (cell, F32(@land.floors[cell] + @depths[cell] - pool.level) / meter),
    )
    @tracks.note_pool(@land, loose, outlet)
  }

  proof if pool.outlet is none { is_shut_in(self, pool) }
  odd = if pool.outlet is none { pool.spare } else { 0 }
  for k, cell in pool.cells {
    invariant @depths.sum()
        + pool.cells[..k].sum(done => before.land.floors[done] + before.depths[done])
      == before.depths.sum() + pool.level * k + min(k, odd)
    invariant every other: Cell {
      if pool.cells[..k].has(other) {
        @levels[other] == pool.level
          and @has_room[other] == (pool.outlet is none)
          and 0 <= @land.floors[other] + @depths[other] - pool.level <= min(odd, 1)
      } else {
        @levels[other] == before.levels[other]
          and @depths[other] == before.depths[other]
          and @has_room[other] == before.has_room[other]
      }
    }

    @levels[cell] = pool.level
    @has_room[cell] = pool.outlet is none
    @depths[cell] = pool.level - @land.floors[cell] + if k < odd { 1 } else { 0 }
  }

  bottom = pool.outlet.map(outlet => run_down(@land, @levels, edit @tracks, outlet, pool.spare))
  if bottom is some(cell) { @depths[cell] += pool.spare }
  prove every region: Mask {
    if is_walled(@land, @levels, region) {
      volume(region, @depths) >= volume(region, before.depths)
    }
  } by {
    is_on_one_side(@land, @levels, pool, region)
    loses_none(region, before.depths, @depths)
  }

  bottom
}

// ## Why that leaves the water at rest

// Water can run all over a pool that has been filled.
proof fn is_on_one_side(land: Land, levels: Levels, pool: Pool, region: Mask) {
  require is_walled(land, levels, region)
  require every k in 1..pool.cells.size { touches(pool.cells[..k], pool.cells[k]) }
  require every cell in pool.cells { land.floors[cell] <= levels[cell] == pool.level }

  claim every cell in pool.cells { region[cell] == region[pool.cells[0]] }

  spreads_along(pool.cells, region, pool.cells.size)
}

proof fn spreads_along(cells: [Cell], region: Mask, count: Int) {
  require 0 <= count <= cells.size
  require every k in 1..cells.size { touches(cells[..k], cells[k]) }
  require every a in cells {
    every b in cells {
      if are_neighbors(a, b) and region[a] { region[b] }
    }
  }

  claim every k in 0..count { region[cells[k]] == region[cells[0]] }
  decreases count

  if count > 1 { spreads_along(cells, region, count - 1) }
}

// A pool with no outlet could stand a millimeter higher, and still have no way to the ocean.
proof fn is_shut_in(runoff: Runoff, pool: Pool) {
  require is_pool(runoff, pool) and pool.outlet is none
  claim every cell in pool.cells { not has_way_out(runoff.land, cell, pool.level + 1) }

  region: Mask = List.filled_by(cell_count, cell => pool.cells.has(cell))
  prove every cell: Cell {
    every side: Side {
      beside = neighbor(cell, side)
      if region[cell] and not region[beside] { runoff.land.floors[beside] > pool.level }
    }
  } by {
    grid.neighbors_are_mutual(cell)
  }

  prove every cell in pool.cells { not has_way_out(runoff.land, cell, pool.level + 1) } by {
    paths.stays_inside(cells_below(runoff.land, pool.level + 1), region, cell, inlet)
  }
}

// All that's lower than a lake and joined to it is part of it, so it can't be joined to the ocean.
proof fn is_within_brim(runoff: Runoff, cell: Cell) {
  require runoff.land.holds[cell] and not runoff.is_heaped(cell)
  claim not has_way_out(runoff.land, cell, runoff.land.floors[cell] + runoff.depths[cell])

  (land, height) = (runoff.land, runoff.levels[cell])
  if land.floors[cell] + runoff.depths[cell] == height and runoff.depths[cell] > 0 {
    region: Mask = List.filled_by(
      cell_count,
      other => land.floors[other] < height and runoff.levels[other] >= height,
    )
    paths.stays_inside(cells_below(land, height), region, cell, inlet)
  }
}

proof fn ends_at_rest(runoff: Runoff, start: Amounts) {
  require every cell: Cell { not runoff.is_heaped(cell) }
  require has_run_down(runoff.land, runoff.levels, start, runoff.depths)
  claim is_at_rest(runoff.land, runoff.depths) and is_within_brims(runoff.land, runoff.depths)
  claim has_run_down(runoff.land, surfaces(runoff.land, runoff.depths), start, runoff.depths)

  (land, depths) = (runoff.land, runoff.depths)
  runs_on(land, runoff.levels, surfaces(land, depths), start, depths, depths)
  prove every cell: Cell {
    if land.holds[cell] {
      not has_way_out(land, cell, land.floors[cell] + depths[cell])
    }
  } by {
    is_within_brim(runoff, cell)
  }

  prove every cell: Cell {
    every other: Cell {
      every walk: Walk {
        if is_path(wet_cells(land, depths), walk.cells, cell, other) {
          runoff.levels[cell] == runoff.levels[other]
        }
      }
    }
  } by {
    is_level_along(runoff, walk.cells, walk.cells.size - 1)
  }
}

proof fn is_level_along(runoff: Runoff, path: [Cell], k: Int) {
  require 0 <= k < path.size
  require is_path(wet_cells(runoff.land, runoff.depths), path, path[0], path[path.size - 1])
  claim runoff.levels[path[k]] == runoff.levels[path[0]]
  decreases k

  if k > 0 {
    is_level_along(runoff, path, k - 1)
    grid.every_neighbor_has_a_side(path[k - 1], path[k])
    grid.every_neighbor_has_a_side(path[k], path[k - 1])
  }
}
