// Where water has run. Nothing in the world depends on this, and it's only kept to be drawn.
import ./basins { Land }
import ./bounds { Depths }
import ./grid { Cell, are_neighbors, cell_count, neighbor }

// Water ran from one cell to the next, and would have stood this many meters deep on one of them.
pub data Reach { from: Cell, to: Cell, meters: F32 }

// The way that water last left each cell, and how much has gone that way. If none has left, the way
// is to the cell itself.
pub type Tracks { ways: List<Cell>, meters: List<F32> }
  where ways.size == cell_count and meters.size == cell_count

pub spec fn is_downhill(land: Land, from: Cell, to: Cell) -> Bool {
  are_neighbors(from, to) and land.floors[to] <= land.floors[from]
}

pub spec fn lead_down(tracks: Tracks, land: Land) -> Bool {
  every cell: Cell {
    tracks.ways[cell] == cell or is_downhill(land, cell, tracks.ways[cell])
  }
}

pub fn Tracks.new() -> Tracks {
  claim every cell: Cell { result.ways[cell] == cell }

  var ways: List<Cell> = List.filled(cell_count, 0)
  for cell in 0..cell_count { ways[cell] = cell }
  Tracks { ways, meters: List.filled(cell_count, 0) }
}

// Water takes another way from a cell once the basin below it is full, and the river goes with it.
pub fn Tracks.note(edit self, reach: Reach) {
  if @ways[reach.from] != reach.to { (@ways[reach.from], @meters[reach.from]) = (reach.to, 0) }
  @meters[reach.from] += reach.meters
}

// Water crosses level ground only as part of a pool. This notes the way that each cell's loose
// water takes through a pool to its outlet.
pub fn Tracks.note_pool(edit self, land: Land, take loose: Map<Cell, F32>, outlet: Cell) {
  proved require lead_down(self, land)
  claim lead_down(self, land)

  var unseen = Set.of(loose.keys()), steps: List<(Cell, Cell)> = [(outlet, outlet)], next = 0
  _ = unseen.swap_remove(outlet)
  while next < steps.size {
    invariant every (from, to) in steps { from == to or are_neighbors(from, to) }

    here = steps[next].0
    for side in 0..4 {
      there = neighbor(here, side)
      if unseen.has(there) {
        _ = unseen.swap_remove(there)
        steps.push((there, here))
      }
    }

    next += 1
  }

  for (from, to) in reverse steps[1..] {
    meters = loose.get(from) else panic("it's a cell of the pool")
    loose.get_or_insert(to, 0) += meters
    if meters > 0 and land.floors[to] <= land.floors[from] { @note(Reach { from, to, meters }) }
  }
}

// The tracks that aren't under water.
pub fn Tracks.rivers(self, depth: Depths) -> List<Reach> {
  claim every reach in result {
    depth[reach.from] == 0 and reach.to == @ways[reach.from] and reach.to != reach.from
  }

  var reaches = List<Reach>()
  for from in 0..cell_count {
    if depth[from] == 0 and @ways[from] != from {
      reaches.push(Reach { from, to: @ways[from], meters: @meters[from] })
    }
  }

  reaches
}
