// The soft rock far below the map. The crust floats on it, so the ground sinks where rock has crept
// away, and rises where it has gathered. It moves only on a large scale, so it's kept in blocks
// that are several cells wide.
import ./bounds { water_supply }
import ./grid { Cell, meter }

pub const block_cells = 4
pub const columns = grid.width / block_cells
pub const rows = grid.height / block_cells
pub const block_count = columns * rows

// How thick the soft layer is when nothing weighs on it.
const resting_thickness = 100_000 * meter
pub const rock_supply = block_count * resting_thickness

// The crust bends no further than this. The heaviest ice that's been tried goes about half as far.
pub const deepest_hollow = -2500 * meter
pub const highest_bulge = 1000 * meter
const thinnest = resting_thickness + deepest_hollow
const thickest = resting_thickness + highest_bulge

// At each step, one part in this many of a difference in pressure flows to a neighbor.
const viscosity = 4

// A block's pressure depends this many times as much on each neighbor's as on its own weight. That
// spreads the pressure for some five blocks, so a small hollow fills no faster than a large one.
const sharing = 25

pub type Block = Int where 0 <= it < block_count

// The extra weight on each block, as a depth of water. It's never more than all the water there is.
pub type Weight = Int where -water_supply <= it <= water_supply
pub type Load = List<Weight> where it.size == block_count

pub type Lift = Int where deepest_hollow <= it <= highest_bulge
type Thickness = Int where thinnest <= it <= thickest
type Thicknesses = List<Thickness> where it.size == block_count

// A pressure is given as the height of rock that would cause it, and is 0 at rest.
pub type Pressures = List<Weight> where it.size == block_count

pub type Mantle { pub readonly rock: Thicknesses, pub readonly pressure: Pressures }
  // No rock is ever made or lost.
  claim @rock.sum() == rock_supply

pub fn Mantle.new() -> Mantle {
  claim every block: Block { result.lift(block) == 0 }

  Mantle {
    rock: List.filled(block_count, resting_thickness),
    pressure: List.filled(block_count, 0),
  }
}

pub fn block_at(x: Int, y: Int) -> Block {
  y.clamp(0, rows - 1) * columns + x.clamp(0, columns - 1)
}

pub fn block_under(cell: Cell) -> Block {
  claim 0 <= grid.column(cell) - result % columns * block_cells < block_cells
  claim 0 <= grid.row(cell) - result / columns * block_cells < block_cells

  block_at(grid.column(cell) / block_cells, grid.row(cell) / block_cells)
}

// How far a block's top is above where it rests. It's negative in a hollow.
pub fn Mantle.lift(self, block: Block) -> Lift { @rock[block] - resting_thickness }

// Lets rock flow for one step, from each block to those of its neighbors that are under less
// pressure.
pub fn Mantle.creep(edit self, load: Load) {
  @bear(spread_by_crust(load))
  for block in 0..block_count {
    (x, y) = (block % columns, block / columns)
    (east, south) = (block_at(x + 1, y), block_at(x, y + 1))
    @shift(block, east, (@pressure[block] - @pressure[east]) / viscosity)
    @shift(block, south, (@pressure[block] - @pressure[south]) / viscosity)
  }
}

// The crust is stiff, so it bends some way beyond the edge of a load.
fn spread_by_crust(take load: Load) -> Load {
  var spread = load
  for _ in 0..4 {
    spread = List.filled_by(block_count, block => (spread[block] + sum_around(spread, block)) / 5)
  }

  spread
}

// Brings the pressures toward what this load calls for. Rock is 3.3 times as dense as water.
fn Mantle.bear(edit self, load: Load) {
  weight = List.filled_by(block_count, block => @lift(block) + load[block] * 10 / 33)
  for _ in 0..6 {
    @pressure = List.filled_by(block_count, block => {
      (weight[block] + sharing * sum_around(@pressure, block)) / (1 + 4 * sharing)
    })
  }
}

fn sum_around(values: [Weight], block: Block) -> Int {
  require values.size == block_count

  (x, y) = (block % columns, block / columns)
  values[block_at(x - 1, y)]
    + values[block_at(x + 1, y)]
    + values[block_at(x, y - 1)]
    + values[block_at(x, y + 1)]
}

// Moves rock from one block to another, or back if the amount is negative.
fn Mantle.shift(edit self, from: Block, to: Block, amount: Int) {
  moved = amount.clamp(-@most_to_move(to, from), @most_to_move(from, to))
  @rock[from] -= moved
  @rock[to] += moved
}

fn Mantle.most_to_move(self, from: Block, to: Block) -> Size {
  min(@rock[from] - thinnest, thickest - @rock[to])
}

// For a column or a row of cells: its own block, the next nearest, and how many eighths of its lift
// it takes from its own.
spec fn nearest_blocks(position: Int) -> (Int, Int, Int) {
  own = position / block_cells
  match position % block_cells {
    0 => (own, own - 1, 5)
    1 => (own, own - 1, 7)
    2 => (own, own + 1, 7)
    else => (own, own + 1, 5)
  }
}

// The weighted mean of the four blocks that are nearest a cell, in 64ths of a millimeter.
spec fn exact_lift(mantle: Mantle, cell: Cell) -> Int {
  (x, next_x, across) = nearest_blocks(grid.column(cell))
  (y, next_y, down) = nearest_blocks(grid.row(cell))
  own_row = across * mantle.lift(block_at(x, y)) + (8 - across) * mantle.lift(block_at(next_x, y))
  next_row =
    across * mantle.lift(block_at(x, next_y)) + (8 - across) * mantle.lift(block_at(next_x, next_y))
  down * own_row + (8 - down) * next_row
}

// How far the ground of a cell has been lifted, blended from the four nearest blocks.
pub fn Mantle.lift_at(self, cell: Cell) -> Lift {
  // Rounding moves it by less than 2 mm.
  claim (64 * result - exact_lift(self, cell)).abs() < 2 * 64

  (x, east_share) = between_blocks(grid.column(cell))
  (y, south_share) = between_blocks(grid.row(cell))
  north = blend(@lift(block_at(x, y)), @lift(block_at(x + 1, y)), east_share)
  south = blend(@lift(block_at(x, y + 1)), @lift(block_at(x + 1, y + 1)), east_share)
  blend(north, south, south_share)
}

// Places between blocks are counted in half cells, since a block's middle is on a cell's edge.
const shares = 2 * block_cells
type Share = Int where 0 <= it < shares

// The last block whose middle comes before this column or row, and the shares of the way to the
// next.
fn between_blocks(position: Size) -> (Int, Share) {
  half_cells = 2 * position + 1 + block_cells
  (half_cells / shares - 1, half_cells % shares)
}

fn blend(a: Lift, b: Lift, share: Share) -> Lift { a + (b - a) * share / shares }
