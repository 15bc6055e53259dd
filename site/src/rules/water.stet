// All the water in the world, as ice, as water on the map, or in the open ocean beyond its edge.
// Ice is measured by the water that it holds. This file says what the water does, while
// water/promises.stet defines what its claims say, and water/lemmas.stet proves them.
import ./basins { Amounts, Land, Levels, total_in }
import ./bounds { Depths, Heights, highest_brim, inlet, thickest_ice, water_supply }
import ./grid { Cell, Side, are_neighbors, cell_count, meter, neighbor }
import ./lakes
import ./paths { Mask, Search, Walk, are_joined }
import ./rivers { Reach, Tracks, lead_down }

part water/promises, water/lemmas

// The ocean beyond the map is as wide as this many cells.
pub const offshore_area = cell_count

// The ocean gives no more water for ice once it's down to this level.
pub const lowest_level = -220 * meter

// The sea stops this far from where it began. No ice that's been tried takes it near there.
pub const sea_range = 400 * meter
pub type Level = Int where -sea_range <= it <= sea_range

// How much a lake loses at each step, once it's cut off from the ocean.
pub const evaporation = meter / 5

// `depth` is the sea or the lake on each cell, and `meltwater` has yet to run off it. `offshore` is
// the rest, and the sea's level is 0 when that is `offshore_at_rest`. `ocean` is where the sea
// reached when it last settled, `inflow` is the water that then ran into it, and `rivers` are the
// ways that water then took.
pub type Water {
  pub readonly ice: Depths,
  pub readonly depth: Depths,
  pub readonly meltwater: Amounts,
  pub readonly offshore: Size,
  pub readonly level: Level,
  pub readonly ocean: Search,
  pub readonly offshore_at_rest: Size,
  pub readonly inflow: Size = 0,
  pub readonly rivers: List<Reach> = [],
}
  // Ice plus all other water is constant.
  claim @ice.sum() + @depth.sum() + @meltwater.sum() + @offshore == water_supply
  claim every cell: Cell { @ice[cell] <= most_ice(cell) }
  claim @offshore_at_rest + lowest_level * offshore_area >= 0
  claim every method { @offshore_at_rest == old @offshore_at_rest }

// An ocean at level 0, with no ice and no lakes.
pub fn Water.new(ground: Heights) -> Water {
  claim is_settled(result, ground) and lakes_are_level(result, ground)
  claim result.rivers.is_empty()
  claim result.level == 0 and result.offshore == result.offshore_at_rest
  claim every cell: Cell {
    result.ice[cell] == 0 and (result.depth[cell] > 0) == result.ocean.reaches(cell)
  }

  nothing: Depths = List.filled(cell_count, 0)
  var water = Water {
    ice: nothing,
    depth: nothing,
    meltwater: List.filled(cell_count, 0),
    offshore: water_supply,
    level: 0,
    ocean: Search(low_cells(ground, nothing, 0), inlet),
    offshore_at_rest: water_supply,
  }

  water.fill_sea(ground)
  water.offshore_at_rest = water.offshore
  water
}

pub fn Water.is_dry(self, cell: Cell) -> Bool { @ice[cell] == 0 and @depth[cell] == 0 }

// ## Ice

// The ocean beyond the map carries off ice that comes near it, so the rim is always open water.
pub fn most_ice(cell: Cell) -> Size {
  claim if grid.is_inside(cell, 1) { 400 * meter <= result <= 4500 * meter } else { result == 0 }
  claim if grid.is_inside(cell, 12) { result == 4500 * meter }

  (x, y) = (grid.column(cell), grid.row(cell))
  from_rim = min(min(x, grid.width - 1 - x), min(y, grid.height - 1 - y))
  min(thickest_ice, from_rim * 400 * meter)
}

// How much ice each cell is to gain. It's negative for a loss.
pub type Gain = Int where -10_000 * meter <= it <= 10_000 * meter
pub type Gains = List<Gain> where it.size == cell_count

// As much of a gain as the cell can hold.
pub fn Water.room_for(self, cell: Cell, gain: Gain) -> Size {
  max(min(gain, most_ice(cell) - @ice[cell]), 0)
}

// Melts what each cell is to lose, and freezes its ration of what it's to gain.
pub fn Water.change_ice(edit self, gains: Gains) {
  spec before = old self
  spec cells = range_list(0, cell_count)
  spec all_due = cells.sum(cell => before.room_for(cell, gains[cell]))
  claim @depth == old @depth and @level == old @level and identical(@ocean, old @ocean)
  claim old @offshore - @offshore <= max(old @spare(), 0)
  claim every cell: Cell {
    snow = ration(before, before.room_for(cell, gains[cell]), all_due)
    @ice[cell] == max(before.ice[cell] + min(gains[cell], 0), 0) + snow
  }

  claim every cell: Cell {
    @meltwater[cell] == before.meltwater[cell] + thawed(before, other => @ice[other])[cell]
  }

  var total = 0
  for cell in 0..cell_count {
    invariant total == cells[..cell].sum(done => @room_for(done, gains[done]))

    total += @room_for(cell, gains[cell])
  }

  paid = min(total, max(@spare(), 0))
  for cell in 0..cell_count {
    // The cells so far have taken no more than their fraction, so the ocean lasts to the end.
    invariant (before.offshore - @offshore) * total
      <= paid * cells[..cell].sum(done => before.room_for(done, gains[done]))

    due = @room_for(cell, gains[cell])
    spec so_far = cells[..cell].sum(done => before.room_for(done, gains[done]))
    prove so_far + due == cells[..cell + 1].sum(done => before.room_for(done, gains[done]))
    proof ration_is_affordable(before.offshore - @offshore, so_far, due, paid, total)
    if due > 0 { @freeze(cell, due * paid / total) }
    if gains[cell] < 0 { @melt(cell, -gains[cell]) }
  }
}

// Turns up to this much of the ocean into ice on a cell.
pub fn Water.freeze(edit self, cell: Cell, amount: Size) {
  claim @depth == old @depth

  taken = max(min(amount, min(@spare(), most_ice(cell) - @ice[cell])), 0)
  @ice[cell] += i32(taken)
  @offshore -= taken
}

// How much more the ocean can give.
pub fn Water.spare(self) -> Int {
  claim result == @offshore - (@offshore_at_rest - 220 * meter * offshore_area)

  @offshore - @offshore_at_rest - lowest_level * offshore_area
}

// Turns up to this much of a cell's ice into water, which at sea joins the ocean.
pub fn Water.melt(edit self, cell: Cell, amount: Size) {
  claim @depth == old @depth

  melted = min(amount, Int(@ice[cell]))
  @ice[cell] -= i32(melted)
  if @ocean.reaches(cell) { @offshore += melted } else { @meltwater[cell] += melted }
}

// Moves up to this much ice from one cell to another.
pub fn Water.slide(edit self, from: Cell, to: Cell, amount: Size) {
  claim @depth == old @depth

  moved = i32(max(min(amount, min(Int(@ice[from]), most_ice(to) - @ice[to])), 0))
  @ice[from] -= moved
  @ice[to] += moved
}

// ## The sea and the lakes

// Lets the water on the land run downhill, to rest in lakes or to join the ocean. The sea's level
// moves toward that ocean's, and the sea comes into every low cell that it can reach.
pub fn Water.settle(edit self, ground: Heights) {
  claim is_settled(self, ground) and lakes_are_level(self, ground) and @ice == old @ice
  claim runs_downhill(old @depth, old @meltwater, self, ground) and rivers_run_down(self, ground)
  claim follows_ocean(old self, self, old @offshore + @inflow, 0)
  claim counts_inflow(old @level, old @depth, old @meltwater, self, ground)

  // The sea never moves away from the open ocean's level, or past it, so it can't swing or run off.
  spec old_surplus = old (@offshore - @offshore_at_rest)
  claim min(old @level * offshore_area, old_surplus + @inflow)
    <= @level * offshore_area
    <= max(old @level * offshore_area, old_surplus + @inflow)

  // A falling sea leaves water on the land, so it moves first. What runs into it can only raise it.
  start = @level
  @level = @level_after(start)
  @ocean = Search(low_cells(ground, @ice, @level), inlet)
  land = @land(ground)
  spec (had, melted) = (@depth, @meltwater)
  tracks = @run_off(ground, land)
  spec low = self
  risen = @level_after(start)
  if risen > @level {
    @level = risen
    @ocean = Search(low_cells(ground, @ice, @level), inlet)
  }

  @fill_sea(ground)
  @rivers = tracks.rivers(@depth)
  proof outlasts_rise(had, melted, low, self, ground)
  prove low.level == level_before_rivers(start, had, melted, self)
  prove is_before_rise(low, had, melted, self, ground)
  prove @inflow == had.sum() + melted.sum() - low.depth.sum()
}

// The cells where the ground, with any ice on it, is below this level.
pub fn low_cells(ground: Heights, ice: Depths, level: Int) -> Mask {
  claim every cell: Cell { result[cell] == (ground[cell] + ice[cell] < level) }

  List.filled_by(cell_count, cell => Int(ground[cell]) + ice[cell] < level)
}

// The map's own cells take their share of any rise. Counting them all as sea keeps the level from
// overshooting, and it closes most of the gap each time.
fn Water.level_after(self, level: Level) -> Level {
  excess = @offshore - @offshore_at_rest - level * offshore_area
  (level + excess / (offshore_area + cell_count)).clamp(-sea_range, sea_range)
}

// On a map with no sea, water still joins the ocean at the inlet.
fn Water.land(self, ground: Heights) -> Land {
  claim is_land_of(result, self, ground)

  var floors: Levels = List.filled(cell_count, 0), holds: Mask = List.filled(cell_count, false)
  for cell in 0..cell_count {
    floors[cell] = Int(ground[cell]) + @ice[cell]
    holds[cell] = cell != inlet and not @ocean.reaches(cell)
  }

  Land(floors, holds)
}

// Lets the water on the land run downhill, and gives the ocean what reaches it.
fn Water.run_off(edit self, ground: Heights, land: Land) -> Tracks {
  proved require is_ocean_up_to_date(self, ground) and is_land_of(land, self, ground)
  claim @ice == old @ice and @level == old @level and identical(@ocean, old @ocean)
  claim has_run_off(old @depth, old @meltwater, self, ground) and lead_down(result, land)
  claim @offshore == old @offshore + @inflow
  claim every cell: Cell {
    if @ocean.reaches(cell) { @depth[cell] == (old @depth)[cell] }
  }

  spec (had, melted) = (@depth, @meltwater)
  var loose: Amounts = List.filled(cell_count, 0)
  for cell in 0..cell_count {
    loose[cell] = @meltwater[cell] + if @ocean.reaches(cell) { 0 } else { Int(@depth[cell]) }
  }

  spec before = loose
  proof is_some_of(before, had, melted)
  (after, tracks) = lakes.level(land, loose)
  proof stands_within_brims(self, ground, land, after)
  var inflow = 0
  for cell in 0..cell_count {
    invariant every other: Cell {
      @depth[other]
        == if other >= cell or @ocean.reaches(other) {
          had[other]
        } else if land.holds[other] {
          after[other]
        } else {
          0
        }
    }

    invariant @depth.sum() + inflow + before[..cell].sum()
      == had.sum() + after[..cell].sum() + melted[..cell].sum()
    invariant 0 <= inflow <= after[..cell].sum()

    kept = if land.holds[cell] { after[cell] } else { 0 }
    if not @ocean.reaches(cell) { @depth[cell] = i32(kept) }
    inflow += after[cell] - kept
  }

  @meltwater = List.filled(cell_count, 0)
  @inflow = inflow
  @offshore += inflow
  proof has_come_to_rest(had, melted, self, ground, land, before, after)
  tracks
}

// Brings every cell of the sea to its level.
fn Water.fill_sea(edit self, ground: Heights) {
  proved require is_ocean_up_to_date(self, ground) and every cell: Cell { @meltwater[cell] == 0 }
  claim @ice == old @ice and @level == old @level and identical(@ocean, old @ocean)
  claim @meltwater == old @meltwater and @inflow == old @inflow and identical(@rivers, old @rivers)
  claim every cell: Cell {
    @depth[cell]
      == if @ocean.reaches(cell) { @level - ground[cell] - @ice[cell] } else { (old @depth)[cell] }
  }

  for cell in 0..cell_count {
    if not @ocean.reaches(cell) { continue }
    depth = @level - ground[cell] - @ice[cell]
    lost = @depth[cell] - depth
    @depth[cell] = i32(depth)
    proof ocean_never_runs_dry(@ice, @depth)
    @offshore += lost
  }
}

// Lakes dry up, and their water comes back to the ocean as rain.
pub fn Water.evaporate(edit self) {
  claim @ice == old @ice and @level == old @level and @meltwater == old @meltwater
  claim 0 <= @offshore - old @offshore <= evaporation * cell_count
  claim @depth == dried_by(old self, evaporation)

  for cell in 0..cell_count {
    if @ocean.reaches(cell) { continue }
    lost = min(@depth[cell], evaporation)
    @depth[cell] -= lost
    @offshore += lost
  }
}
