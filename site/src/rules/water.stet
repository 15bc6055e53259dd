// All the water in the world, as ice, as water on the map, or in the open ocean beyond its edge.
// Ice is measured by the water that it holds.
import ./basins { Amounts, Land, Levels, total_in }
import ./bounds { Depths, Heights, highest_brim, inlet, thickest_ice, water_supply }
import ./grid { Cell, Side, are_neighbors, cell_count, meter, neighbor }
import ./lakes
import ./paths { Search, Mask, Walk, are_joined }
import ./rivers { Reach, Tracks, lead_down }

// The ocean beyond the map is as wide as this many cells.
pub const offshore_area = cell_count

// The ocean gives no more water for ice once it's down to this level.
pub const lowest_level = -220 * meter

// The sea stops this far from where it began. No ice that's been tried takes it near there.
pub const sea_range = 400 * meter
pub type Level = Int where -sea_range <= it <= sea_range

// How much a lake loses at each step, once it's cut off from the ocean.
pub const evaporation = meter / 5

// `depth` is the sea or the lake on each cell, and `meltwater` has yet to run off it. `offshore` is
// the rest, and the sea's level is 0 when that is `offshore_at_rest`. `ocean` is where the sea
// reached when it last settled, `inflow` is the water that then ran into it, and `rivers` are the
// ways that water then took.
pub type Water {
  pub readonly ice: Depths,
  pub readonly depth: Depths,
  pub readonly meltwater: Amounts,
  pub readonly offshore: Size,
  pub readonly level: Level,
  pub readonly ocean: Search,
  pub readonly offshore_at_rest: Size,
  pub readonly inflow: Size = 0,
  pub readonly rivers: List<Reach> = [],
}
  // Ice plus all other water is constant.
  claim @ice.sum() + @depth.sum() + @meltwater.sum() + @offshore == water_supply
  claim every cell: Cell { @ice[cell] <= most_ice(cell) }
  claim @offshore_at_rest + lowest_level * offshore_area >= 0
  claim every method { @offshore_at_rest == old @offshore_at_rest }

// The ocean beyond the map carries off ice that comes near it, so the rim is always open water.
pub fn most_ice(cell: Cell) -> Size {
  claim if grid.is_inside(cell, 1) { 400 * meter <= result <= 4500 * meter } else { result == 0 }
  claim if grid.is_inside(cell, 12) { result == 4500 * meter }

  (x, y) = (grid.column(cell), grid.row(cell))
  from_rim = min(min(x, grid.width - 1 - x), min(y, grid.height - 1 - y))
  min(thickest_ice, from_rim * 400 * meter)
}

// The cells where the ground, with any ice on it, is below this level.
pub fn low_cells(ground: Heights, ice: Depths, level: Int) -> Mask {
  claim every cell: Cell { result[cell] == (ground[cell] + ice[cell] < level) }

  List.filled_by(cell_count, cell => Int(ground[cell]) + ice[cell] < level)
}

// A cell's brim is the lowest height at which water could run from it to the ocean, over the ground
// and any ice on it. So a height is above the brim if there's a way there that stays below it.
pub spec fn is_above_brim(ground: Heights, ice: Depths, cell: Cell, height: Int) -> Bool {
  are_joined(low_cells(ground, ice, height), cell, inlet)
}

// The top of whatever is on a cell.
pub spec fn surface(water: Water, ground: Heights, cell: Cell) -> Int {
  ground[cell] + water.ice[cell] + water.depth[cell]
}

spec fn is_ocean_up_to_date(water: Water, ground: Heights) -> Bool {
  water.ocean.source == inlet and water.ocean.open == low_cells(ground, water.ice, water.level)
}

// The sea is every low cell that other low cells join to the ocean, and it's level there. No other
// water stands above its brim, or has yet to run off.
pub spec fn is_settled(water: Water, ground: Heights) -> Bool {
  water.ocean.source == inlet
    and (every cell: Cell { water.meltwater[cell] == 0 })
    and (every cell: Cell {
      water.ocean.open[cell] == (ground[cell] + water.ice[cell] < water.level)
    })
    and (every cell: Cell {
      if water.ocean.reaches(cell) {
        surface(water, ground, cell) == water.level
      } else {
        not is_above_brim(ground, water.ice, cell, surface(water, ground, cell))
      }
    })
}

// The cells that have water, and that the sea doesn't reach.
spec fn lake_cells(water: Water) -> Mask {
  List.filled_by(cell_count, cell => water.depth[cell] > 0 and not water.ocean.reaches(cell))
}

// Lake cells that are joined side to side share one surface, to within 10 cm. No other cell beside
// them, with any ice on it, is more than 10 cm below that.
pub spec fn lakes_are_level(water: Water, ground: Heights) -> Bool {
  every cell: Cell {
    every other: Cell {
      if are_joined(lake_cells(water), cell, other) {
        lowest = surface(water, ground, cell) - meter / 10
        surface(water, ground, other) >= lowest and every side: Side {
          beside = neighbor(other, side)
          lake_cells(water)[beside] or ground[beside] + water.ice[beside] >= lowest
        }
      }
    }
  }
}

// A river runs from side to side of cells, never uphill, and leaves no water on them.
pub spec fn rivers_run_down(water: Water, ground: Heights) -> Bool {
  every reach in water.rivers {
    are_neighbors(reach.from, reach.to)
      and ground[reach.to] + water.ice[reach.to] <= ground[reach.from] + water.ice[reach.from]
      and water.depth[reach.from] == 0
  }
}

// Whether every cell beside a region, with any ice on it, stands above the region's surface there.
spec fn is_behind_ridge(water: Water, ground: Heights, region: Mask) -> Bool {
  every cell: Cell {
    every side: Side {
      beside = neighbor(cell, side)
      if region[cell] and not region[beside] {
        ground[beside] + water.ice[beside] > surface(water, ground, cell)
      }
    }
  }
}

// Whether all the land around a region, with any ice or lake on it, is lower than the ground and
// ice beside it in the region.
spec fn is_out_of_reach(water: Water, ground: Heights, region: Mask) -> Bool {
  every cell: Cell {
    every side: Side {
      beside = neighbor(cell, side)
      if not region[cell] and not water.ocean.reaches(cell) and region[beside] {
        ground[beside] + water.ice[beside] > surface(water, ground, cell)
      }
    }
  }
}

// A basin is made of cells, joined side to side, whose ground and ice lie below their brim. This
// says that a region is made of whole basins, and that none of it is full to its brim.
spec fn has_room(water: Water, ground: Heights, region: Mask) -> Bool {
  every cell: Cell {
    if region[cell] {
      not is_above_brim(ground, water.ice, cell, surface(water, ground, cell) + 1)
        and every side: Side {
          beside = neighbor(cell, side)
          floor = ground[beside] + water.ice[beside]
          region[beside] or is_above_brim(ground, water.ice, beside, floor + 1)
        }
    }
  }
}

spec fn is_inland(water: Water, region: Mask) -> Bool {
  not region[inlet] and every cell: Cell { not (region[cell] and water.ocean.reaches(cell)) }
}

// A region was given the water that it had, and what melted on it. It has gained no more unless
// some could run down into it. It has lost none if it's a basin that isn't full, or is behind a
// ridge.
spec fn keeps_its_water(
  had: Depths,
  melted: Amounts,
  water: Water,
  ground: Heights,
  region: Mask,
) -> Bool {
  given = total_in(region, cell => had[cell] + melted[cell])
  held = total_in(region, cell => water.depth[cell])
  (if is_out_of_reach(water, ground, region) { held <= given })
    and (if has_room(water, ground, region) { held >= given })
    and (if is_behind_ridge(water, ground, region) { held >= given })
}

// That holds for every part of the land, whatever its shape.
pub spec fn runs_downhill(had: Depths, melted: Amounts, water: Water, ground: Heights) -> Bool {
  every region: Mask {
    if is_inland(water, region) { keeps_its_water(had, melted, water, ground, region) }
  }
}

// The water on each cell, once each that's cut off has given up this much, or all that it has.
pub spec fn dried_by(water: Water, amount: Size) -> Depths {
  List.filled_by(cell_count, cell => if water.ocean.reaches(cell) {
    water.depth[cell]
  } else {
    i32(max(water.depth[cell] - amount, 0))
  })
}

// The sea has gone halfway, to within a millimeter, to the level of an open ocean that holds
// `offshore`, and up to `rain` more. That level is 0 at rest, and goes up or down by the water that
// the ocean gains or loses, over its area. The sea falls short only at the end of its range.
pub spec fn follows_ocean(before: Water, after: Water, offshore: Int, rain: Int) -> Bool {
  surplus = offshore - before.offshore_at_rest
  aim = (2 * after.level - before.level) * offshore_area
  (aim > surplus - 2 * offshore_area or after.level == sea_range)
    and (aim < surplus + rain + 2 * offshore_area or after.level == -sea_range)
}

// Where the sea stands while the rivers run. It has gone halfway from `start` to the level of an
// ocean that holds all the water that isn't on the map.
spec fn level_before_rivers(start: Level, had: Depths, melted: Amounts, water: Water) -> Int {
  surplus = water_supply - water.ice.sum() - had.sum() - melted.sum() - water.offshore_at_rest
  (start + (surplus - start * offshore_area) / (2 * offshore_area)).clamp(-sea_range, sea_range)
}

// `low` is this water before the rivers raised the sea. The land's water had come to rest, and lay
// just as it does now wherever that's still land. The sea's own cells held what they had.
spec fn is_before_rise(
  low: Water,
  had: Depths,
  melted: Amounts,
  water: Water,
  ground: Heights,
) -> Bool {
  low.ice == water.ice
    and is_ocean_up_to_date(low, ground)
    and has_run_off(had, melted, low, ground)
    and every cell: Cell {
      (if low.ocean.reaches(cell) { low.depth[cell] == had[cell] })
        and (water.ocean.reaches(cell) or low.depth[cell] == water.depth[cell])
    }
}

// The rivers have brought the ocean just what the land has lost. That's the water that it had and
// all that melted on it, less what it held once that had run off.
pub spec fn counts_inflow(
  start: Level,
  had: Depths,
  melted: Amounts,
  water: Water,
  ground: Heights,
) -> Bool {
  any low: Water {
    low.level == level_before_rivers(start, had, melted, water)
      and is_before_rise(low, had, melted, water, ground)
      and water.inflow == had.sum() + melted.sum() - low.depth.sum()
  }
}

// How much less water there is on the cells that were land with the sea at this level. Any that the
// sea has since taken count as dry.
spec fn lost_above(level: Int, had: Depths, water: Water, ground: Heights) -> Int {
  range_list(0, cell_count).sum(cell => {
    kept = if water.ocean.reaches(cell) { 0 } else { water.depth[cell] }
    if is_above_brim(ground, water.ice, cell, level) { 0 } else { had[cell] - kept }
  })
}

// So the rivers can have brought only one amount, unless they've raised the sea over a basin.
pub proof fn inflow_is_exact(
  start: Level,
  had: Depths,
  melted: Amounts,
  water: Water,
  ground: Heights,
) {
  require counts_inflow(start, had, melted, water, ground)
  require every cell: Cell {
    level = level_before_rivers(start, had, melted, water)
    if water.ocean.reaches(cell) and not is_above_brim(ground, water.ice, cell, level) {
      is_above_brim(ground, water.ice, cell, ground[cell] + water.ice[cell] + 1)
    }
  }

  claim water.inflow
    == melted.sum() + lost_above(level_before_rivers(start, had, melted, water), had, water, ground)

  level = level_before_rivers(start, had, melted, water)
  prove every low: Water {
    if low.level == level and is_before_rise(low, had, melted, water, ground) {
      had.sum() - low.depth.sum() == lost_above(level, had, water, ground)
    }
  } by {
    if low.level == level and is_before_rise(low, had, melted, water, ground) {
      prove every cell: Cell {
        low.ocean.reaches(cell) == is_above_brim(ground, water.ice, cell, level)
      }

      prove every cell: Cell {
        if water.ocean.reaches(cell) and not low.ocean.reaches(cell) { low.depth[cell] == 0 }
      } by {
        runs_off_higher(
          ground,
          water.ice,
          cell,
          ground[cell] + water.ice[cell] + 1,
          surface(low, ground, cell),
        )
      }
    }
  }
}

// An ocean at level 0, with no ice and no lakes.
pub fn Water.new(ground: Heights) -> Water {
  claim is_settled(result, ground) and lakes_are_level(result, ground)
  claim result.rivers.is_empty()
  claim result.level == 0 and result.offshore == result.offshore_at_rest
  claim every cell: Cell {
    result.ice[cell] == 0 and (result.depth[cell] > 0) == result.ocean.reaches(cell)
  }

  nothing: Depths = List.filled(cell_count, 0)
  var water = Water {
    ice: nothing,
    depth: nothing,
    meltwater: List.filled(cell_count, 0),
    offshore: water_supply,
    level: 0,
    ocean: Search(low_cells(ground, nothing, 0), inlet),
    offshore_at_rest: water_supply,
  }

  water.fill_sea(ground)
  water.offshore_at_rest = water.offshore
  water
}

pub fn Water.is_dry(self, cell: Cell) -> Bool { @ice[cell] == 0 and @depth[cell] == 0 }

proof fn ocean_never_runs_dry(ice: Depths, depth: Depths) {
  claim ice.sum() + depth.sum() <= water_supply
}

// ## Ice

// The ice that a cell gets, if it's due this much and the whole map is due `total`. When the ocean
// can't pay for it all, every cell gets the same fraction of its due, rounded down.
pub spec fn ration(water: Water, due: Int, total: Int) -> Int {
  spare = max(water.spare(), 0)
  if total <= spare { due } else { due * spare / total }
}

// The water that each cell gets, if melting leaves it with this much ice. At sea it gets none,
// since that water joins the ocean.
pub spec fn thawed(water: Water, ice_left: fn(Cell) -> Int) -> Amounts {
  List.filled_by(cell_count, cell => if water.ocean.reaches(cell) {
    0
  } else {
    (water.ice[cell] - ice_left(cell)).clamp(0, water.ice[cell])
  })
}

// How much ice each cell is to gain. It's negative for a loss.
pub type Gain = Int where -10_000 * meter <= it <= 10_000 * meter
pub type Gains = List<Gain> where it.size == cell_count

// As much of a gain as the cell can hold.
pub fn Water.room_for(self, cell: Cell, gain: Gain) -> Size {
  max(min(gain, most_ice(cell) - @ice[cell]), 0)
}

// Melts what each cell is to lose, and freezes its ration of what it's to gain.
pub fn Water.change_ice(edit self, gains: Gains) {
  spec before = old self
  spec cells = range_list(0, cell_count)
  spec all_due = cells.sum(cell => before.room_for(cell, gains[cell]))
  claim @depth == old @depth and @level == old @level and identical(@ocean, old @ocean)
  claim old @offshore - @offshore <= max(old @spare(), 0)
  claim every cell: Cell {
    snow = ration(before, before.room_for(cell, gains[cell]), all_due)
    @ice[cell] == max(before.ice[cell] + min(gains[cell], 0), 0) + snow
  }

  claim every cell: Cell {
    @meltwater[cell] == before.meltwater[cell] + thawed(before, other => @ice[other])[cell]
  }

  var total = 0
  for cell in 0..cell_count {
    invariant total == cells[..cell].sum(done => @room_for(done, gains[done]))

    total += @room_for(cell, gains[cell])
  }

  paid = min(total, max(@spare(), 0))
  for cell in 0..cell_count {
    // The cells so far have taken no more than their fraction, so the ocean lasts to the end.
    invariant (before.offshore - @offshore) * total
      <= paid * cells[..cell].sum(done => before.room_for(done, gains[done]))

    due = @room_for(cell, gains[cell])
    spec so_far = cells[..cell].sum(done => before.room_for(done, gains[done]))
    prove so_far + due == cells[..cell + 1].sum(done => before.room_for(done, gains[done]))
    proof ration_is_affordable(before.offshore - @offshore, so_far, due, paid, total)
    if due > 0 { @freeze(cell, due * paid / total) }
    if gains[cell] < 0 { @melt(cell, -gains[cell]) }
  }
}

proof fn ration_is_affordable(taken: Int, so_far: Int, due: Int, paid: Int, total: Int) {
  require due >= 0 and 0 <= paid <= total and so_far + due <= total
  require taken * total <= paid * so_far
  claim if total > 0 {
    taken + due * paid / total <= paid and 0 <= due * paid / total <= due
  }

  claim if total > 0 and paid == total { due * paid / total == due }
}

// Turns up to this much of the ocean into ice on a cell.
pub fn Water.freeze(edit self, cell: Cell, amount: Size) {
  claim @depth == old @depth

  taken = max(min(amount, min(@spare(), most_ice(cell) - @ice[cell])), 0)
  @ice[cell] += i32(taken)
  @offshore -= taken
}

// How much more the ocean can give.
pub fn Water.spare(self) -> Int {
  claim result == @offshore - (@offshore_at_rest - 220 * meter * offshore_area)

  @offshore - @offshore_at_rest - lowest_level * offshore_area
}

// Turns up to this much of a cell's ice into water, which at sea joins the ocean.
pub fn Water.melt(edit self, cell: Cell, amount: Size) {
  claim @depth == old @depth

  melted = min(amount, Int(@ice[cell]))
  @ice[cell] -= i32(melted)
  if @ocean.reaches(cell) { @offshore += melted } else { @meltwater[cell] += melted }
}

// Moves up to this much ice from one cell to another.
pub fn Water.slide(edit self, from: Cell, to: Cell, amount: Size) {
  claim @depth == old @depth

  moved = i32(max(min(amount, min(Int(@ice[from]), most_ice(to) - @ice[to])), 0))
  @ice[from] -= moved
  @ice[to] += moved
}

// ## The sea

// Lets the water on the land run downhill, to rest in lakes or to join the ocean. The sea's level
// moves toward that ocean's, and the sea comes into every low cell that it can reach.
pub fn Water.settle(edit self, ground: Heights) {
  claim is_settled(self, ground) and lakes_are_level(self, ground) and @ice == old @ice
  claim runs_downhill(old @depth, old @meltwater, self, ground) and rivers_run_down(self, ground)
  claim follows_ocean(old self, self, old @offshore + @inflow, 0)
  claim counts_inflow(old @level, old @depth, old @meltwater, self, ground)

  // The sea never moves away from the open ocean's level, or past it, so it can't swing or run off.
  spec old_surplus = old (@offshore - @offshore_at_rest)
  claim min(old @level * offshore_area, old_surplus + @inflow)
    <= @level * offshore_area
    <= max(old @level * offshore_area, old_surplus + @inflow)

  // A falling sea leaves water on the land, so it moves first. What runs into it can only raise it.
  start = @level
  @level = @level_after(start)
  @ocean = Search(low_cells(ground, @ice, @level), inlet)
  land = @land(ground)
  spec (had, melted) = (@depth, @meltwater)
  tracks = @run_off(ground, land)
  spec low = self
  risen = @level_after(start)
  if risen > @level {
    @level = risen
    @ocean = Search(low_cells(ground, @ice, @level), inlet)
  }

  @fill_sea(ground)
  @rivers = tracks.rivers(@depth)
  proof outlasts_rise(had, melted, low, self, ground)
  prove low.level == level_before_rivers(start, had, melted, self)
  prove is_before_rise(low, had, melted, self, ground)
  prove @inflow == had.sum() + melted.sum() - low.depth.sum()
}

// The map's own cells take their share of any rise. Counting them all as sea keeps the level from
// overshooting, and it closes most of the gap each time.
fn Water.level_after(self, level: Level) -> Level {
  excess = @offshore - @offshore_at_rest - level * offshore_area
  (level + excess / (offshore_area + cell_count)).clamp(-sea_range, sea_range)
}

// On a map with no sea, water still joins the ocean at the inlet.
fn Water.land(self, ground: Heights) -> Land {
  claim is_land_of(result, self, ground)

  var floors: Levels = List.filled(cell_count, 0), holds: Mask = List.filled(cell_count, false)
  for cell in 0..cell_count {
    floors[cell] = Int(ground[cell]) + @ice[cell]
    holds[cell] = cell != inlet and not @ocean.reaches(cell)
  }

  Land(floors, holds)
}

// Lets the water on the land run downhill, and gives the ocean what reaches it.
fn Water.run_off(edit self, ground: Heights, land: Land) -> Tracks {
  proved require is_ocean_up_to_date(self, ground) and is_land_of(land, self, ground)
  claim @ice == old @ice and @level == old @level and identical(@ocean, old @ocean)
  claim has_run_off(old @depth, old @meltwater, self, ground) and lead_down(result, land)
  claim @offshore == old @offshore + @inflow
  claim every cell: Cell {
    if @ocean.reaches(cell) { @depth[cell] == (old @depth)[cell] }
  }

  spec (had, melted) = (@depth, @meltwater)
  var loose: Amounts = List.filled(cell_count, 0)
  for cell in 0..cell_count {
    loose[cell] = @meltwater[cell] + if @ocean.reaches(cell) { 0 } else { Int(@depth[cell]) }
  }

  spec before = loose
  proof is_some_of(before, had, melted)
  (after, tracks) = lakes.level(land, loose)
  proof stands_within_brims(self, ground, land, after)
  var inflow = 0
  for cell in 0..cell_count {
    invariant every other: Cell {
      @depth[other]
        == if other >= cell or @ocean.reaches(other) {
          had[other]
        } else if land.holds[other] {
          after[other]
        } else {
          0
        }
    }

    invariant @depth.sum() + inflow + before[..cell].sum()
      == had.sum() + after[..cell].sum() + melted[..cell].sum()
    invariant 0 <= inflow <= after[..cell].sum()

    kept = if land.holds[cell] { after[cell] } else { 0 }
    if not @ocean.reaches(cell) { @depth[cell] = i32(kept) }
    inflow += after[cell] - kept
  }

  @meltwater = List.filled(cell_count, 0)
  @inflow = inflow
  @offshore += inflow
  proof has_come_to_rest(had, melted, self, ground, land, before, after)
  tracks
}

// Brings every cell of the sea to its level.
fn Water.fill_sea(edit self, ground: Heights) {
  proved require is_ocean_up_to_date(self, ground) and every cell: Cell { @meltwater[cell] == 0 }
  claim @ice == old @ice and @level == old @level and identical(@ocean, old @ocean)
  claim @meltwater == old @meltwater and @inflow == old @inflow and identical(@rivers, old @rivers)
  claim every cell: Cell {
    @depth[cell]
      == if @ocean.reaches(cell) { @level - ground[cell] - @ice[cell] } else { (old @depth)[cell] }
  }

  for cell in 0..cell_count {
    if not @ocean.reaches(cell) { continue }
    depth = @level - ground[cell] - @ice[cell]
    lost = @depth[cell] - depth
    @depth[cell] = i32(depth)
    proof ocean_never_runs_dry(@ice, @depth)
    @offshore += lost
  }
}

// Lakes dry up, and their water comes back to the ocean as rain.
pub fn Water.evaporate(edit self) {
  claim @ice == old @ice and @level == old @level and @meltwater == old @meltwater
  claim 0 <= @offshore - old @offshore <= evaporation * cell_count
  claim @depth == dried_by(old self, evaporation)

  for cell in 0..cell_count {
    if @ocean.reaches(cell) { continue }
    lost = min(@depth[cell], evaporation)
    @depth[cell] -= lost
    @offshore += lost
  }
}

// ## Why the lakes are level, and keep their water

spec fn is_land_of(land: Land, water: Water, ground: Heights) -> Bool {
  every cell: Cell {
    land.floors[cell] == ground[cell] + water.ice[cell]
      and land.holds[cell] == (cell != inlet and not water.ocean.reaches(cell))
  }
}

// All that's claimed of the water on the land, once it has settled.
spec fn has_run_off(had: Depths, melted: Amounts, water: Water, ground: Heights) -> Bool {
  (every cell: Cell {
    water.meltwater[cell] == 0
      and (water.ocean.reaches(cell)
        or not is_above_brim(ground, water.ice, cell, surface(water, ground, cell)))
  })
    and lakes_are_level(water, ground)
    and runs_downhill(had, melted, water, ground)
}

proof fn is_some_of(amounts: Amounts, had: Depths, melted: Amounts) {
  require every cell: Cell { amounts[cell] <= had[cell] + melted[cell] }
  claim amounts.sum() <= had.sum() + melted.sum()
}

proof fn runs_off_higher(ground: Heights, ice: Depths, cell: Cell, low: Int, high: Int) {
  claim if low <= high and is_above_brim(ground, ice, cell, low) {
    is_above_brim(ground, ice, cell, high)
  }
}

// Water can run off by way of any neighbor that it stands above.
proof fn runs_off_by(ground: Heights, ice: Depths, cell: Cell, side: Side, low: Int, high: Int) {
  claim if ground[cell] + ice[cell] < high
      and low <= high
      and is_above_brim(ground, ice, neighbor(cell, side), low) {
    is_above_brim(ground, ice, cell, high)
  }

  beside = neighbor(cell, side)
  if beside != cell
      and ground[cell] + ice[cell] < high
      and is_above_brim(ground, ice, beside, high) {
    paths.joins_neighbor(low_cells(ground, ice, high), cell, beside, inlet)
  }
}

// Water that stands above all the ground and ice can run west, and then north to the inlet.
proof fn runs_off_over_all(ground: Heights, ice: Depths, cell: Cell) {
  require every other: Cell { ice[other] <= thickest_ice }
  claim is_above_brim(ground, ice, cell, highest_brim + 1)
  decreases cell

  open = low_cells(ground, ice, highest_brim + 1)
  if cell == inlet {
    paths.path_joins(open, Walk { cells: [inlet] }, inlet, inlet)
  } else {
    next = if grid.column(cell) > 0 { cell - 1 } else { cell - grid.width }
    runs_off_over_all(ground, ice, next)
    paths.joins_neighbor(open, cell, next, inlet)
  }
}

proof fn stands_within_brims(water: Water, ground: Heights, land: Land, depths: Amounts) {
  require is_land_of(land, water, ground) and lakes.is_within_brims(land, depths)
  claim every cell: Cell {
    height = land.floors[cell] + depths[cell]
    if land.holds[cell] {
      not is_above_brim(ground, water.ice, cell, height) and height <= highest_brim
    }
  }

  prove every cell: Cell {
    height = land.floors[cell] + depths[cell]
    if land.holds[cell] {
      not is_above_brim(ground, water.ice, cell, height) and height <= highest_brim
    }
  } by {
    prove basins.cells_below(land, land.floors[cell] + depths[cell])
      == low_cells(ground, water.ice, land.floors[cell] + depths[cell])
    runs_off_over_all(ground, water.ice, cell)
  }
}

// A basin that isn't full has no way out.
proof fn is_walled_until_full(water: Water, ground: Heights, region: Mask) {
  claim if has_room(water, ground, region) { is_behind_ridge(water, ground, region) }

  if has_room(water, ground, region) {
    prove every cell: Cell {
      every side: Side {
        beside = neighbor(cell, side)
        if region[cell] and not region[beside] {
          ground[beside] + water.ice[beside] > surface(water, ground, cell)
        }
      }
    } by {
      floor = ground[neighbor(cell, side)] + water.ice[neighbor(cell, side)]
      runs_off_by(ground, water.ice, cell, side, floor + 1, surface(water, ground, cell) + 1)
    }
  }
}

// The land beside the sea is no lower than the sea's level.
proof fn coast_is_high(water: Water, ground: Heights) {
  require is_ocean_up_to_date(water, ground)
  claim every cell: Cell {
    every side: Side {
      beside = neighbor(cell, side)
      if water.ocean.reaches(cell) and not water.ocean.reaches(beside) {
        ground[cell] + water.ice[cell] < water.level <= ground[beside] + water.ice[beside]
      }
    }
  }
}

proof fn has_come_to_rest(
  had: Depths,
  melted: Amounts,
  water: Water,
  ground: Heights,
  land: Land,
  before: Amounts,
  after: Amounts,
) {
  require is_ocean_up_to_date(water, ground) and is_land_of(land, water, ground)
  require lakes.is_at_rest(land, after) and lakes.is_within_brims(land, after)
  require basins.has_run_down(land, lakes.surfaces(land, after), before, after)
  require every cell: Cell {
    water.meltwater[cell] == 0
      and if not water.ocean.reaches(cell) {
        before[cell] == had[cell] + melted[cell]
          and water.depth[cell] == if land.holds[cell] { after[cell] } else { 0 }
      }
  }

  claim has_run_off(had, melted, water, ground)

  stands_within_brims(water, ground, land, after)
  coast_is_high(water, ground)
  prove lake_cells(water) == lakes.wet_cells(land, after)
  prove lakes_are_level(water, ground)
  levels = lakes.surfaces(land, after)
  prove every region: Mask {
    if is_inland(water, region) { keeps_its_water(had, melted, water, ground, region) }
  } by {
    basins.is_volume(region, before, cell => had[cell] + melted[cell])
    basins.is_volume(region, after, cell => water.depth[cell])
    is_walled_until_full(water, ground, region)
    prove if is_behind_ridge(water, ground, region) { basins.is_walled(land, levels, region) }
    if is_out_of_reach(water, ground, region) {
      prove basins.is_walled(land, levels, basins.outside(region))
      basins.gains_none(land, levels, before, after, region)
    }
  }
}

// A rising sea takes in whole lakes, and leaves the others as they were.
proof fn outlasts_rise(had: Depths, melted: Amounts, low: Water, high: Water, ground: Heights) {
  require is_ocean_up_to_date(low, ground)
    and is_ocean_up_to_date(high, ground)
    and low.level <= high.level
  require high.ice == low.ice and high.meltwater == low.meltwater
  require every cell: Cell {
    high.ocean.reaches(cell) or high.depth[cell] == low.depth[cell]
  }

  require has_run_off(had, melted, low, ground)
  claim has_run_off(had, melted, high, ground)

  coast_is_high(high, ground)
  prove every cell: Cell {
    if low.ocean.reaches(cell) {
      high.ocean.reaches(cell)
    } else if high.ocean.reaches(cell) {
      surface(low, ground, cell) < high.level
    }
  } by {
    runs_off_higher(ground, low.ice, cell, low.level, high.level)
    runs_off_higher(ground, low.ice, cell, high.level, surface(low, ground, cell))
  }

  prove every cell: Cell {
    every side: Side {
      if lake_cells(high)[cell] { not high.ocean.reaches(neighbor(cell, side)) }
    }
  } by {
    grid.neighbors_are_mutual(cell)
    runs_off_by(ground, low.ice, cell, side, high.level, surface(low, ground, cell))
  }

  prove every cell: Cell {
    every other: Cell {
      if are_joined(lake_cells(high), cell, other) {
        are_joined(lake_cells(low), cell, other)
          and lake_cells(high)[cell]
          and lake_cells(high)[other]
      }
    }
  }

  prove lakes_are_level(high, ground)
  prove every region: Mask {
    if is_inland(high, region) { keeps_its_water(had, melted, high, ground, region) }
  } by {
    prove is_inland(low, region)
    prove total_in(region, cell => high.depth[cell]) == total_in(region, cell => low.depth[cell])
    is_walled_until_full(high, ground, region)
    prove if is_behind_ridge(high, ground, region) { is_behind_ridge(low, ground, region) }
    prove if is_out_of_reach(high, ground, region) { is_out_of_reach(low, ground, region) }
  }
}
