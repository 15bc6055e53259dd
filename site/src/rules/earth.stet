// The rock and the water together. The weight of the water moves the rock, the rock moves the
// ground, and the ground decides where the sea goes.
import ./basins { Amounts }
import ./bounds { Heights, inlet }
import ./climate { Climate }
import ./glaciers { can_snow_freely, grounded_ice, melted_by_weather, weathered }
import ./grid { Cell, cell_count, meter }
import ./mantle { Load, Mantle }
import ./paths { are_joined }
import ./water {
  Gains, Water, counts_inflow, dried_by, follows_ocean, is_settled, lakes_are_level, low_cells,
  most_ice, rivers_run_down, runs_downhill, thawed,
}

pub const years_per_step = 20

// Land at rest lies within this of the sea's level, which leaves it room to sink and to rise.
pub const bedrock_range = 2500 * meter
pub type Bedrock = Heights where it.all(height => -bedrock_range <= height <= bedrock_range)

type Greenery = List<u8> where it.size == cell_count

// How many steps ago each cell was last under water or ice, up to 255.
pub type DrySteps = List<u8> where it.size == cell_count

// `bedrock` is where the ground lies at rest, and `resting_weight` is the sea that it bears then.
// `greenery` runs from 0 on ground that has just come out of the sea or the ice, to 255.
pub type Earth {
  pub readonly bedrock: Bedrock,
  resting_weight: Load,
  pub readonly ground: Heights,
  pub readonly mantle: Mantle,
  pub readonly water: Water,
  pub readonly greenery: Greenery,
  pub readonly dry_steps: DrySteps,
  pub readonly year: Size = 0,
}
  // The sea is never out of date, whatever has moved the ground or the ice.
  claim is_settled(@water, @ground)
  // Nor is a lake, which never tilts, or stands over a lower cell beside it.
  claim lakes_are_level(@water, @ground)
  claim rivers_run_down(@water, @ground)
  // The ground moves just as far as the rock under it does.
  claim every cell: Cell { @ground[cell] == @bedrock[cell] + @mantle.lift_at(cell) }
  claim every method {
    @bedrock == old @bedrock and @resting_weight == old @resting_weight
  }
  claim every method { @water.offshore_at_rest == old @water.offshore_at_rest }
  // No cell is covered without being counted, however briefly.
  claim every method { counts_dry_steps(old self, self) }

pub fn Earth.new(take bedrock: Bedrock) -> Earth {
  claim result.bedrock == bedrock and result.ground == bedrock and result.year == 0
  claim result.water.level == 0 and result.water.offshore == result.water.offshore_at_rest
  claim every cell: Cell {
    result.water.ice[cell] == 0 and (result.water.depth[cell] > 0) == result.is_sea(cell)
  }

  claim every cell: Cell {
    result.dry_steps[cell] == if result.is_sea(cell) { 0 } else { 255 }
  }

  water = Water(bedrock)
  greenery = List.filled_by(cell_count, cell => u8(if water.depth[cell] == 0 { 255 } else { 0 }))
  dry_steps = List.filled_by(cell_count, cell => u8(if water.is_dry(cell) { 255 } else { 0 }))
  resting_weight = weight_of(water)
  Earth { ground: bedrock, bedrock, resting_weight, mantle: Mantle(), water, greenery, dry_steps }
}

pub fn Earth.is_sea(self, cell: Cell) -> Bool {
  // A cell is sea exactly when a path of low cells joins it to the ocean.
  claim result == are_joined(low_cells(@ground, @water.ice, @water.level), cell, inlet)

  @water.ocean.reaches(cell)
}

// The depth of ice and water on each block of the mantle, added up over its cells.
fn weight_of(water: Water) -> Load {
  var weight: Load = List.filled(mantle.block_count, 0)
  for cell in 0..cell_count {
    weight[mantle.block_under(cell)] += Int(water.ice[cell]) + water.depth[cell]
  }

  weight
}

// Each cell of a lake gives up 10 m in 1,000 years.
spec fn drying_in(years: Int) -> Int { 10 * meter * years / 1000 }

// A covered cell's count is 0, and a dry one's has grown by the steps that have passed.
pub spec fn counts_dry_steps(before: Earth, after: Earth) -> Bool {
  steps = (after.year - before.year) / years_per_step
  every cell: Cell {
    is_covered = after.water.ice[cell] > 0 or after.water.depth[cell] > 0
    after.dry_steps[cell] == if is_covered { 0 } else { min(before.dry_steps[cell] + steps, 255) }
  }
}

// The water that's offshore once the ice has grown or shrunk and the rivers have run, and before
// the sea has moved.
pub spec fn left_offshore(before: Earth, after: Earth, melted: Amounts) -> Int {
  frozen = after.water.ice.sum() - before.water.ice.sum()
  before.water.offshore - frozen - melted.sum() + after.water.inflow
}

pub fn Earth.step(edit self, climate: Climate) {
  spec drying = drying_in(years_per_step)
  spec melted = melted_by_weather(old @water, old @ground, climate)
  claim @year == old @year + years_per_step

  // Water never runs uphill, and a basin that isn't full loses it only by drying.
  claim runs_downhill(dried_by(old @water, drying), melted, @water, @ground)

  // The ocean also gets what the lakes have lost by drying.
  claim follows_ocean(
    old @water,
    @water,
    left_offshore(old self, self, melted),
    drying * cell_count,
  )

  // The rivers' share of that is just what the land has lost.
  claim counts_inflow(old @water.level, dried_by(old @water, drying), melted, @water, @ground)

  // The ice grows or shrinks by just what the weather brings, wherever it then flows.
  claim if can_snow_freely(old @water) {
    cells = range_list(0, cell_count)
    @water.ice.sum() == cells.sum(cell => weathered(old @water, old @ground, climate, cell))
  }

  // In a still climate, no part of a step costs the world any ice but what floats.
  claim if climate.mode == :still {
    @water.ice.sum() >= range_list(0, cell_count).sum(cell => grounded_ice(old @water, cell))
  }

  @year = Size.of(@year + years_per_step) else panic("the years have run out")
  spec (start, start_ground) = (@water, @ground)
  glaciers.weather(edit @water, @ground, climate)
  prove @water.meltwater == melted
  prove if can_snow_freely(start) {
    @water.ice.sum()
      == range_list(0, cell_count).sum(cell => weathered(start, start_ground, climate, cell))
  }

  spec ice = @water.ice.sum()
  prove @water.offshore == start.offshore - (ice - start.ice.sum()) - melted.sum()
  glaciers.flow(edit @water, @ground)
  prove @water.ice.sum() == ice and @water.level == start.level

  weight = weight_of(@water)
  @mantle.creep(List.filled_by(mantle.block_count, block => {
    (weight[block] - @resting_weight[block]) / (mantle.block_cells * mantle.block_cells)
  }))

  for cell in 0..cell_count { @ground[cell] = i32(@bedrock[cell] + @mantle.lift_at(cell)) }
  @water.evaporate()
  @water.settle(@ground)
  grow(edit @greenery, @water)
  age_dry_land(edit @dry_steps, @water, 1)
}

fn age_dry_land(edit dry_steps: DrySteps, water: Water, steps: u8) {
  claim every cell: Cell {
    aged = min((old dry_steps)[cell] + steps, 255)
    dry_steps[cell] == if water.is_dry(cell) { aged } else { 0 }
  }

  for cell in 0..cell_count {
    dry_steps[cell] = if water.is_dry(cell) { min(dry_steps[cell], 255 - steps) + steps } else { 0 }
  }
}

// Plants take about 2,500 years to cover bare ground.
fn grow(edit greenery: Greenery, water: Water) {
  for cell in 0..cell_count {
    greenery[cell] = if water.is_dry(cell) { min(greenery[cell], 253) + 2 } else { 0 }
  }
}

// A round stroke of the brush, which is deepest in the middle. A negative depth melts ice.
pub data Dab { middle: Cell, radius: Int, depth: Int }
  where 1 <= radius <= 1000 and -10_000 * meter <= depth <= 10_000 * meter

// How much ice a dab adds to a cell or melts from it, if nothing runs out. It's the dab's full
// depth in the middle, and falls with the square of the distance to nothing at its radius.
spec fn share_of(dab: Dab, cell: Cell) -> Int {
  across = grid.column(cell) - grid.column(dab.middle)
  down = grid.row(cell) - grid.row(dab.middle)
  (reach, away) = (dab.radius * dab.radius, across * across + down * down)
  if away < reach { dab.depth.abs() * (reach - away) / reach } else { 0 }
}

// A cell is due its share of a dab that adds ice, or all that it can hold.
spec fn ice_due(water: Water, dab: Dab, cell: Cell) -> Int {
  min(share_of(dab, cell), most_ice(cell) - water.ice[cell])
}

// A cell has lost its share of the dab or all of its ice, or has gained its ration.
spec fn has_share(before: Water, after: Water, dab: Dab, cell: Cell) -> Bool {
  (had, has) = (before.ice[cell], after.ice[cell])
  if dab.depth <= 0 { return has == max(had - share_of(dab, cell), 0) }
  total = range_list(0, cell_count).sum(other => ice_due(before, dab, other))
  has == had + water.ration(before, ice_due(before, dab, cell), total)
}

// The dab has changed the ice as it should, and has moved no rock and taken no time.
pub spec fn is_painted(before: Earth, after: Earth, dab: Dab) -> Bool {
  (every cell: Cell { has_share(before.water, after.water, dab, cell) })
    and after.mantle == before.mantle
    and after.year == before.year
}

// The ice that a dab has melted anywhere but at sea.
pub spec fn melted_by_dab(before: Earth, after: Earth) -> Amounts {
  thawed(before.water, cell => after.water.ice[cell])
}

// How much water a dab has taken from the ocean, less what has gone back to it.
pub spec fn taken_by_dab(before: Earth, after: Earth) -> Int {
  before.water.offshore - left_offshore(before, after, melted_by_dab(before, after))
}

// Returns how much water it took from the ocean, which is negative if it gave some back.
pub fn Earth.paint(edit self, dab: Dab) -> ignorable Int {
  claim is_painted(old self, self, dab) and result == taken_by_dab(old self, self)
  claim runs_downhill(old @water.depth, melted_by_dab(old self, self), @water, @ground)
  claim follows_ocean(old @water, @water, old @water.offshore - result, 0)
  claim counts_inflow(
    old @water.level,
    old @water.depth,
    melted_by_dab(old self, self),
    @water,
    @ground,
  )

  // It never takes more than the ocean can give, or touches ice outside the brush's ring.
  claim @water.ice.sum() - old @water.ice.sum() <= max(old @water.spare(), 0)
  claim every cell: Cell {
    if grid.distance_squared(cell, dab.middle) >= dab.radius * dab.radius {
      @water.ice[cell] == (old @water.ice)[cell]
    }
  }

  spec start = @water
  offshore_before = @water.offshore
  reach = dab.radius * dab.radius
  gains: Gains = List.filled_by(cell_count, cell => {
    nearness = reach - grid.distance_squared(cell, dab.middle)
    if nearness > 0 { dab.depth * nearness / reach } else { 0 }
  })

  proof if dab.depth > 0 {
    sum_same(
      range_list(0, cell_count),
      cell => @water.room_for(cell, gains[cell]),
      cell => ice_due(@water, dab, cell),
    )
  }

  @water.change_ice(gains)
  prove @water.meltwater == thawed(start, cell => @water.ice[cell])
  prove start.meltwater.sum() == 0
  taken = offshore_before - @water.offshore
  @water.settle(@ground)
  age_dry_land(edit @dry_steps, @water, 0)
  taken - @water.inflow
}
