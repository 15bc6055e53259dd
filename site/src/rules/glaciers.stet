// What happens to ice once it's there. All of it goes through Water, so nothing here can make or
// lose any.
import shading { smoothstep, vec2 }
import ./basins { Amounts }
import ./bounds { Heights, thickest_ice }
import ./climate { Climate, heaviest_snow }
import ./grid { Cell, cell_count, meter, neighbor }
import ./water { Gains, Water, most_ice, ration, thawed }

// The ice that a step's weather leaves on a cell, if the ocean has the water to give.
pub spec fn weathered(water: Water, ground: Heights, climate: Climate, cell: Cell) -> Int {
  (ice, depth) = (water.ice[cell], water.depth[cell])
  if depth > 0 and grounded_ice(water, cell) == 0 { return max(ice - 4 * meter - depth / 12, 0) }
  min(max(ice + climate.snowfall(cell, ground[cell] + ice), 0), most_ice(cell))
}

pub spec fn melted_by_weather(water: Water, ground: Heights, climate: Climate) -> Amounts {
  thawed(water, cell => weathered(water, ground, climate, cell))
}

spec fn snow_due(water: Water, ground: Heights, climate: Climate, cell: Cell) -> Int {
  max(weathered(water, ground, climate, cell) - water.ice[cell], 0)
}

// Whether the ocean could pay for the heaviest snow on the whole map.
pub spec fn can_snow_freely(water: Water) -> Bool { water.spare() >= heaviest_snow * cell_count }

// The ice on a cell that rests on the ground. That's all of it, unless the sea is there or there's
// water enough to lift it.
pub spec fn grounded_ice(water: Water, cell: Cell) -> Int {
  if water.ocean.reaches(cell) or water.depth[cell] >= water.ice[cell] {
    0
  } else {
    water.ice[cell]
  }
}

// Whether a cell has water that floats any ice on it. A lake needs as much water as there's ice.
fn is_open_water(water: Water, cell: Cell) -> Bool {
  water.depth[cell] > 0 and (water.ocean.reaches(cell) or water.depth[cell] >= water.ice[cell])
}

// Snow builds ice that rests on the ground, warmth melts it, and ice that floats breaks up.
pub fn weather(edit water: Water, ground: Heights, climate: Climate) {
  claim water.depth == old water.depth

  // A still climate takes no ice from land or from a lake, unless it floats.
  claim if climate.mode == :still {
    every cell: Cell { water.ice[cell] >= grounded_ice(old water, cell) }
  }

  claim every cell: Cell {
    if can_snow_freely(old water) {
      water.ice[cell] == weathered(old water, ground, climate, cell)
    }
  }

  // If the ocean is running short, the snow is rationed, but no less ice melts.
  spec total = range_list(0, cell_count).sum(cell => snow_due(old water, ground, climate, cell))
  claim every cell: Cell {
    unmelted = min((old water.ice)[cell], weathered(old water, ground, climate, cell))
    snow = ration(old water, snow_due(old water, ground, climate, cell), total)
    water.ice[cell] == unmelted + snow
  }

  claim every cell: Cell {
    melted = melted_by_weather(old water, ground, climate)
    water.meltwater[cell] == (old water.meltwater)[cell] + melted[cell]
  }

  gains: Gains = List.filled_by(cell_count, cell => if is_open_water(water, cell) {
    -4 * meter - water.depth[cell] / 12
  } else {
    climate.snowfall(cell, Int(ground[cell]) + water.ice[cell])
  })

  water.change_ice(gains)
}

// Ice spreads downhill under its own weight, which shapes a heap into a dome.
pub fn flow(edit water: Water, ground: Heights) {
  claim water.depth == old water.depth and water.offshore == old water.offshore
  claim water.meltwater == old water.meltwater

  surface = List.filled_by(cell_count, cell => F32(Int(ground[cell]) + water.ice[cell]))
  softness = List.filled_by(cell_count, cell => softness_at(cell, water.ice[cell], surface))
  for cell in 0..cell_count {
    for next in [neighbor(cell, 1), neighbor(cell, 3)] {
      (from, to) = if surface[cell] > surface[next] { (cell, next) } else { (next, cell) }
      if softness[from] == 0 { continue }
      drop = min(surface[from] - surface[to], F32(water.ice[from]))
      water.slide(from, to, (drop * softness[from]).to_int_clamped(0, thickest_ice))
    }
  }
}

// The share of a drop that flows in a step. Ice gives way only where it's both thick and steep.
fn softness_at(cell: Cell, thickness: i32, surface: [F32]) -> F32 {
  require surface.size == cell_count

  if thickness == 0 { return 0 }

  // The slope is taken toward the lower neighbors, since a peak would otherwise count as level.
  across = surface[cell] - min(surface[neighbor(cell, 0)], surface[neighbor(cell, 1)])
  down = surface[cell] - min(surface[neighbor(cell, 2)], surface[neighbor(cell, 3)])
  stress = F32(thickness) / meter * vec2(max(across, 0), max(down, 0)).length() / meter
  0.2 * smoothstep(20_000, 260_000, stress)
}
