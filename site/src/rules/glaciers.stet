// What happens to ice once it's there. All of it goes through Water, so nothing here can make or
// lose any.
import shading { smoothstep, vec2 }
import ./climate { Climate }
import ./grid { Cell, cell_count, meter, neighbor }
import ./water { Heights, Water, thickest_ice }

// Snow builds ice on land, warmth melts it, and ice that floats breaks up, at sea or in a lake.
pub fn weather(edit water: Water, ground: Heights, climate: Climate) {
  claim water.depth == old water.depth

  for cell in 0..cell_count {
    if water.depth[cell] > 0 {
      if water.ice[cell] > 0 { water.melt(cell, 4 * meter + water.depth[cell] / 12) }
      continue
    }

    gain = climate.snowfall(cell, Int(ground[cell]) + water.ice[cell])
    if gain > 0 { water.freeze(cell, gain) } else { water.melt(cell, -gain) }
  }
}

// Ice spreads downhill under its own weight, which shapes a heap into a dome.
pub fn flow(edit water: Water, ground: Heights) {
  claim water.depth == old water.depth

  surface = List.filled_by(cell_count, cell => F32(Int(ground[cell]) + water.ice[cell]))
  softness = List.filled_by(cell_count, cell => softness_at(cell, water.ice[cell], surface))
  for cell in 0..cell_count {
    for next in [neighbor(cell, 1), neighbor(cell, 3)] {
      (from, to) = if surface[cell] > surface[next] { (cell, next) } else { (next, cell) }
      if softness[from] == 0 { continue }
      drop = min(surface[from] - surface[to], F32(water.ice[from]))
      water.slide(from, to, (drop * softness[from]).to_int_clamped(0, thickest_ice))
    }
  }
}

// The share of a drop that flows in a step. Ice gives way only where it's both thick and steep.
fn softness_at(cell: Cell, thickness: i32, surface: [F32]) -> F32 {
  if thickness == 0 { return 0 }

  // The slope is taken toward the lower neighbors, since a peak would otherwise count as level.
  across = surface[cell] - min(surface[neighbor(cell, 0)], surface[neighbor(cell, 1)])
  down = surface[cell] - min(surface[neighbor(cell, 2)], surface[neighbor(cell, 3)])
  stress = F32(thickness) / meter * vec2(max(across, 0), max(down, 0)).length() / meter
  0.2 * smoothstep(20_000, 260_000, stress)
}
