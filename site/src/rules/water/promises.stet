// What's promised of the water. The claims in water.stet and earth.stet are made of these. Each
// section starts with its promises, which are `pub`, and goes on to the terms that they use.
part of water

// ## Terms that every section uses

// A cell's brim is the lowest height at which water could run from it to the ocean, over the ground
// and any ice on it. So a height is above the brim if there's a way there that stays below it.
pub spec fn is_above_brim(ground: Heights, ice: Depths, cell: Cell, height: Int) -> Bool {
  are_joined(low_cells(ground, ice, height), cell, inlet)
}

// The top of whatever is on a cell.
pub spec fn surface(water: Water, ground: Heights, cell: Cell) -> Int {
  ground[cell] + water.ice[cell] + water.depth[cell]
}

// ## Water at rest

// The sea is every low cell that other low cells join to the ocean, and it's level there. No other
// water stands above its brim, or has yet to run off.
pub spec fn is_settled(water: Water, ground: Heights) -> Bool {
  water.ocean.source == inlet
    and (every cell: Cell { water.meltwater[cell] == 0 })
    and (every cell: Cell {
      water.ocean.open[cell] == (ground[cell] + water.ice[cell] < water.level)
    })
    and (every cell: Cell {
      if water.ocean.reaches(cell) {
        surface(water, ground, cell) == water.level
      } else {
        not is_above_brim(ground, water.ice, cell, surface(water, ground, cell))
      }
    })
}

// Lake cells that are joined side to side share one surface, to within 10 cm. No other cell beside
// them, with any ice on it, is more than 10 cm below that.
pub spec fn lakes_are_level(water: Water, ground: Heights) -> Bool {
  every cell: Cell {
    every other: Cell {
      if are_joined(lake_cells(water), cell, other) {
        lowest = surface(water, ground, cell) - meter / 10
        surface(water, ground, other) >= lowest and every side: Side {
          beside = neighbor(other, side)
          lake_cells(water)[beside] or ground[beside] + water.ice[beside] >= lowest
        }
      }
    }
  }
}

// A river runs from side to side of cells, never uphill, and leaves no water on them.
pub spec fn rivers_run_down(water: Water, ground: Heights) -> Bool {
  every reach in water.rivers {
    are_neighbors(reach.from, reach.to)
      and ground[reach.to] + water.ice[reach.to] <= ground[reach.from] + water.ice[reach.from]
      and water.depth[reach.from] == 0
  }
}

// The cells that have water, and that the sea doesn't reach.
spec fn lake_cells(water: Water) -> Mask {
  List.filled_by(cell_count, cell => water.depth[cell] > 0 and not water.ocean.reaches(cell))
}

// ## Water runs only downhill

// Every part of the land keeps its water, whatever its shape.
pub spec fn runs_downhill(had: Depths, melted: Amounts, water: Water, ground: Heights) -> Bool {
  every region: Mask {
    if is_inland(water, region) { keeps_its_water(had, melted, water, ground, region) }
  }
}

// A region was given the water that it had, and what melted on it. It has gained no more unless
// some could run down into it. It has lost none if it's a basin that isn't full, or is behind a
// ridge.
spec fn keeps_its_water(
  had: Depths,
  melted: Amounts,
  water: Water,
  ground: Heights,
  region: Mask,
) -> Bool {
  given = total_in(region, cell => had[cell] + melted[cell])
  held = total_in(region, cell => water.depth[cell])
  (if is_out_of_reach(water, ground, region) { held <= given })
    and (if has_room(water, ground, region) { held >= given })
    and (if is_behind_ridge(water, ground, region) { held >= given })
}

spec fn is_inland(water: Water, region: Mask) -> Bool {
  not region[inlet] and every cell: Cell { not (region[cell] and water.ocean.reaches(cell)) }
}

// Whether all the land around a region, with any ice or lake on it, is lower than the ground and
// ice beside it in the region.
spec fn is_out_of_reach(water: Water, ground: Heights, region: Mask) -> Bool {
  every cell: Cell {
    every side: Side {
      beside = neighbor(cell, side)
      if not region[cell] and not water.ocean.reaches(cell) and region[beside] {
        ground[beside] + water.ice[beside] > surface(water, ground, cell)
      }
    }
  }
}

// A basin is made of cells, joined side to side, whose ground and ice lie below their brim. This
// says that a region is made of whole basins, and that none of it is full to its brim.
spec fn has_room(water: Water, ground: Heights, region: Mask) -> Bool {
  every cell: Cell {
    if region[cell] {
      not is_above_brim(ground, water.ice, cell, surface(water, ground, cell) + 1)
        and every side: Side {
          beside = neighbor(cell, side)
          floor = ground[beside] + water.ice[beside]
          region[beside] or is_above_brim(ground, water.ice, beside, floor + 1)
        }
    }
  }
}

// Whether every cell beside a region, with any ice on it, stands above the region's surface there.
spec fn is_behind_ridge(water: Water, ground: Heights, region: Mask) -> Bool {
  every cell: Cell {
    every side: Side {
      beside = neighbor(cell, side)
      if region[cell] and not region[beside] {
        ground[beside] + water.ice[beside] > surface(water, ground, cell)
      }
    }
  }
}

// ## The sea's level

// The sea has gone halfway, to within a millimeter, to the level of an open ocean that holds
// `offshore`, and up to `rain` more. That level is 0 at rest, and goes up or down by the water that
// the ocean gains or loses, over its area. The sea falls short only at the end of its range.
pub spec fn follows_ocean(before: Water, after: Water, offshore: Int, rain: Int) -> Bool {
  surplus = offshore - before.offshore_at_rest
  aim = (2 * after.level - before.level) * offshore_area
  (aim > surplus - 2 * offshore_area or after.level == sea_range)
    and (aim < surplus + rain + 2 * offshore_area or after.level == -sea_range)
}

// The rivers have brought the ocean just what the land has lost. That's the water that it had and
// all that melted on it, less what it held once that had run off.
pub spec fn counts_inflow(
  start: Level,
  had: Depths,
  melted: Amounts,
  water: Water,
  ground: Heights,
) -> Bool {
  any low: Water {
    low.level == level_before_rivers(start, had, melted, water)
      and is_before_rise(low, had, melted, water, ground)
      and water.inflow == had.sum() + melted.sum() - low.depth.sum()
  }
}

// So the rivers can have brought only one amount, unless they've raised the sea over a basin. This
// is a promise of its own, which README.md gives, so it's needed although nothing calls it.
pub proof fn inflow_is_exact(
  start: Level,
  had: Depths,
  melted: Amounts,
  water: Water,
  ground: Heights,
) {
  require counts_inflow(start, had, melted, water, ground)
  require every cell: Cell {
    level = level_before_rivers(start, had, melted, water)
    if water.ocean.reaches(cell) and not is_above_brim(ground, water.ice, cell, level) {
      is_above_brim(ground, water.ice, cell, ground[cell] + water.ice[cell] + 1)
    }
  }

  claim water.inflow
    == melted.sum() + lost_above(level_before_rivers(start, had, melted, water), had, water, ground)

  loss_is_exact(level_before_rivers(start, had, melted, water), had, melted, water, ground)
}

// Where the sea stands while the rivers run. It has gone halfway from `start` to the level of an
// ocean that holds all the water that isn't on the map.
spec fn level_before_rivers(start: Level, had: Depths, melted: Amounts, water: Water) -> Int {
  surplus = water_supply - water.ice.sum() - had.sum() - melted.sum() - water.offshore_at_rest
  (start + (surplus - start * offshore_area) / (2 * offshore_area)).clamp(-sea_range, sea_range)
}

// `low` is this water before the rivers raised the sea. The land's water had come to rest, and lay
// just as it does now wherever that's still land. The sea's own cells held what they had.
spec fn is_before_rise(
  low: Water,
  had: Depths,
  melted: Amounts,
  water: Water,
  ground: Heights,
) -> Bool {
  low.ice == water.ice
    and is_ocean_up_to_date(low, ground)
    and has_run_off(had, melted, low, ground)
    and every cell: Cell {
      (if low.ocean.reaches(cell) { low.depth[cell] == had[cell] })
        and (water.ocean.reaches(cell) or low.depth[cell] == water.depth[cell])
    }
}

// `ocean` is the search for the sea at this level, over this ground and ice.
spec fn is_ocean_up_to_date(water: Water, ground: Heights) -> Bool {
  water.ocean.source == inlet and water.ocean.open == low_cells(ground, water.ice, water.level)
}

// All that's claimed of the water on the land, once it has settled.
spec fn has_run_off(had: Depths, melted: Amounts, water: Water, ground: Heights) -> Bool {
  (every cell: Cell {
    water.meltwater[cell] == 0
      and (water.ocean.reaches(cell)
        or not is_above_brim(ground, water.ice, cell, surface(water, ground, cell)))
  })
    and lakes_are_level(water, ground)
    and runs_downhill(had, melted, water, ground)
}

// How much less water there is on the cells that were land with the sea at this level. Any that the
// sea has since taken count as dry.
spec fn lost_above(level: Int, had: Depths, water: Water, ground: Heights) -> Int {
  range_list(0, cell_count).sum(cell => {
    kept = if water.ocean.reaches(cell) { 0 } else { water.depth[cell] }
    if is_above_brim(ground, water.ice, cell, level) { 0 } else { had[cell] - kept }
  })
}

// ## Freezing, melting and drying

// The ice that a cell gets, if it's due this much and the whole map is due `total`. When the ocean
// can't pay for it all, every cell gets the same fraction of its due, rounded down.
pub spec fn ration(water: Water, due: Int, total: Int) -> Int {
  spare = max(water.spare(), 0)
  if total <= spare { due } else { due * spare / total }
}

// The water that each cell gets, if melting leaves it with this much ice. At sea it gets none,
// since that water joins the ocean.
pub spec fn thawed(water: Water, ice_left: fn(Cell) -> Int) -> Amounts {
  List.filled_by(cell_count, cell => if water.ocean.reaches(cell) {
    0
  } else {
    (water.ice[cell] - ice_left(cell)).clamp(0, water.ice[cell])
  })
}

// The water on each cell, once each that's cut off has given up this much, or all that it has.
pub spec fn dried_by(water: Water, amount: Size) -> Depths {
  List.filled_by(cell_count, cell => if water.ocean.reaches(cell) {
    water.depth[cell]
  } else {
    i32(max(water.depth[cell] - amount, 0))
  })
}
