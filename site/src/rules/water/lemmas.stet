// Why the promises are true. Nothing here is a promise itself, so read it only to mend a proof.
part of water

// ## There is always enough water

proof fn ocean_never_runs_dry(ice: Depths, depth: Depths) {
  claim ice.sum() + depth.sum() <= water_supply
}

proof fn ration_is_affordable(taken: Int, so_far: Int, due: Int, paid: Int, total: Int) {
  require due >= 0 and 0 <= paid <= total and so_far + due <= total
  require taken * total <= paid * so_far
  claim if total > 0 {
    taken + due * paid / total <= paid and 0 <= due * paid / total <= due
  }

  claim if total > 0 and paid == total { due * paid / total == due }
}

proof fn is_some_of(amounts: Amounts, had: Depths, melted: Amounts) {
  require every cell: Cell { amounts[cell] <= had[cell] + melted[cell] }
  claim amounts.sum() <= had.sum() + melted.sum()
}

// ## No water stands above its brim

spec fn is_land_of(land: Land, water: Water, ground: Heights) -> Bool {
  every cell: Cell {
    land.floors[cell] == ground[cell] + water.ice[cell]
      and land.holds[cell] == (cell != inlet and not water.ocean.reaches(cell))
  }
}

proof fn runs_off_higher(ground: Heights, ice: Depths, cell: Cell, low: Int, high: Int) {
  claim if low <= high and is_above_brim(ground, ice, cell, low) {
    is_above_brim(ground, ice, cell, high)
  }
}

// Water can run off by way of any neighbor that it stands above.
proof fn runs_off_by(ground: Heights, ice: Depths, cell: Cell, side: Side, low: Int, high: Int) {
  claim if ground[cell] + ice[cell] < high
      and low <= high
      and is_above_brim(ground, ice, neighbor(cell, side), low) {
    is_above_brim(ground, ice, cell, high)
  }

  beside = neighbor(cell, side)
  if beside != cell
      and ground[cell] + ice[cell] < high
      and is_above_brim(ground, ice, beside, high) {
    paths.joins_neighbor(low_cells(ground, ice, high), cell, beside, inlet)
  }
}

// Water that stands above all the ground and ice can run west, and then north to the inlet.
proof fn runs_off_over_all(ground: Heights, ice: Depths, cell: Cell) {
  require every other: Cell { ice[other] <= thickest_ice }
  claim is_above_brim(ground, ice, cell, highest_brim + 1)
  decreases cell

  open = low_cells(ground, ice, highest_brim + 1)
  if cell == inlet {
    paths.path_joins(open, Walk { cells: [inlet] }, inlet, inlet)
  } else {
    next = if grid.column(cell) > 0 { cell - 1 } else { cell - grid.width }
    runs_off_over_all(ground, ice, next)
    paths.joins_neighbor(open, cell, next, inlet)
  }
}

proof fn stands_within_brims(water: Water, ground: Heights, land: Land, depths: Amounts) {
  require is_land_of(land, water, ground) and lakes.is_within_brims(land, depths)
  claim every cell: Cell {
    height = land.floors[cell] + depths[cell]
    if land.holds[cell] {
      not is_above_brim(ground, water.ice, cell, height) and height <= highest_brim
    }
  }

  prove every cell: Cell {
    height = land.floors[cell] + depths[cell]
    if land.holds[cell] {
      not is_above_brim(ground, water.ice, cell, height) and height <= highest_brim
    }
  } by {
    prove basins.cells_below(land, land.floors[cell] + depths[cell])
      == low_cells(ground, water.ice, land.floors[cell] + depths[cell])
    runs_off_over_all(ground, water.ice, cell)
  }
}

// ## The lakes are level, and keep their water

// A basin that isn't full has no way out.
proof fn is_walled_until_full(water: Water, ground: Heights, region: Mask) {
  claim if has_room(water, ground, region) { is_behind_ridge(water, ground, region) }

  if has_room(water, ground, region) {
    prove every cell: Cell {
      every side: Side {
        beside = neighbor(cell, side)
        if region[cell] and not region[beside] {
          ground[beside] + water.ice[beside] > surface(water, ground, cell)
        }
      }
    } by {
      floor = ground[neighbor(cell, side)] + water.ice[neighbor(cell, side)]
      runs_off_by(ground, water.ice, cell, side, floor + 1, surface(water, ground, cell) + 1)
    }
  }
}

// The land beside the sea is no lower than the sea's level.
proof fn coast_is_high(water: Water, ground: Heights) {
  require is_ocean_up_to_date(water, ground)
  claim every cell: Cell {
    every side: Side {
      beside = neighbor(cell, side)
      if water.ocean.reaches(cell) and not water.ocean.reaches(beside) {
        ground[cell] + water.ice[cell] < water.level <= ground[beside] + water.ice[beside]
      }
    }
  }
}

proof fn has_come_to_rest(
  had: Depths,
  melted: Amounts,
  water: Water,
  ground: Heights,
  land: Land,
  before: Amounts,
  after: Amounts,
) {
  require is_ocean_up_to_date(water, ground) and is_land_of(land, water, ground)
  require lakes.is_at_rest(land, after) and lakes.is_within_brims(land, after)
  require basins.has_run_down(land, lakes.surfaces(land, after), before, after)
  require every cell: Cell {
    water.meltwater[cell] == 0
      and if not water.ocean.reaches(cell) {
        before[cell] == had[cell] + melted[cell]
          and water.depth[cell] == if land.holds[cell] { after[cell] } else { 0 }
      }
  }

  claim has_run_off(had, melted, water, ground)

  stands_within_brims(water, ground, land, after)
  coast_is_high(water, ground)
  prove lake_cells(water) == lakes.wet_cells(land, after)
  prove lakes_are_level(water, ground)
  levels = lakes.surfaces(land, after)
  prove every region: Mask {
    if is_inland(water, region) { keeps_its_water(had, melted, water, ground, region) }
  } by {
    basins.is_volume(region, before, cell => had[cell] + melted[cell])
    basins.is_volume(region, after, cell => water.depth[cell])
    is_walled_until_full(water, ground, region)
    prove if is_behind_ridge(water, ground, region) { basins.is_walled(land, levels, region) }
    if is_out_of_reach(water, ground, region) {
      prove basins.is_walled(land, levels, basins.outside(region))
      basins.gains_none(land, levels, before, after, region)
    }
  }
}

// A rising sea takes in whole lakes, and leaves the others as they were.
proof fn outlasts_rise(had: Depths, melted: Amounts, low: Water, high: Water, ground: Heights) {
  require is_ocean_up_to_date(low, ground)
    and is_ocean_up_to_date(high, ground)
    and low.level <= high.level
  require high.ice == low.ice and high.meltwater == low.meltwater
  require every cell: Cell {
    high.ocean.reaches(cell) or high.depth[cell] == low.depth[cell]
  }

  require has_run_off(had, melted, low, ground)
  claim has_run_off(had, melted, high, ground)

  coast_is_high(high, ground)
  prove every cell: Cell {
    if low.ocean.reaches(cell) {
      high.ocean.reaches(cell)
    } else if high.ocean.reaches(cell) {
      surface(low, ground, cell) < high.level
    }
  } by {
    runs_off_higher(ground, low.ice, cell, low.level, high.level)
    runs_off_higher(ground, low.ice, cell, high.level, surface(low, ground, cell))
  }

  prove every cell: Cell {
    every side: Side {
      if lake_cells(high)[cell] { not high.ocean.reaches(neighbor(cell, side)) }
    }
  } by {
    grid.neighbors_are_mutual(cell)
    runs_off_by(ground, low.ice, cell, side, high.level, surface(low, ground, cell))
  }

  prove every cell: Cell {
    every other: Cell {
      if are_joined(lake_cells(high), cell, other) {
        are_joined(lake_cells(low), cell, other)
          and lake_cells(high)[cell]
          and lake_cells(high)[other]
      }
    }
  }

  prove lakes_are_level(high, ground)
  prove every region: Mask {
    if is_inland(high, region) { keeps_its_water(had, melted, high, ground, region) }
  } by {
    prove is_inland(low, region)
    prove total_in(region, cell => high.depth[cell]) == total_in(region, cell => low.depth[cell])
    is_walled_until_full(high, ground, region)
    prove if is_behind_ridge(high, ground, region) { is_behind_ridge(low, ground, region) }
    prove if is_out_of_reach(high, ground, region) { is_out_of_reach(low, ground, region) }
  }
}

// ## The land loses just one amount

// However the water lay before the sea rose from this level, the land had lost the same.
proof fn loss_is_exact(level: Int, had: Depths, melted: Amounts, water: Water, ground: Heights) {
  require every cell: Cell {
    if water.ocean.reaches(cell) and not is_above_brim(ground, water.ice, cell, level) {
      is_above_brim(ground, water.ice, cell, ground[cell] + water.ice[cell] + 1)
    }
  }

  claim every low: Water {
    if low.level == level and is_before_rise(low, had, melted, water, ground) {
      had.sum() - low.depth.sum() == lost_above(level, had, water, ground)
    }
  }

  prove every low: Water {
    if low.level == level and is_before_rise(low, had, melted, water, ground) {
      had.sum() - low.depth.sum() == lost_above(level, had, water, ground)
    }
  } by {
    if low.level == level and is_before_rise(low, had, melted, water, ground) {
      prove every cell: Cell {
        low.ocean.reaches(cell) == is_above_brim(ground, water.ice, cell, level)
      }

      prove every cell: Cell {
        if water.ocean.reaches(cell) and not low.ocean.reaches(cell) { low.depth[cell] == 0 }
      } by {
        runs_off_higher(
          ground,
          water.ice,
          cell,
          ground[cell] + water.ice[cell] + 1,
          surface(low, ground, cell),
        )
      }
    }
  }
}
