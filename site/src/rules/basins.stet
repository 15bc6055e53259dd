// The hollows that water can lie in, and what it means for water to move only downhill in them.
import ./grid { Cell, Side, cell_count, neighbor }
import ./paths { Mask }
import ./water { ground_range, highest_brim }

// A height or a depth for each cell. While water is on its way, one cell may have all of a basin's.
pub type Levels = List<Int> where it.size == cell_count
pub type Amounts = List<Size> where it.size == cell_count

// A cell's floor is its ground, with any ice on it. `holds` says which cells are in a basin.
pub type Basins {
  pub readonly floors: Levels,
  pub readonly holds: Mask,
  pub readonly brims: Levels,
}
  claim are_basins(@floors, @holds, @brims)

// The cells of a basin have one brim, which is above their floors, and no higher than those around.
pub spec fn are_basins(floors: Levels, holds: Mask, brims: Levels) -> Bool {
  (every cell: Cell { -ground_range <= floors[cell] <= highest_brim })
    and (every cell: Cell {
      if holds[cell] { floors[cell] < brims[cell] <= highest_brim }
    })
    and every cell: Cell {
      every side: Side {
        beside = neighbor(cell, side)
        if holds[cell] {
          if holds[beside] { brims[beside] == brims[cell] } else { floors[beside] >= brims[cell] }
        }
      }
    }
}

pub fn Basins.new(take floors: Levels, take holds: Mask, take brims: Levels) -> Basins {
  proved require are_basins(floors, holds, brims)
  claim result.floors == floors and result.holds == holds and result.brims == brims

  Basins { floors, holds, brims }
}

pub spec fn total_in(region: Mask, amount: fn(Cell) -> Int) -> Int {
  range_list(0, cell_count).sum(cell => if region[cell] { amount(cell) } else { 0 })
}

pub spec fn volume(region: Mask, depths: Amounts) -> Int {
  opaque

  total_in(region, cell => depths[cell])
}

// Whether a region has all of each basin, or none of it.
pub spec fn splits_none(holds: Mask, region: Mask) -> Bool {
  every cell: Cell {
    every side: Side {
      beside = neighbor(cell, side)
      if holds[cell] and holds[beside] { region[cell] == region[beside] }
    }
  }
}

// Whether water that stood at these levels would have no way out of a region.
pub spec fn is_walled(basins: Basins, levels: Levels, region: Mask) -> Bool {
  every cell: Cell {
    every side: Side {
      beside = neighbor(cell, side)
      if basins.holds[cell] and basins.holds[beside] and region[cell] and not region[beside] {
        basins.floors[beside] > levels[cell]
      }
    }
  }
}

// No water has been made or lost, and none has left a region that it had no way out of.
pub spec fn has_run_down(basins: Basins, levels: Levels, before: Amounts, after: Amounts) -> Bool {
  after.sum() == before.sum()
    and (every cell: Cell { basins.holds[cell] or after[cell] == before[cell] })
    and every region: Mask {
      if is_walled(basins, levels, region) { volume(region, after) >= volume(region, before) }
    }
}

// ## Adding up a region's water

spec fn outside(region: Mask) -> Mask { List.filled_by(cell_count, cell => not region[cell]) }

pub proof fn is_volume(region: Mask, depths: Amounts, amount: fn(Cell) -> Int) {
  require every cell: Cell { not region[cell] or amount(cell) == depths[cell] }
  claim total_in(region, amount) == volume(region, depths)
}

proof fn volumes_add_up(region: Mask, depths: Amounts) {
  claim volume(region, depths) + volume(outside(region), depths) == depths.sum()
}

pub proof fn volume_grows(region: Mask, before: Amounts, after: Amounts) {
  require every cell: Cell {
    if region[cell] { after[cell] >= before[cell] }
  }

  claim volume(region, after) >= volume(region, before)
}

// If none of a region's cells has lost water and one has gained some, it has more than it had.
pub proof fn volume_grows_at(region: Mask, before: Amounts, after: Amounts, at: Cell) {
  require every cell: Cell {
    if region[cell] { after[cell] >= before[cell] }
  }

  require region[at] and after[at] > before[at]
  claim volume(region, after) > volume(region, before)

  between: Amounts = before.with_item_at(at, after[at])
  sum_differs_at(
    range_list(0, cell_count),
    at,
    cell => if region[cell] { before[cell] } else { 0 },
    cell => if region[cell] { between[cell] } else { 0 },
  )
}

// A region loses no water in a move that takes none from it, or gives none to any other cell.
pub proof fn loses_none(region: Mask, before: Amounts, after: Amounts) {
  require after.sum() == before.sum()
  require (every cell: Cell { not region[cell] or after[cell] >= before[cell] })
    or every cell: Cell { region[cell] or after[cell] <= before[cell] }
  claim volume(region, after) >= volume(region, before)

  volumes_add_up(region, before)
  volumes_add_up(region, after)
}

// There's no way out of whole basins, or in.
pub proof fn keeps_own_water(
  basins: Basins,
  levels: Levels,
  before: Amounts,
  after: Amounts,
  region: Mask,
) {
  require has_run_down(basins, levels, before, after) and splits_none(basins.holds, region)
  claim volume(region, after) == volume(region, before)

  volumes_add_up(region, before)
}

// Higher water has more ways out, so one move can be followed by another.
pub proof fn runs_on(
  basins: Basins,
  low: Levels,
  high: Levels,
  first: Amounts,
  second: Amounts,
  third: Amounts,
) {
  require has_run_down(basins, low, first, second) and has_run_down(basins, high, second, third)
  require every cell: Cell { low[cell] <= high[cell] }
  claim has_run_down(basins, high, first, third)
}
