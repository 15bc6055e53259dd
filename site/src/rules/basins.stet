// The land that water runs over, and what it means for water to move only downhill on it.
import ./bounds { ground_range, highest_brim, inlet }
import ./grid { Cell, Side, cell_count, neighbor }
import ./paths { Mask, are_joined }

// A height or a depth for each cell. While water is on its way, one cell may have all of it.
pub type Levels = List<Int> where it.size == cell_count
pub type Amounts = List<Size> where it.size == cell_count

// A cell's floor is its ground, with any ice on it. `holds` says which cells water can lie on or
// run over. The rest are the ocean's, and keep whatever reaches them.
pub type Land { pub readonly floors: Levels, pub readonly holds: Mask }
  claim is_land(@floors, @holds)

pub spec fn is_land(floors: Levels, holds: Mask) -> Bool {
  not holds[inlet] and every cell: Cell { -ground_range <= floors[cell] <= highest_brim }
}

pub fn Land.new(take floors: Levels, take holds: Mask) -> Land {
  proved require is_land(floors, holds)
  claim result.floors == floors and result.holds == holds

  Land { floors, holds }
}

pub spec fn cells_below(land: Land, height: Int) -> Mask {
  List.filled_by(cell_count, cell => land.floors[cell] < height)
}

// Whether water that stood this high on a cell could run from there to the ocean.
pub spec fn has_way_out(land: Land, cell: Cell, height: Int) -> Bool {
  are_joined(cells_below(land, height), cell, inlet)
}

pub spec fn total_in(region: Mask, amount: fn(Cell) -> Int) -> Int {
  range_list(0, cell_count).sum(cell => if region[cell] { amount(cell) } else { 0 })
}

pub spec fn volume(region: Mask, depths: Amounts) -> Int {
  opaque

  total_in(region, cell => depths[cell])
}

// Whether water that stood at these levels would have no way out of a region.
pub spec fn is_walled(land: Land, levels: Levels, region: Mask) -> Bool {
  every cell: Cell {
    every side: Side {
      beside = neighbor(cell, side)
      if region[cell] and not region[beside] { land.floors[beside] > levels[cell] }
    }
  }
}

// No water has been made or lost, and none has left a region that it had no way out of.
pub spec fn has_run_down(land: Land, levels: Levels, before: Amounts, after: Amounts) -> Bool {
  after.sum() == before.sum() and every region: Mask {
    if is_walled(land, levels, region) { volume(region, after) >= volume(region, before) }
  }
}

// ## Adding up a region's water

pub spec fn outside(region: Mask) -> Mask { List.filled_by(cell_count, cell => not region[cell]) }

pub proof fn is_volume(region: Mask, depths: Amounts, amount: fn(Cell) -> Int) {
  require every cell: Cell { not region[cell] or amount(cell) == depths[cell] }
  claim total_in(region, amount) == volume(region, depths)
}

proof fn volumes_add_up(region: Mask, depths: Amounts) {
  claim volume(region, depths) + volume(outside(region), depths) == depths.sum()
}

// A region loses no water in a move that takes none from it, or gives none to any other cell.
pub proof fn loses_none(region: Mask, before: Amounts, after: Amounts) {
  require after.sum() == before.sum()
  require (every cell: Cell { not region[cell] or after[cell] >= before[cell] })
    or every cell: Cell { region[cell] or after[cell] <= before[cell] }
  claim volume(region, after) >= volume(region, before)

  volumes_add_up(region, before)
}

// A region gains nothing if there's no way into it.
pub proof fn gains_none(land: Land, levels: Levels, before: Amounts, after: Amounts, region: Mask) {
  require has_run_down(land, levels, before, after) and is_walled(land, levels, outside(region))
  claim volume(region, after) <= volume(region, before)

  volumes_add_up(region, before)
}

// Higher water has more ways out, so one move can be followed by another.
pub proof fn runs_on(
  land: Land,
  low: Levels,
  high: Levels,
  first: Amounts,
  second: Amounts,
  third: Amounts,
) {
  require has_run_down(land, low, first, second) and has_run_down(land, high, second, third)
  require every cell: Cell { low[cell] <= high[cell] }
  claim has_run_down(land, high, first, third)
}
