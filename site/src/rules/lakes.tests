import random

test "a basin as large as the map comes to rest, though it has thousands of pits" {
  set_time_limit(120s)
  var rng = random.new(1)
  shape = each("rough", "sloping", "checkered")
  var floors: Levels = List.filled_by(cell_count, cell => match shape {
    "rough" => rng.below(100_000)
    "sloping" => grid.column(cell) * 3000 + rng.below(10_000)
    else => (grid.column(cell) + grid.row(cell)) % 2 * cell
  })

  floors[inlet] = 2_000_000
  basin = Land(floors, List.filled_by(cell_count, cell => cell != inlet))
  (depths, _) =
    level(basin, List.filled_by(cell_count, cell => if cell == inlet { 0 } else { 40_000 }))
  expect depths.sum() == 40_000 * (cell_count - 1)
  expect every cell in 0..cell_count {
    every side in 0..4 {
      beside = neighbor(cell, side)
      depths[cell] == 0 or floors[beside] + depths[beside] >= floors[cell] + depths[cell] - 1
    }
  }
}
