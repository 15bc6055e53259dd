import ./grid { cell_at }

const ocean = cell_at(10, 50)
const sill = cell_at(101, 50)
const basin = cell_at(110, 50)
const plain = cell_at(200, 50)

// From west to east there's deep ocean, a sill of this height, a basin below the sea and a plain.
fn coast(sill_meters: Int) -> Heights {
  List.filled_by(
    cell_count,
    cell => i32(
      meter * match grid.column(cell) {
        0..=99 => -2000
        100..=102 if 1 <= grid.row(cell) < grid.height - 1 => sill_meters
        103..=115 => -60
        else => 300
      }
    ),
  )
}

fn settle_fully(edit water: Water, ground: Heights) {
  for _ in 0..20 { water.settle(ground) }
}

fn cover_plain(edit water: Water, meters: Size) {
  for cell in 0..cell_count {
    if 120 <= grid.column(cell) < 220 and 8 <= grid.row(cell) < 104 {
      water.freeze(cell, meters * meter)
    }
  }
}

test "a basin below the sea stays dry behind a sill, and floods when the sill sinks" {
  var water = Water(coast(5))
  settle_fully(edit water, coast(5))
  expect water.level == 0 and water.depth[ocean] == 2000 * meter and water.depth[basin] == 0

  settle_fully(edit water, coast(-10))
  expect water.ocean.reaches(basin) and water.depth[basin] == 60 * meter + water.level
  expect -5 * meter < water.level < -2 * meter
}

test "ice lowers the sea by its volume over the ocean's area, and melting brings it back" {
  var water = Water(coast(5))
  cover_plain(edit water, 378)
  settle_fully(edit water, coast(5))

  // The ice is on 100 by 96 cells. The sea is on 100 by 112, and on 224 by 112 beyond the map.
  expect (water.level + 100 * meter).abs() <= 2

  for cell in 0..cell_count { water.melt(cell, thickest_ice) }
  settle_fully(edit water, coast(5))
  expect water.level.abs() <= 2 and water.ice.all(ice => ice == 0)
}

test "a falling sea strands a lake, which dries up" {
  var water = Water(coast(-10))
  cover_plain(edit water, 100)
  settle_fully(edit water, coast(-10))
  expect water.depth[sill] == 0 and water.depth[basin] > 0 and not water.ocean.reaches(basin)

  sea_depth = water.depth[ocean]
  for _ in 0..300 { water.evaporate() }
  expect water.depth[basin] == 0 and water.depth[ocean] == sea_depth
}

test "a wall of ice keeps the sea out" {
  var water = Water(coast(5))
  for y in 0..grid.height { water.freeze(cell_at(101, y), 100 * meter) }
  settle_fully(edit water, coast(-10))
  expect water.depth[cell_at(100, 50)] > 0 and water.depth[basin] == 0
}

test "the ocean stops giving at its lowest level" {
  var water = Water(coast(5))
  for _ in 0..30 {
    cover_plain(edit water, 50)
    water.settle(coast(5))
  }

  settle_fully(edit water, coast(5))
  expect (water.level - lowest_level).abs() < meter
}

test "a cell holds no more ice than the limit, and gives no more than it has" {
  var water = Water(coast(5))
  water.freeze(plain, 9000 * meter)
  water.freeze(plain + 1, 7)
  water.slide(plain + 1, plain, 5)
  water.slide(plain + 1, plain + 2, 9)
  expect water.ice[plain..plain + 3] == [thickest_ice, 0, 7]
}
