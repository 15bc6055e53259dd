import ./fixtures { climate_of }
import ./grid { cell_at }

const north = cell_at(66, 28)
const south = cell_at(200, 100)

// A plain 100 m high, with ocean along its western edge.
fn plain() -> Heights {
  List.filled_by(cell_count, cell => i32(meter * if grid.column(cell) < 10 { -500 } else { 100 }))
}

fn settled_climate(mode: climate.Mode) -> Climate {
  var chosen = climate_of(mode)
  chosen.pass(2000)
  chosen
}

test "in the cold, snow builds up in the north and not in the south" {
  var water = Water(plain())
  weather(edit water, plain(), settled_climate(:cold))
  expect water.ice[north] > meter and water.ice[south] == 0
}

test "warmth melts ice, and a still climate leaves it" {
  var water = Water(plain())
  water.freeze(north, 500 * meter)
  weather(edit water, plain(), settled_climate(:still))
  expect water.ice[north] == 500 * meter

  weather(edit water, plain(), settled_climate(:warm))
  expect water.ice[north] == 470 * meter and water.meltwater[north] == 30 * meter
}

test "floating ice breaks away even when the climate is still" {
  var water = Water(plain())
  water.freeze(cell_at(5, 50), 100 * meter)
  for _ in 0..3 { weather(edit water, plain(), settled_climate(:still)) }
  expect water.ice[cell_at(5, 50)] == 0
}

// The plain, with a channel from the ocean to a basin in the north that's 120 m below the sea.
fn inlet_to_basin(mouth_meters: Int) -> Heights {
  var ground = plain()
  for x in 11..grid.column(north) { ground[cell_at(x, 28)] = -10 * meter }
  ground[cell_at(10, 28)] = i32(mouth_meters * meter)
  ground[north] = -120 * meter
  ground
}

test "ice breaks up in a lake as it does at sea, and no snow settles on either" {
  ground = inlet_to_basin(each(-10, 50))
  var water = Water(inlet_to_basin(-10))
  water.settle(ground)
  expect water.ocean.reaches(north) == (ground[cell_at(10, 28)] < 0)

  chosen = settled_climate(each(climate.Mode.all))
  weather(edit water, ground, chosen)
  expect water.ice[north] == 0

  // It loses 4 m, and a twelfth of the water's depth.
  water.freeze(north, 20 * meter)
  weather(edit water, ground, chosen)
  expect water.ice[north] == 6 * meter and water.depth[north] == 120 * meter

  // In a lake, that water stays on its cell until it can run off.
  expect water.meltwater[north] == if water.ocean.reaches(north) { 0 } else { 14 * meter }
}

test "ice floats in a lake that has as much water, and in any sea, and is otherwise as on land" {
  ground = inlet_to_basin(each(-10, 50))
  var water = Water(inlet_to_basin(-10))
  water.settle(ground)
  ice = 120 * meter + each(0, 1)
  water.freeze(north, ice)

  (mode, snow) = each((climate.Mode.still, 0), (:cold, heaviest_snow), (:warm, -30 * meter))
  weather(edit water, ground, settled_climate(mode))
  floats = water.ocean.reaches(north) or ice == water.depth[north]
  expect water.ice[north] == ice + if floats { -14 * meter } else { snow }
}

test "a tower of ice slumps into a round dome, and a thin sheet stays put" {
  var water = Water(plain())
  for cell in 0..cell_count {
    if grid.distance_squared(cell, north) < 36 { water.freeze(cell, 4000 * meter) }
  }

  water.freeze(south, 100 * meter)
  for _ in 0..150 { flow(edit water, plain()) }
  expect 1000 * meter < water.ice[north] < 2500 * meter and water.ice[south] == 100 * meter

  // Both of these are five cells from the middle, and the last is beyond the tower's foot.
  expect (water.ice[cell_at(71, 28)] - water.ice[cell_at(69, 32)]).abs() < 60 * meter
  expect 0 < water.ice[cell_at(74, 28)] < water.ice[cell_at(71, 28)] < water.ice[north]
}

test "a cycle is cold in the west, then warm, and then cold in the east" {
  var cycling = Climate(), snowy = List<(Bool, Bool)>()
  for _ in 0..4 {
    for _ in 0..100 { cycling.pass(100) }
    snowy.push((cycling.snowfall(north, 0) > 0, cycling.snowfall(cell_at(180, 30), 0) > 0))
  }

  expect snowy == [(true, false), (false, false), (false, false), (false, true)]
}

test "snow that the ocean can't pay for in full falls alike to the north and the south" {
  var water = Water(plain())
  for cell in 0..cell_count {
    if 130 <= grid.column(cell) < 210 and grid.row(cell) >= 50 {
      water.freeze(cell, min(thickest_ice, water.spare() - 500 * meter))
    }
  }

  weather(edit water, plain(), settled_climate(:cold))
  expect water.ice[cell_at(66, 20)] == water.ice[cell_at(66, 35)]
  expect 0 < water.ice[cell_at(66, 35)] < meter
}
