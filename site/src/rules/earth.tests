import ./fixtures { climate_of, run, run_still }
import ./geography
import ./grid { cell_at }
import ./survey { Survey }
import ./water { sea_range }

const hollow = cell_at(70, 42)
const basin = cell_at(50, 80)
const strait = cell_at(145, 62)
const gulf = cell_at(94, 76)

fn height_above_sea(earth: Earth, cell: Cell) -> Int {
  (earth.ground[cell] - earth.water.level) / meter
}

test "left alone, nothing moves, and the basin stays dry though it's below the sea" {
  var earth = Earth(geography.bedrock())
  run_still(edit earth, 200)
  expect earth.year == 200 and earth.ground == geography.bedrock() and earth.water.level == 0
  expect earth.is_sea(strait) and not earth.is_sea(hollow)
  expect height_above_sea(earth, basin) < -40 and earth.water.depth[basin] == 0
}

test "a dab of ice is round, deepest in its middle, and comes out of the sea" {
  var earth = Earth(geography.bedrock())
  earth.paint(Dab { middle: hollow, radius: 10, depth: 1000 * meter })
  ice = [(70, 42), (75, 42), (70, 37), (80, 42), (78, 50)].map(
    ((x, y)) => Int(earth.water.ice[cell_at(x, y)]) / meter
  )
  expect ice == [1000, 750, 750, 0, 0]
  expect earth.water.level < -3 * meter

  earth.paint(Dab { middle: hollow, radius: 10, depth: -400 * meter })
  expect earth.water.ice[hollow] == 600 * meter
}

test "melting floods the hollow before it can recover, and then the land rises out of the sea" {
  set_time_limit(120s)
  var earth = Earth(geography.bedrock())
  earth.paint(Dab { middle: hollow, radius: 30, depth: 2500 * meter })
  run_still(edit earth, 6000)
  expect earth.mantle.lift_at(hollow) < -300 * meter
  expect earth.mantle.lift_at(cell_at(108, 42)) > 30 * meter

  earth.paint(Dab { middle: hollow, radius: 60, depth: -9000 * meter })
  run_still(edit earth, 2000)
  expect earth.is_sea(hollow)

  run_still(edit earth, 18_000)
  expect not earth.is_sea(hollow) and earth.water.depth[hollow] == 0
}

test "a lake weighs on the rock, and a dab gives the ocean only what runs to it" {
  // A wide basin in a plateau, with a coast in the west.
  var earth = Earth(List.filled_by(cell_count, cell => {
    is_basin = grid.distance_squared(cell, hollow) < 400
    i32(meter * if grid.column(cell) < 10 { -900 } else if is_basin { 100 } else { 600 })
  }))

  taken = earth.paint(Dab { middle: hollow, radius: 15, depth: 600 * meter })
  expect taken > 0 and earth.paint(Dab { middle: hollow, radius: 30, depth: -9000 * meter }) == 0
  run_still(edit earth, 2000)
  expect earth.mantle.lift_at(hollow) < -5 * meter and earth.water.level < -4 * meter

  coast = cell_at(10, 50)
  expect earth.paint(Dab { middle: coast, radius: 1, depth: meter }) == meter
  expect earth.paint(Dab { middle: coast, radius: 1, depth: -meter }) == -meter
}

test "the hollow is centered under the ice" {
  var earth = Earth(List.filled(cell_count, 100 * meter))

  // These four cells surround the point where four blocks meet, in the middle of the map.
  for (x, y) in [(111, 55), (112, 55), (111, 56), (112, 56)] {
    earth.paint(Dab { middle: cell_at(x, y), radius: 16, depth: 100 * meter })
  }

  run_still(edit earth, 1000)
  around = [(101, 55), (122, 55), (111, 45), (111, 66)].map(((x, y)) => earth.ground[cell_at(x, y)])
  expect around.all(height => height < 95 * meter and (height - around[0]).abs() < meter / 10)
}

test "ice kills the plants, and they take about 2,500 years to come back" {
  var earth = Earth(geography.bedrock())
  earth.paint(Dab { middle: hollow, radius: 3, depth: meter })
  run_still(edit earth, years_per_step)
  expect [hollow, strait, basin].map(cell => earth.greenery[cell]) == [0, 0, 255]

  earth.paint(Dab { middle: hollow, radius: 3, depth: -meter })
  run_still(edit earth, 2500)
  expect earth.greenery[hollow] == 250
  run_still(edit earth, 100)
  expect [hollow, strait].map(cell => earth.greenery[cell]) == [255, 0]
}

test "ice on the sill presses it down, and lets the sea into the basin" {
  var earth = Earth(geography.bedrock())
  earth.paint(Dab { middle: cell_at(36, 80), radius: 11, depth: 2000 * meter })
  run_still(edit earth, 1000)
  expect earth.water.depth[basin] == 0

  earth.paint(Dab { middle: cell_at(36, 80), radius: 20, depth: -9000 * meter })
  expect earth.is_sea(basin)
}

test "ice in the corner of the map can't cut the sea off from the ocean" {
  var earth = Earth(geography.bedrock())
  earth.paint(Dab { middle: inlet, radius: 12, depth: 4000 * meter })
  run_still(edit earth, 400)
  expect earth.is_sea(strait)
}

test "left alone, the first ice age strands the gulf as a lake that stands well above the sea" {
  set_time_limit(120s)
  var earth = Earth(geography.bedrock()), weather = climate_of(:cycle)
  while earth.year < 10_500 {
    run(edit earth, edit weather, years_per_step)
    if earth.year <= 5400 { expect earth.is_sea(gulf) }
    if earth.year >= 5900 { expect not earth.is_sea(gulf) }
  }

  // Meltwater keeps it full.
  expect 82 * meter <= earth.water.depth[gulf] <= 88 * meter
  expect earth.ground[gulf] + earth.water.depth[gulf] > earth.water.level + 30 * meter
}

fn surface_of(earth: Earth, cell: Cell) -> Int {
  Int(earth.ground[cell]) + earth.water.ice[cell] + earth.water.depth[cell]
}

test "a click of ice in the gulf's lake, melted again, leaves no pit" {
  set_time_limit(120s)
  var earth = Earth(geography.bedrock()), weather = climate_of(:cycle)
  run(edit earth, edit weather, 11_000)
  expect 80 * meter <= earth.water.depth[gulf] <= 88 * meter

  earth.paint(Dab { middle: gulf, radius: 4, depth: 104 * meter })
  earth.paint(Dab { middle: gulf, radius: 4, depth: -208 * meter })
  expect earth.water.depth[gulf] > 80 * meter and not earth.is_sea(gulf)
  expect (surface_of(earth, gulf) - surface_of(earth, cell_at(90, 76))).abs() <= meter / 10
}

// Goes round each lake, and expects none of it, or of its shore, to be 10 cm below its highest
// cell. Returns how many lakes there are.
fn count_level_lakes(earth: Earth) -> Int {
  var is_unseen =
    List.filled_by(cell_count, cell => earth.water.depth[cell] > 0 and not earth.is_sea(cell))
  var count = 0
  while is_unseen.find(true) is some(first) {
    var waiting: List<Cell> = [first], highest = surface_of(earth, first), lowest = highest
    while waiting.pop() is some(cell) {
      lowest = min(lowest, surface_of(earth, cell))
      if not replace(edit is_unseen[cell], false) { continue }
      highest = max(highest, surface_of(earth, cell))
      waiting.extend([cell - 1, cell + 1, cell - grid.width, cell + grid.width])
    }

    expect highest - lowest <= meter / 10
    count += 1
  }

  count
}

test "left alone, the first ice age keeps the sea from the Salt Pan, and lakes rest in all four" {
  set_time_limit(600s)
  var earth = Earth(geography.bedrock()), weather = climate_of(:cycle)
  while earth.year < 17_000 {
    run(edit earth, edit weather, years_per_step)
    expect not earth.is_sea(basin)
    if earth.year == 16_000 { expect count_level_lakes(earth) > 0 }
  }

  for year in [66_000, 96_000, 106_000] {
    run(edit earth, edit weather, year - earth.year)
    expect count_level_lakes(earth) > 0
  }
}

type Reach = Int where 4 <= it <= 32
type Meters = Int where -4500 <= it <= 4500
data Stroke { middle: Cell, radius: Reach, meters: Meters, mode: climate.Mode }

// Finds the sea the slow way, by letting it seep in from the whole rim until it stops.
fn seep(earth: Earth) -> List<Bool> {
  var is_wet = List.filled(cell_count, false), has_grown = true
  while has_grown {
    has_grown = false
    for k in 0..2 * cell_count {
      cell = if k < cell_count { k } else { 2 * cell_count - 1 - k }
      if is_wet[cell] or Int(earth.ground[cell]) + earth.water.ice[cell] >= earth.water.level {
        continue
      }

      (x, y) = (cell % grid.width, cell / grid.width)
      is_rim = x == 0 or y == 0 or x == grid.width - 1 or y == grid.height - 1
      if is_rim
          or is_wet[cell - 1]
          or is_wet[cell + 1]
          or is_wet[cell - grid.width]
          or is_wet[cell + grid.width] {
        (is_wet[cell], has_grown) = (true, true)
      }
    }
  }

  is_wet
}

test "whatever is painted, the sea is just what seeps in from the rim" (strokes: [Stroke; 3]) {
  set_time_limit(240s)
  var earth = Earth(geography.bedrock())
  for stroke in strokes {
    earth.paint(Dab { middle: stroke.middle, radius: stroke.radius, depth: stroke.meters * meter })
    var weather = climate_of(stroke.mode)
    run(edit earth, edit weather, years_per_step)
  }

  expect List.filled_by(cell_count, cell => earth.is_sea(cell)) == seep(earth)
}

test "the heaviest ice that the ocean can pay for, beside the rim, upsets nothing" {
  set_time_limit(120s)
  var earth = Earth(geography.bedrock())
  for _ in 0..15 {
    earth.paint(Dab { middle: cell_at(22, 22), radius: 32, depth: 9000 * meter })
    run_still(edit earth, 1000)
  }

  expect List.filled_by(cell_count, cell => earth.is_sea(cell)) == seep(earth)
  expect -240 * meter < earth.water.level < -150 * meter
  expect Survey.of(earth, 0).cover(inlet) == :sea
}

test "the heaviest ice, moved from one land to the other, stays well inside the world's limits" {
  set_time_limit(240s)
  var earth = Earth(geography.bedrock())
  for middle in [hollow, cell_at(185, 45)] {
    earth.paint(Dab { middle: strait, radius: 300, depth: -9000 * meter })
    for _ in 0..50 {
      earth.paint(Dab { middle, radius: 32, depth: 4000 * meter })
      run_still(edit earth, 200)
      expect earth.water.level.abs() < sea_range * 2 / 3
      expect every block in 0..mantle.block_count {
        mantle.deepest_hollow * 2 / 3 < earth.mantle.lift(block) < mantle.highest_bulge * 2 / 3
      }
    }

    expect earth.mantle.lift_at(middle) < -700 * meter
  }
}

test "a dab that the ocean can't pay for in full is still round, and deepest in its middle" {
  var earth = Earth(geography.bedrock())
  earth.paint(Dab { middle: hollow, radius: 32, depth: 3400 * meter })
  earth.paint(Dab { middle: cell_at(180, 50), radius: 32, depth: 4000 * meter })
  [north, middle, south] =
    [34, 50, 66].map(y => Int(earth.water.ice[cell_at(180, y)])) else panic("there are three")
  expect north == south and 0 < south < middle < 4000 * meter
}
