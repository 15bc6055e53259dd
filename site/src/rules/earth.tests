import ./geography
import ./grid { cell_at, meter }

const hollow = cell_at(70, 42)
const basin = cell_at(50, 80)
const strait = cell_at(145, 62)

fn run(edit earth: Earth, years: Int, mode: climate.Mode = :still) {
  var weather = Climate()
  weather.choose(mode)
  for _ in 0..years / years_per_step {
    weather.pass(years_per_step)
    earth.step(weather)
  }
}

fn height_above_sea(earth: Earth, cell: Cell) -> Int {
  (earth.ground[cell] - earth.water.level) / meter
}

test "left alone, nothing moves, and the basin stays dry though it's below the sea" {
  var earth = Earth(geography.bedrock())
  run(edit earth, 200)
  expect earth.year == 200 and earth.ground == geography.bedrock() and earth.water.level == 0
  expect earth.is_sea(strait) and not earth.is_sea(hollow)
  expect height_above_sea(earth, basin) < -40 and earth.water.depth[basin] == 0
}

test "a dab of ice is round, deepest in its middle, and comes out of the sea" {
  var earth = Earth(geography.bedrock())
  earth.paint(Dab { middle: hollow, radius: 10, depth: 1000 * meter })
  ice = [(70, 42), (75, 42), (70, 37), (80, 42), (78, 50)].map(
    ((x, y)) => Int(earth.water.ice[cell_at(x, y)]) / meter
  )
  expect ice == [1000, 750, 750, 0, 0]
  expect earth.water.level < -3 * meter

  earth.paint(Dab { middle: hollow, radius: 10, depth: -400 * meter })
  expect earth.water.ice[hollow] == 600 * meter
}

test "melting floods the hollow before it can recover, and then the land rises out of the sea" {
  set_time_limit(120s)
  var earth = Earth(geography.bedrock())
  earth.paint(Dab { middle: hollow, radius: 30, depth: 2500 * meter })
  run(edit earth, 6000)
  expect earth.mantle.lift_at(hollow) < -300 * meter
  expect earth.mantle.lift_at(cell_at(108, 42)) > 30 * meter

  earth.paint(Dab { middle: hollow, radius: 60, depth: -9000 * meter })
  run(edit earth, 2000)
  expect earth.is_sea(hollow)

  run(edit earth, 18_000)
  expect not earth.is_sea(hollow) and earth.water.depth[hollow] == 0
}

test "ice on the sill presses it down, and lets the sea into the basin" {
  var earth = Earth(geography.bedrock())
  earth.paint(Dab { middle: cell_at(36, 80), radius: 11, depth: 2000 * meter })
  run(edit earth, 1000)
  expect earth.water.depth[basin] == 0

  earth.paint(Dab { middle: cell_at(36, 80), radius: 20, depth: -9000 * meter })
  expect earth.is_sea(basin)
}
