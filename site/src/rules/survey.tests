import ./earth { Dab }
import ./figures { Figures }
import ./floods { Burst }
import ./grid { cell_at }
import ./history { History }
import ./narration { headline }

const west = cell_at(50, 50)
const east = cell_at(150, 50)

// Two lands in a deep ocean, and between them a neck that's three cells wide and this high.
fn two_lands(neck_meters: Int) -> Earth {
  Earth(List.filled_by(cell_count, cell => {
    (x, y) = (grid.column(cell), grid.row(cell))
    is_inland = 10 <= x < 200 and 10 <= y < 100
    is_land = is_inland and not (95 <= x < 105)
    i32(meter * if is_land { 200 } else if is_inland and 20 <= y < 23 { neck_meters } else { -900 })
  }))
}

test "the way across goes round by the neck of land" {
  route = Survey.of(two_lands(5), 0).route(west, east) else panic("they're joined")
  expect route.size == 100 + 2 * 28 + 1 and route.has(cell_at(100, 22))
}

test "a drowned neck is no bridge, until ice elsewhere draws the sea down" {
  var earth = two_lands(-5)
  expect Survey.of(earth, 0).route(west, east) is none

  earth.paint(Dab { middle: cell_at(40, 80), radius: 18, depth: 2000 * meter })
  expect Survey.of(earth, 0).route(west, east) is not none
}

test "the thinnest ice across the neck blocks the way" {
  var earth = two_lands(5)
  earth.paint(Dab { middle: cell_at(100, 21), radius: 3, depth: 3 })
  survey = Survey.of(earth, 0)
  expect survey.route(west, east) is none
  expect [cell_at(100, 21), west, cell_at(100, 50)].map(cell => survey.cover(cell))
    == [:ice, :land, :sea]
}

test "a lake that's squeezed between walls of ice can be deeper than any sea" {
  // A shallow channel runs from the ocean to a trench in a plateau.
  var bedrock: water.Heights = List.filled_by(
    cell_count,
    cell => i32(meter * if grid.column(cell) < 10 { -900 } else { 2500 }),
  )
  for x in 10..40 {
    bedrock[cell_at(x, 50)] = i32(meter * if x < 20 { -10 } else { -2500 })
  }

  var earth = Earth(bedrock)
  for x in 19..=40 {
    for y in 49..=51 {
      is_wall = y != 50 or x == 19 or x == 40
      if is_wall {
        earth.paint(Dab { middle: cell_at(x, y), radius: 1, depth: 4500 * meter })
      }
    }
  }

  // Ice on the floor of the trench pushes its water to the far end, gently enough to spill none.
  for _ in 0..15 {
    for x in 20..38 {
      earth.paint(Dab { middle: cell_at(x, 50), radius: 1, depth: 300 * meter })
    }
  }

  end = cell_at(39, 50)
  expect earth.water.depth[end] > 6000 * meter
  expect (Int(Survey.of(earth, 0).depth[end]) * quarter - earth.water.depth[end]).abs() < quarter
}

// ## Floods

// A made-up survey, whose first cells have this many quarters of a meter of lake, or of sea.
fn with_water(year: Size, cells: Int, quarters: u16, is_sea: Bool = false) -> Survey {
  Survey {
    ..Survey.of(Earth(List.filled(cell_count, meter)), 0),
    year,
    depth: List.filled_by(cell_count, cell => if cell < cells { quarters } else { 0 }),
    is_ocean: List.filled_by(cell_count, cell => is_sea and cell < cells),
  }
}

test "a flood is 2,000 km³ or more, from lake cells that have each lost over 20 m" {
  (cells, quarters, volume) = each(
    (100, 400, 2250),
    (80, 400, 0),
    (1000, 60, 0),
    (1000, 80, 0),
    (1000, 81, 4556),
    (88, 404, 0),
    (100, 356, 2002),
  )

  burst = floods.latest(with_water(0, cells, 500), none, with_water(20, cells, u16(500 - quarters)))
  expect burst == if volume > 0 { some(Burst { year: 20, volume }) } else { none }
}

test "it's no flood when the sea deepens a lake or falls, but it is when a lake drops to the sea" {
  (lake, sea) = (with_water(0, 100, 800), with_water(0, 100, 800, is_sea: true))
  expect floods.latest(lake, none, with_water(20, 100, 1200, is_sea: true)) is none
  expect floods.latest(sea, none, with_water(20, 100, 0)) is none
  expect floods.latest(lake, none, with_water(20, 100, 400, is_sea: true))?.volume == 2250
}

test "a flood that lasts until a survey is marked, and is news for 600 years or until the next" {
  var history = History(0, 0)
  history.keep(with_water(0, 100, 1000))

  // The headline says so at once, in place of any other, though this lake then fills again.
  burst = history.burst_in(with_water(100, 100, 600))
  expect headline([], Figures { sea_level: -220 }, burst: burst)
    == "A lake has burst, and let go 2,200 km³."

  for k, quarters in [1000, 600, 600, 0, 0, 0] {
    history.keep(with_water(300 * (k + 1), 100, u16(quarters)))
  }

  expect history.bursts() == [Burst { year: 600, volume: 2250 }, Burst { year: 1200, volume: 3375 }]
  expect history.records.map(record => history.burst_in(record.survey)?.year)
    == [none, none, 600, 600, 1200, 1200, none]
  expect history.burst_in(with_water(1780, 100, 0))?.year == 1200
}
