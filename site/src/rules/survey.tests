import ./earth { Dab }
import ./fixtures { two_lands }
import ./grid { cell_at }

const west = cell_at(50, 50)
const east = cell_at(150, 50)

test "the way across goes round by the neck of land" {
  route = Survey.of(two_lands(5), 0).route(west, east) else panic("they're joined")
  expect route.size == 100 + 2 * 14 + 1 and route.has(cell_at(100, 36))
}

test "a drowned neck is no bridge, until ice elsewhere draws the sea down" {
  var earth = two_lands(-5)
  expect Survey.of(earth, 0).route(west, east) is none

  earth.paint(Dab { middle: cell_at(40, 80), radius: 18, depth: 2000 * meter })
  expect Survey.of(earth, 0).route(west, east) is not none
}

test "the thinnest ice across the neck blocks the way" {
  var earth = two_lands(5)
  earth.paint(Dab { middle: cell_at(100, 35), radius: 3, depth: 3 })
  survey = Survey.of(earth, 0)
  expect survey.route(west, east) is none
  expect [cell_at(100, 35), west, cell_at(100, 50)].map(cell => survey.cover(cell))
    == [:ice, :land, :sea]
}

test "a lake that's squeezed between walls of ice can be deeper than any sea" {
  // A shallow channel runs from the ocean to a trench in a plateau.
  var bedrock: bounds.Heights = List.filled_by(
    cell_count,
    cell => i32(meter * if grid.column(cell) < 10 { -900 } else { 2500 }),
  )
  for x in 10..40 {
    bedrock[cell_at(x, 50)] = i32(meter * if x < 20 { -10 } else { -2500 })
  }

  var earth = Earth(bedrock)
  for x in 19..=40 {
    for y in 49..=51 {
      is_wall = y != 50 or x == 19 or x == 40
      if is_wall {
        earth.paint(Dab { middle: cell_at(x, y), radius: 1, depth: 4500 * meter })
      }
    }
  }

  // Ice on the floor of the trench pushes its water to the far end, gently enough to spill none.
  for _ in 0..15 {
    for x in 20..38 {
      earth.paint(Dab { middle: cell_at(x, 50), radius: 1, depth: 300 * meter })
    }
  }

  end = cell_at(39, 50)
  expect earth.water.depth[end] > 6000 * meter
  expect (Int(Survey.of(earth, 0).depth[end]) * quarter - earth.water.depth[end]).abs() < quarter
}

// A made-up survey, whose first cells have this many quarters of a meter of lake, or of sea. It's
// for floods.tests, which can't make one for itself.
pub fn with_water(year: Size, cells: Int, quarters: u16, is_sea: Bool = false) -> Survey {
  Survey {
    ..Survey.of(Earth(List.filled(cell_count, meter)), 0),
    year,
    depth: List.filled_by(cell_count, cell => if cell < cells { quarters } else { 0 }),
    is_ocean: List.filled_by(cell_count, cell => is_sea and cell < cells),
  }
}
