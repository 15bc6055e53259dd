import ./earth { Dab }
import ./grid { cell_at }

const west = cell_at(50, 50)
const east = cell_at(150, 50)

// Two lands in a deep ocean, and between them a neck that's three cells wide and this high.
fn two_lands(neck_meters: Int) -> Earth {
  Earth(List.filled_by(cell_count, cell => {
    (x, y) = (grid.column(cell), grid.row(cell))
    is_inland = 10 <= x < 200 and 10 <= y < 100
    is_land = is_inland and not (95 <= x < 105)
    i32(meter * if is_land { 200 } else if is_inland and 20 <= y < 23 { neck_meters } else { -900 })
  }))
}

test "the way across goes round by the neck of land" {
  route = Survey.of(two_lands(5), 0).route(west, east) else panic("they're joined")
  expect route.size == 100 + 2 * 28 + 1 and route.has(cell_at(100, 22))
}

test "a drowned neck is no bridge, until ice elsewhere draws the sea down" {
  var earth = two_lands(-5)
  expect Survey.of(earth, 0).route(west, east) is none

  earth.paint(Dab { middle: cell_at(40, 80), radius: 18, depth: 2000 * meter })
  expect Survey.of(earth, 0).route(west, east) is not none
}

test "the thinnest ice across the neck blocks the way" {
  var earth = two_lands(5)
  earth.paint(Dab { middle: cell_at(100, 21), radius: 3, depth: 3 })
  survey = Survey.of(earth, 0)
  expect survey.route(west, east) is none
  expect [cell_at(100, 21), west, cell_at(100, 50)].map(cell => survey.cover(cell))
    == [:ice, :land, :sea]
}
