import ./crossing { Crossing }
import ./earth { Dab, Earth }
import ./grid { Cell, cell_at, cell_count, meter }

const west = cell_at(70, 50)
const east = cell_at(130, 50)

// Two lands, and a neck between them that's three cells wide and well north of both places.
fn two_lands(neck_meters: Int) -> Earth {
  Earth(List.filled_by(cell_count, cell => {
    (x, y) = (grid.column(cell), grid.row(cell))
    is_inland = 10 <= x < 200 and 10 <= y < 100
    is_land = is_inland and not (95 <= x < 105)
    i32(meter * if is_land { 200 } else if is_inland and 34 <= y < 37 { neck_meters } else { -900 })
  }))
}

fn places_of(pins: (Cell, Cell)) -> (Vec2, Vec2) { (middle_of(pins.0), middle_of(pins.1)) }

fn herd_on(earth: Earth, pins: (Cell, Cell) = (west, east)) -> Herd {
  Herd(Survey.of(earth, 0), places_of(pins))
}

// Runs the herd, and says whether every mammoth kept to dry land all the while.
fn roam(edit herd: Herd, earth: Earth, seconds: Int, pins: (Cell, Cell) = (west, east)) -> Bool {
  survey = Survey.of(earth, 0)
  trail = Crossing.between(survey, pins.0, pins.1).trail()
  var stayed_dry = true
  for _ in 0..seconds * 30 {
    herd.step(survey, trail, places_of(pins), 1.0 / 30.0)
    stayed_dry = stayed_dry and herd.mammoths.all(mammoth => survey.is_dry(cell_of(mammoth.at)))
  }

  stayed_dry
}

fn is_around(herd: Herd, cell: Cell) -> Bool {
  herd.mammoths.all(
    mammoth => mammoth.presence == 1 and (mammoth.at - middle_of(cell)).length() < 18
  )
}

test "the herd waits for a bridge, crosses it dry-shod, and stays over when it drowns" {
  var herd = herd_on(two_lands(-5))
  expect roam(edit herd, two_lands(-5), 20) and is_around(herd, west)
  expect roam(edit herd, two_lands(5), 25) and is_around(herd, east)
  expect roam(edit herd, two_lands(-5), 60) and is_around(herd, east)
  expect roam(edit herd, two_lands(5), 25) and is_around(herd, west)
}

fn is_out_of_sight(herd: Herd) -> Bool { herd.mammoths.all(mammoth => mammoth.presence == 0) }

test "a herd that's buried with its pin stays out of sight, and comes back there after a thaw" {
  var herd = herd_on(two_lands(-5)), earth = two_lands(-5)
  pin = each(west, east)
  if pin == east {
    expect roam(edit herd, two_lands(5), 25) and is_around(herd, east)
  }

  earth.paint(Dab { middle: pin, radius: 20, depth: meter })
  _ = roam(edit herd, earth, 3)
  expect is_out_of_sight(herd)

  expect roam(edit herd, two_lands(-5), 3) and is_around(herd, pin)
}

test "no mammoth wanders between two lands that only touch at a corner" {
  survey = Survey.of(
    Earth(List.filled_by(cell_count, cell => {
      (x, y) = (grid.column(cell), grid.row(cell))
      is_land = (10 <= x < 80 and 10 <= y < 50) or (80 <= x < 200 and 50 <= y < 100)
      i32(meter * if is_land { 200 } else { -900 })
    })),
    0,
  )

  // The herd is drawn toward its home, which is just beyond the corner.
  var herd = Herd(survey, places_of((cell_at(each(60..70), 40), cell_at(130, 70))))
  for _ in 0..2000 {
    herd.step(survey, [], (middle_of(cell_at(85, 55)), middle_of(cell_at(130, 70))), 0.05)
  }

  expect herd.mammoths.all(mammoth => mammoth.at.x < 80)
}

// The same land, with a film of ice over all of it.
fn buried(take earth: Earth) -> Earth {
  earth.paint(Dab { middle: west, radius: 1000, depth: 10 })
  earth
}

test "a lost herd turns up at its pin wherever that has been moved" {
  var herd = herd_on(two_lands(-5))
  _ = roam(edit herd, buried(two_lands(-5)), 1)
  _ = roam(edit herd, two_lands(-5), 3, pins: (cell_at(100, 80), east))
  expect is_out_of_sight(herd)

  moved = cell_at(180, 80)
  _ = roam(edit herd, two_lands(-5), 3, pins: (moved, east))
  expect is_around(herd, moved)
}

test "a herd that's lost on its way turns up where it set out, even from the far shore" {
  var herd = herd_on(two_lands(-5))
  while herd.mammoths.all(mammoth => mammoth.at.x < 105) { _ = roam(edit herd, two_lands(5), 1) }
  _ = roam(edit herd, buried(two_lands(-5)), 1)
  _ = roam(edit herd, two_lands(-5), 3)
  expect is_around(herd, west)
}

// Two lands with a channel between them that's one cell wide, and perhaps a bridge at its north
// end.
fn narrows(has_bridge: Bool) -> Earth {
  Earth(List.filled_by(cell_count, cell => {
    (x, y) = (grid.column(cell), grid.row(cell))
    is_land = 10 <= x < 200 and 10 <= y < 100 and (x != 100 or (has_bridge and y == 10))
    i32(meter * if is_land { 200 } else { -900 })
  }))
}

type Near = Int where 1 <= it <= 14

test "no mammoth starts or turns up across a narrow channel" (
  to_a: Near,
  to_b: Near,
  has_bridge: Bool,
) {
  set_time_limit(120s)
  earth = narrows(has_bridge)
  pins = (cell_at(100 - to_a, 85), cell_at(100 + to_b, 85))
  var herd = herd_on(earth, pins: pins)
  for _ in 0..2 {
    // That's too short a time to walk round by the bridge.
    expect roam(edit herd, earth, 5, pins: pins)
    expect herd.mammoths.all(mammoth => mammoth.presence == 1 and mammoth.at.x < 100)
    _ = roam(edit herd, buried(earth), 1, pins: pins)
  }
}
