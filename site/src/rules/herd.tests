import ./crossing { Crossing }
import ./earth { Dab, Earth }
import ./geography { middle_of }
import ./grid { cell_at, cell_count, meter }

const west = cell_at(70, 50)
const east = cell_at(130, 50)

// Two lands, and a neck between them that's three cells wide and well north of both places.
fn two_lands(neck_meters: Int) -> Earth {
  Earth(List.filled_by(cell_count, cell => {
    (x, y) = (grid.column(cell), grid.row(cell))
    is_inland = 10 <= x < 200 and 10 <= y < 100
    is_land = is_inland and not (95 <= x < 105)
    i32(meter * if is_land { 200 } else if is_inland and 34 <= y < 37 { neck_meters } else { -900 })
  }))
}

// Runs the herd, and says whether every mammoth kept to dry land all the while.
fn roam(edit herd: Herd, earth: Earth, seconds: Int) -> Bool {
  survey = Survey.of(earth, 0)
  trail = Crossing.between(survey, west, east).trail()
  var stayed_dry = true
  for _ in 0..seconds * 30 {
    herd.step(survey, trail, (middle_of(west), middle_of(east)), 1.0 / 30.0)
    stayed_dry = stayed_dry and herd.mammoths.all(mammoth => survey.is_dry(cell_of(mammoth.at)))
  }

  stayed_dry
}

fn is_around(herd: Herd, cell: grid.Cell) -> Bool {
  herd.mammoths.all(
    mammoth => mammoth.presence == 1 and (mammoth.at - middle_of(cell)).length() < 18
  )
}

test "the herd waits for a bridge, crosses it dry-shod, and stays over when it drowns" {
  var herd = Herd(middle_of(west))
  expect roam(edit herd, two_lands(-5), 20) and is_around(herd, west)
  expect roam(edit herd, two_lands(5), 25) and is_around(herd, east)
  expect roam(edit herd, two_lands(-5), 60) and is_around(herd, east)
  expect roam(edit herd, two_lands(5), 25) and is_around(herd, west)
}

fn is_out_of_sight(herd: Herd) -> Bool { herd.mammoths.all(mammoth => mammoth.presence == 0) }

test "a herd that's buried with its pin stays out of sight, and comes back there after a thaw" {
  var herd = Herd(middle_of(west)), earth = two_lands(-5)
  pin = each(west, east)
  if pin == east {
    expect roam(edit herd, two_lands(5), 25) and is_around(herd, east)
  }

  earth.paint(Dab { middle: pin, radius: 20, depth: meter })
  _ = roam(edit herd, earth, 3)
  expect is_out_of_sight(herd)

  expect roam(edit herd, two_lands(-5), 3) and is_around(herd, pin)
}

test "no mammoth wanders between two lands that only touch at a corner" {
  survey = Survey.of(
    Earth(List.filled_by(cell_count, cell => {
      (x, y) = (grid.column(cell), grid.row(cell))
      is_land = (10 <= x < 80 and 10 <= y < 50) or (80 <= x < 200 and 50 <= y < 100)
      i32(meter * if is_land { 200 } else { -900 })
    })),
    0,
  )

  // The herd is drawn toward its home, which is just beyond the corner.
  var herd = Herd(middle_of(cell_at(each(60..70), 40)))
  for _ in 0..2000 {
    herd.step(survey, [], (middle_of(cell_at(85, 55)), middle_of(cell_at(130, 70))), 0.05)
  }

  expect herd.mammoths.all(mammoth => mammoth.at.x < 80)
}
