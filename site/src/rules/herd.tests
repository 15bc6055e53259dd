import ./crossing { Crossing, middles_of }
import ./earth { Dab, Earth }
import ./fixtures { hold_brush, two_lands, usual_pins }
import ./grid { Cell, cell_at, cell_count, meter }
import ./paths { Search }
import ./world { World }

// On the two lands, these are well south of the neck.
const west = cell_at(70, 50)
const east = cell_at(130, 50)
const west_and_east: Pins<Cell> = Pins { a: west, b: east }

fn herd_on(earth: Earth, pins: Pins<Cell> = west_and_east) -> Herd {
  Herd(Survey.of(earth, 0), middles_of(pins))
}

// Runs the herd, and says whether every mammoth kept to dry land all the while.
fn roam(edit herd: Herd, earth: Earth, seconds: Int, pins: Pins<Cell> = west_and_east) -> Bool {
  survey = Survey.of(earth, 0)
  trail = Crossing.between(survey, pins).trail()
  var stayed_dry = true
  for _ in 0..seconds * 30 {
    herd.step(survey, trail, middles_of(pins), 1.0 / 30.0)
    stayed_dry = stayed_dry and herd.mammoths.all(mammoth => survey.is_dry(cell_of(mammoth.at)))
  }

  stayed_dry
}

fn is_around(herd: Herd, cell: Cell) -> Bool {
  herd.mammoths.all(
    mammoth => mammoth.presence == 1 and (mammoth.at - middle_of(cell)).length() < 18
  )
}

test "the herd waits for a bridge, crosses it dry-shod, and stays over when it drowns" {
  var herd = herd_on(two_lands(-5))
  expect roam(edit herd, two_lands(-5), 20) and is_around(herd, west)
  expect roam(edit herd, two_lands(5), 25) and is_around(herd, east)
  expect roam(edit herd, two_lands(-5), 60) and is_around(herd, east)
  expect roam(edit herd, two_lands(5), 25) and is_around(herd, west)
}

fn is_out_of_sight(herd: Herd) -> Bool { herd.mammoths.all(mammoth => mammoth.presence == 0) }

test "a herd that's buried with its pin stays out of sight, and comes back there after a thaw" {
  var herd = herd_on(two_lands(-5)), earth = two_lands(-5)
  pin = each(west, east)
  if pin == east {
    expect roam(edit herd, two_lands(5), 25) and is_around(herd, east)
  }

  earth.paint(Dab { middle: pin, radius: 20, depth: meter })
  _ = roam(edit herd, earth, 3)
  expect is_out_of_sight(herd)

  expect roam(edit herd, two_lands(-5), 3) and is_around(herd, pin)
}

test "no mammoth wanders between two lands that only touch at a corner" {
  survey = Survey.of(
    Earth(List.filled_by(cell_count, cell => {
      (x, y) = (grid.column(cell), grid.row(cell))
      is_land = (10 <= x < 80 and 10 <= y < 50) or (80 <= x < 200 and 50 <= y < 100)
      i32(meter * if is_land { 200 } else { -900 })
    })),
    0,
  )

  // The herd is drawn toward its goal, which is just beyond the corner.
  var herd = Herd(survey, middles_of(Pins { a: cell_at(each(60..70), 40), b: cell_at(130, 70) }))
  for _ in 0..2000 {
    herd.step(survey, [], middles_of(Pins { a: cell_at(85, 55), b: cell_at(130, 70) }), 0.05)
  }

  expect herd.mammoths.all(mammoth => mammoth.at.x < 80)
}

// The same land, with a film of ice over all of it.
fn buried(take earth: Earth) -> Earth {
  earth.paint(Dab { middle: west, radius: 1000, depth: 10 })
  earth
}

test "a lost herd turns up at its pin wherever that has been moved" {
  var herd = herd_on(two_lands(-5))
  _ = roam(edit herd, buried(two_lands(-5)), 1)
  _ = roam(edit herd, two_lands(-5), 3, pins: Pins { a: cell_at(100, 80), b: east })
  expect is_out_of_sight(herd)

  moved = cell_at(180, 80)
  _ = roam(edit herd, two_lands(-5), 3, pins: Pins { a: moved, b: east })
  expect is_around(herd, moved)
}

test "a herd that's lost on its way turns up where it set out, even from the far shore" {
  var herd = herd_on(two_lands(-5))
  while herd.mammoths.all(mammoth => mammoth.at.x < 105) { _ = roam(edit herd, two_lands(5), 1) }
  _ = roam(edit herd, buried(two_lands(-5)), 1)
  _ = roam(edit herd, two_lands(-5), 3)
  expect is_around(herd, west)
}

// Two lands with a channel between them that's one cell wide, and perhaps a bridge at its north
// end.
fn narrows(has_bridge: Bool) -> Earth {
  Earth(List.filled_by(cell_count, cell => {
    (x, y) = (grid.column(cell), grid.row(cell))
    is_land = 10 <= x < 200 and 10 <= y < 100 and (x != 100 or (has_bridge and y == 10))
    i32(meter * if is_land { 200 } else { -900 })
  }))
}

type Near = Int where 1 <= it <= 14

test "no mammoth starts or turns up across a narrow channel" (
  to_a: Near,
  to_b: Near,
  has_bridge: Bool,
) {
  set_time_limit(120s)
  earth = narrows(has_bridge)
  pins = Pins { a: cell_at(100 - to_a, 85), b: cell_at(100 + to_b, 85) }
  var herd = herd_on(earth, pins: pins)
  for _ in 0..2 {
    // That's too short a time to walk round by the bridge.
    expect roam(edit herd, earth, 5, pins: pins)
    expect herd.mammoths.all(mammoth => mammoth.presence == 1 and mammoth.at.x < 100)
    _ = roam(edit herd, buried(earth), 1, pins: pins)
  }
}

// ## Crossings

// What's been seen of one mammoth. `least_walk` is the fewest cells that it has had left to walk to
// the other pin, since it last reached one, and it has been in `cell` for `steps_still`.
data Sighting {
  reached: Pin = :a,
  crossings: Int = 0,
  least_walk: Int = cell_count,
  cell: Cell = 0,
  steps_still: Int = 0,
}

// A herd between two pins that stay put and joined, and what's been seen of each mammoth.
type Watch { herd: Herd, pins: Pins<Cell>, seen: List<Sighting> }

fn Watch.new(take herd: Herd, pins: Pins<Cell>) -> Watch {
  Watch { seen: herd.mammoths.map(_ => Sighting {}), herd, pins }
}

// A step of 20 years takes this long at the usual pace.
const step_seconds: F32 = 0.04

// Runs the herd for some steps. It expects none to be lost, and none that has left its grazing to
// turn back, or to stand in one place for 1,000 years.
fn Watch.follow(edit self, survey: Survey, steps: Int) {
  trail = Crossing.between(survey, @pins).trail()
  expect not trail.is_empty()
  searches = [@pins.a, @pins.b].map(pin => Search(survey.dry_land(), pin))
  for _ in 0..steps {
    @herd.step(survey, trail, middles_of(@pins), step_seconds)
    for k, mammoth in @herd.mammoths {
      expect mammoth.presence == 1
      edit seen = @seen[k]
      if mammoth.reached != seen.reached {
        seen = Sighting { reached: mammoth.reached, crossings: seen.crossings + 1 }
      }

      cell = cell_of(mammoth.at)
      (seen.cell, seen.steps_still) =
        (cell, if cell == seen.cell { seen.steps_still + 1 } else { 0 })
      walk = searches[Int(mammoth.reached.other())].path_from(cell)?.size else panic("it's shut in")
      seen.least_walk = min(seen.least_walk, walk)
      if seen.least_walk < trail.size - 30 {
        expect walk <= seen.least_walk + 20 and seen.steps_still < 50
      }
    }
  }
}

fn Watch.follow_until(edit self, edit world: World, year: Int) {
  while world.now.year < year {
    world.advance(1)
    @follow(world.now, 1)
  }
}

fn Watch.have_crossed(self, times: Int) -> Bool { @seen.all(seen => seen.crossings >= times) }

// A new world and its herd, which have run to this year with the pins never joined.
fn parted_until(year: Int, pins: Pins<Cell>) -> (World, Herd) {
  var world = World(pins), herd = Herd(world.now, middles_of(pins))
  while world.now.year < year {
    world.advance(1)
    herd.step(world.now, [], middles_of(pins), step_seconds)
  }

  expect world.history.bridges().is_empty()
  (world, herd)
}

test "on a route of 2,600 km the whole herd reaches B, and only then crosses back" {
  set_time_limit(600s)
  pins = Pins { a: cell_at(188, 14), b: cell_at(36, 92) }
  (start, herd) = parted_until(1200, pins)
  var world = start, watch = Watch(herd, pins)
  world.choose(:still)
  hold_brush(edit world, cell_at(60, 35), 32, 4)

  watch.follow_until(edit world, 22_000)
  expect watch.seen.all(seen => seen.crossings == 1)
  watch.follow_until(edit world, 42_000)
  expect watch.have_crossed(2)
}

test "the whole herd finds its way round the first ice sheet and its lakes" {
  set_time_limit(600s)
  (start, herd) = parted_until(10_200, Pins { a: usual_pins.a, b: cell_at(208, 97) })
  var world = start, watch = Watch(herd, Pins { a: usual_pins.a, b: cell_at(20, 63) })
  world.choose(:still)
  watch.follow_until(edit world, 23_000)
  expect watch.have_crossed(1)
}

// One land that's nearly as large as the map.
fn plain() -> Earth {
  Earth(List.filled_by(cell_count, cell => {
    (x, y) = (grid.column(cell), grid.row(cell))
    i32(meter * if 2 <= x < 222 and 2 <= y < 110 { 200 } else { -900 })
  }))
}

fn somewhere(edit rng: Rng) -> Cell { cell_at(2 + rng.below(220), 2 + rng.below(108)) }

// Follows the herd until all of it has been to B and back, which may take up to 400 seconds.
fn Watch.follow_there_and_back(edit self, earth: Earth) {
  for _ in 0..40 {
    if not @have_crossed(2) { @follow(Survey.of(earth, 0), 250) }
  }

  expect @have_crossed(2)
}

test "wherever the pins are, each mammoth goes all the way to B and all the way back" (seed: u32) {
  set_time_limit(600s)
  var rng = random.new(seed)
  pins = Pins { a: somewhere(edit rng), b: somewhere(edit rng) }
  var watch = Watch(herd_on(plain(), pins: pins), pins)
  watch.follow_there_and_back(plain())
}

// Adds patches of thin ice, but none that would part the pins, or bury a mammoth or shut it in.
fn Watch.add_ice(edit self, edit earth: Earth, edit rng: Rng, patches: Int) {
  for _ in 0..patches {
    var icier = earth
    icier.paint(Dab { middle: somewhere(edit rng), radius: 2 + rng.below(20), depth: meter })
    land = Search(Survey.of(icier, 0).dry_land(), @pins.a)
    if land.reaches(@pins.b) and @herd.mammoths.all(mammoth => land.reaches(cell_of(mammoth.at))) {
      earth = icier
    }
  }

  for edit seen in @seen { seen.least_walk = cell_count }
}

test "whatever ice comes in its way, each mammoth that has a dry path walks round it" (seed: u32) {
  set_time_limit(600s)
  var rng = random.new(seed), earth = plain()
  pins = Pins { a: somewhere(edit rng), b: somewhere(edit rng) }
  var watch = Watch(herd_on(earth, pins: pins), pins)
  for _ in 0..3 {
    watch.follow(Survey.of(earth, 0), 100)
    watch.add_ice(edit earth, edit rng, 15)
  }

  watch.follow_there_and_back(earth)
}

test "the herd goes round by the bridge to a pin that's just across a channel" {
  pins = Pins { a: cell_at(98, 60), b: cell_at(102, 60) }
  var watch = Watch(herd_on(narrows(true), pins: pins), pins)
  watch.follow_there_and_back(narrows(true))
}

test "the herd doesn't wait for one that's shut in, which goes on to B once it's let out" {
  pins = Pins { a: cell_at(30, 50), b: cell_at(190, 50) }
  var herd = herd_on(plain(), pins: pins), pen = plain()
  _ = roam(edit herd, plain(), 15, pins: pins)
  for step in [-1, 1, -grid.width, grid.width] {
    pen.paint(Dab { middle: cell_of(herd.mammoths[6].at) + step, radius: 1, depth: meter })
  }

  _ = roam(edit herd, pen, 25, pins: pins)
  expect herd.mammoths[..6].all(mammoth => mammoth.reached == :b and mammoth.at.x < 170)
  expect herd.mammoths[6].presence == 1 and herd.mammoths[6].reached == :a

  _ = roam(edit herd, plain(), 16, pins: pins)
  expect herd.mammoths[6].reached == :b
}

test "a herd that a pin's move leaves far from the route is lost, and turns up by its own pin" {
  var herd = herd_on(plain())
  _ = roam(edit herd, plain(), each(0, 4))
  pins = Pins { a: cell_at(40, 100), b: cell_at(200, 100) }
  _ = roam(edit herd, plain(), 1, pins: pins)
  expect herd.mammoths.all(mammoth => mammoth.presence < 1 and mammoth.at.y > 85)
}
