import ./earth { Dab, Earth }
import ./fixtures { run_still }
import ./geography
import ./grid { cell_at, cell_count }

const before = Figures { year: 600, sea_level: -50, ice: 500_000, hollow: -200 }

fn headline_for(figures: Figures) -> Text {
  now = Figures { ..figures, year: 1000 }
  headline([before, now, Figures { year: 1400 }], now)
}

expect headline_for(Figures { ..before, ice: 600_000 })
  == "The ice is growing, and drawing down the sea."

expect headline_for(Figures { ..before, ice: 400_000 }) == "The ice is melting back into the sea."
expect headline_for(Figures { ..before, sea_level: -219 }) == "The ocean has no more water to give."

expect headline_for(Figures { ..before, hollow: -212 })
  == "The land is sinking, about 30 mm a year."

expect headline_for(Figures { ..before, hollow: -180 })
  == "The land is springing back, about 50 mm a year."

expect headline_for(Figures { ..before, hollow: -2 }) == "The land is almost at rest."
expect headline_for(before) == "The land is almost at rest."
expect headline([], before) == ""
expect [99, 100, 2299].map(in_hundreds) == ["0 km³", "100 km³", "2,200 km³"]

test "ice that has all been melted since the last survey isn't said to be growing" {
  past: Past = [before, Figures { ..before, year: 900, ice: 600_000 }]
  expect headline(past, Figures { ..before, year: 1000, ice: 0 })
    == "The ice is melting back into the sea."
}

type Thousands = Int where 0 <= it <= 2000
type Steps = Int where 0 <= it < 15

test "the headline agrees with the ice that's there now" (ices: [Thousands; 3], steps: Steps) {
  [earlier, later, present] = ices
  past: Past = [
    Figures { year: 600, ice: earlier * 1000 },
    Figures { year: 900, ice: later * 1000 },
  ]

  words = headline(past, Figures { year: 900 + 20 * steps, ice: present * 1000 })
  if present <= min(earlier, later) { expect not words.contains("growing") }
  if present >= max(earlier, later) { expect not words.contains("melting") }
  if present > max(earlier, later) + 10 { expect words.contains("growing") }
  if present < min(earlier, later) - 10 { expect words.contains("melting") }
}

test "a cell is described by what covers it, and by how far it has moved" {
  var earth = Earth(
    List.filled_by(
      cell_count,
      cell => i32(
        meter * match grid.column(cell) {
          0..=19 => -1500
          30..=39 => -60
          else => 250
        }
      ),
    )
  )
  survey = Survey.of(earth, 0)
  expect [5, 35, 100].map(x => describe(survey, cell_at(x, 50))) == [
    "Sea, 1,500 m deep.",
    "Dry land, 60 m below the sea but cut off from it.",
    "Land, 250 m above the sea.",
  ]

  earth.paint(Dab { middle: cell_at(120, 50), radius: 20, depth: 400 * meter })
  run_still(edit earth, 2000)
  loaded = Survey.of(earth, 0)
  expect describe(loaded, cell_at(120, 50))
    .starts_with("Ice, 400 m thick. The ground is pressed down ")
  expect describe(loaded, cell_at(146, 50)).contains("The ground is lifted ")
}

const gulf = cell_at(94, 76)

// The sea has fallen some 110 m, and has left the gulf as a lake.
fn earth_with_lakes() -> Earth {
  var earth = Earth(geography.bedrock())
  for _ in 0..4 {
    earth.paint(Dab { middle: cell_at(60, 40), radius: 32, depth: 700 * meter })
  }

  earth
}

test "ice in a lake counts toward its depth, whether it floats or rests on the ground" {
  (meters, floats) = each((40, true), (80, false))
  var earth = earth_with_lakes()
  expect describe(Survey.of(earth, 0), gulf) == "A lake, 91 m deep."

  earth.paint(Dab { middle: gulf, radius: 2, depth: meters * meter })
  expect (earth.water.depth[gulf] >= earth.water.ice[gulf]) == floats
  expect describe(Survey.of(earth, 0), gulf) == "A lake, 91 m deep, {meters} m of it ice."
}

test "the ice in the sea is named once there's a meter of it" {
  (ice, words) = each(
    (meter * 3 / 4, "Sea, 1,420 m deep."),
    (meter, "Sea, 1,420 m deep, 1 m of it ice."),
    (1200 * meter, "Sea, 1,420 m deep, 1,200 m of it ice."),
  )

  // The sea is 1,420.5 m deep, and the ice lowers it by a few centimeters.
  var earth = Earth(List.filled(cell_count, -1_420_500))
  earth.paint(Dab { middle: gulf, radius: 1, depth: ice })
  expect describe(Survey.of(earth, 0), gulf) == words
}

test "the shallowest water is less than 1 m deep, and not 0 m" {
  (depth, words) = each(
    (1, "Sea, less than 1 m deep."),
    (meter * 3 / 4, "Sea, less than 1 m deep."),
    (meter, "Sea, 1 m deep."),
  )

  expect describe(Survey.of(Earth(List.filled(cell_count, i32(-depth))), 0), gulf) == words
}

type Near = Int where -12 <= it <= 12
type Thickness = Int where 0 <= it <= 150

// The first number in a description.
fn figure_in(words: Str) -> Int {
  words.replace(",", "").split(' ').list().filter_map(word => word.to_int()).first()
    else panic("it has no number")
}

test "a depth or a thickness is all that lies on the ground, and is never 0" (
  east: Near,
  meters: Thickness,
) {
  set_time_limit(240s)
  var earth = earth_with_lakes()
  earth.paint(Dab { middle: cell_at(94 + east, 76), radius: 32, depth: meters * meter })
  survey = Survey.of(earth, 0)

  // This row has sea, lakes and land.
  for x in 0..grid.width {
    cell = cell_at(x, 76)
    covering = Int(earth.water.ice[cell]) + earth.water.depth[cell]
    if covering > 0 {
      words = describe(survey, cell)
      expect figure_in(words) > 0 and (figure_in(words) * meter - covering).abs() < meter
      expect words.contains("less than") == (covering <= meter * 3 / 4)
    }
  }
}
