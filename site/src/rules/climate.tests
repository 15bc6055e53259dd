import ./grid { cell_at }

// Passes the years a step at a time, and chooses the mode before each one, as the page does.
fn spend(edit climate: Climate, mode: Mode, years: Int) {
  for _ in 0..years / 20 {
    climate.choose(mode)
    climate.pass(20)
  }
}

// Which of four places at sea level gets the most snow, if any does.
fn snowiest(climate: Climate) -> Str {
  places = [("west", 66, 28), ("east", 180, 30), ("north", 104, 10), ("south", 48, 66)]
  (name, x, y) = places.min_by(((_, a, b)) => climate.snow_line(cell_at(a, b)).to_int_clamped())
    else panic("there are four")
  if climate.snowfall(cell_at(x, y), 0) > 0 { name } else { "nowhere" }
}

test "four different ice ages come round in turn, with a warm time after each" {
  var climate = Climate(), seen = List<Text>()
  for _ in 0..120 {
    spend(edit climate, :cycle, 1000)
    if seen.last() != snowiest(climate) { seen.push(snowiest(climate)) }
  }

  expect seen.join(" ") == "west nowhere east nowhere north nowhere south nowhere west"
}

test "coming back to the cycle starts it over with the cold" {
  var climate = Climate()
  spend(edit climate, :cycle, 16_000)
  expect climate.chill == 0

  spend(edit climate, :still, 20)
  spend(edit climate, :cycle, 600)
  expect (climate.chill - 0.5).abs() < 0.001
}
