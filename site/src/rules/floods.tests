import ./figures { Figures }
import ./fixtures { usual_pins }
import ./history { History }
import ./narration { headline }
import ./survey { with_water }

test "a flood is 2,000 km³ or more, from lake cells that have each lost over 20 m" {
  (cells, quarters, volume) = each(
    (100, 400, 2250),
    (80, 400, 0),
    (1000, 60, 0),
    (1000, 80, 0),
    (1000, 81, 4556),
    (88, 404, 0),
    (100, 356, 2002),
  )

  flood = latest(with_water(0, cells, 500), none, with_water(20, cells, u16(500 - quarters)))
  expect flood == if volume > 0 { some(Flood { year: 20, volume }) } else { none }
}

test "it's no flood when the sea deepens a lake or falls, but it is when a lake drops to the sea" {
  (lake, sea) = (with_water(0, 100, 800), with_water(0, 100, 800, is_sea: true))
  expect latest(lake, none, with_water(20, 100, 1200, is_sea: true)) is none
  expect latest(sea, none, with_water(20, 100, 0)) is none
  expect latest(lake, none, with_water(20, 100, 400, is_sea: true))?.volume == 2250
}

test "a flood that lasts until a survey is marked, and is news for 600 years or until the next" {
  var history = History(usual_pins)
  history.keep(with_water(0, 100, 1000))

  // The headline says so at once, in place of any other, though this lake then fills again.
  flood = history.flood_in(with_water(100, 100, 600))
  expect headline([], Figures { sea_level: -220 }, flood: flood)
    == "A lake has burst, and let go 2,200 km³."

  for k, quarters in [1000, 600, 600, 0, 0, 0] {
    history.keep(with_water(300 * (k + 1), 100, u16(quarters)))
  }

  expect history.floods() == [Flood { year: 600, volume: 2250 }, Flood { year: 1200, volume: 3375 }]
  expect history.records.map(record => history.flood_in(record.survey)?.year)
    == [none, none, 600, 600, 1200, 1200, none]
  expect history.flood_in(with_water(1780, 100, 0))?.year == 1200
}
