import ./earth { Dab, Earth }
import ./fixtures { usual_pins }
import ./grid { cell_at, meter }

fn survey_with_ice_on(cell: Cell) -> Survey {
  var earth = Earth(geography.bedrock())
  earth.paint(Dab { middle: cell, radius: 3, depth: 10 * meter })
  Survey.of(earth, 0)
}

test "a crossing says which pin is covered, and by what" {
  (ocean, icy) = (cell_at(3, 3), cell_at(70, 50))
  survey = survey_with_ice_on(icy)
  expect Crossing.between(survey, usual_pins) == :parted
  expect Crossing.between(survey, Pins { ..usual_pins, a: ocean }) == :covered(:a, :sea)
  expect Crossing.between(survey, Pins { ..usual_pins, b: icy }) == :covered(:b, :ice)
  expect Crossing.between(survey, usual_pins).trail().is_empty()
}

test "a walk is as long as the crow flies, where nothing is in the way" {
  crossing =
    Crossing.between(survey_with_ice_on(0), Pins { a: cell_at(60, 40), b: cell_at(92, 64) })

  // That's 40 cells of 15 km.
  expect 590 <= crossing.kilometers() <= 610
}

test "a place is joined to itself" {
  crossing =
    Crossing.between(survey_with_ice_on(0), Pins { a: cell_at(60, 40), b: cell_at(60, 40) })
  expect crossing == :joined([cell_at(60, 40)]) and crossing.kilometers() == 0
}

test "the trail round an ice cap stays on dry land" {
  survey = survey_with_ice_on(cell_at(70, 50))
  trail = Crossing.between(survey, Pins { a: cell_at(62, 50), b: cell_at(78, 50) }).trail()
  expect trail.size == 17 + 2 * 3 and trail.all(at => survey.is_dry(geography.cell_of(at)))
}
