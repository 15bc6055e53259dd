import ./climate { Climate }
import ./earth { Dab, Earth }
import ./grid { cell_at, cell_count, meter }

const west = cell_at(50, 21)
const east = cell_at(150, 21)
const neck = cell_at(100, 21)

// Surveys a strip of land once a step. It's blocked by ice in the middle at each `false`.
fn history_of(is_open: [Bool]) -> History {
  var earth = Earth(List.filled_by(cell_count, cell => {
    is_land = 20 <= grid.row(cell) < 23 and grid.column(cell) < 200
    i32(if is_land { 100 * meter } else { -900 * meter })
  }))

  var history = History(west, east), still = Climate()
  still.choose(:still)
  for is_clear in is_open {
    earth.paint(Dab { middle: neck, radius: 3, depth: if is_clear { -900 * meter } else { meter } })
    history.keep(Survey.of(earth, 0))
    earth.step(still)
  }

  history
}

test "each run of joined surveys is one bridge" {
  history = history_of([true, false, true, true, true, false, false, true])
  expect history.bridges().map(span => (span.first, span.last)) == [(0, 0), (40, 80), (140, 140)]
  expect history_of([]).bridges().is_empty() and history_of([false]).bridges().is_empty()
}

test "choosing other places searches the past again, from the latest survey back" {
  var history = history_of([false, true, false, false])
  history.choose_places(west, cell_at(60, 21))
  expect history.bridges().is_empty()

  history.search(3)
  expect history.bridges() == [Span { first: 20, last: 60 }]
  history.search(3)
  expect history.bridges() == [Span { first: 0, last: 60 }]
}

test "a year is shown by the last survey before it" {
  history = history_of([true, true, true])
  expect [0, 39, 40, 999].map(year => history.survey_at(year)?.year) == [0, 20, 40, 40]
  expect history.survey_at(-1) is none
}

test "the oldest surveys are forgotten" {
  history = history_of(List.filled(205, true))
  expect history.records.size == 201 and history.bridges() == [Span { first: 80, last: 4080 }]
}
