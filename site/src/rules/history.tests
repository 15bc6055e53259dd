import ./earth { Dab, Earth, years_per_step }
import ./fixtures { run_still }
import ./grid { cell_at, cell_count, meter }

const west = cell_at(50, 21)
const east = cell_at(150, 21)
const ends: Pins<Cell> = Pins { a: west, b: east }
const neck = cell_at(100, 21)

// A strip of land that's three cells wide.
fn strip() -> Earth {
  Earth(List.filled_by(cell_count, cell => {
    is_land = 20 <= grid.row(cell) < 23 and grid.column(cell) < 200
    i32(if is_land { 100 * meter } else { -900 * meter })
  }))
}

// Surveys the strip after each step. It's blocked by ice in the middle at each `false`.
fn history_of(is_open: [Bool]) -> History {
  var earth = strip(), history = History(ends)
  for k, is_clear in is_open {
    earth.paint(Dab { middle: neck, radius: 3, depth: if is_clear { -900 * meter } else { meter } })
    if k > 0 { run_still(edit earth, years_per_step) }
    history.keep(Survey.of(earth, 0))
  }

  history
}

test "each run of joined surveys is one bridge" {
  history = history_of([true, false, true, true, true, false, false, true])
  expect history.bridges().map(span => (span.first, span.last)) == [(0, 0), (40, 80), (140, 140)]
  expect history_of([]).bridges().is_empty() and history_of([false]).bridges().is_empty()
}

test "moving a pin searches the past again, from the latest survey back" {
  var history = history_of([false, true, false, false])
  history.move_pins(Pins { a: west, b: cell_at(60, 21) })
  expect history.bridges().is_empty()

  history.search(3)
  expect history.bridges() == [Span { first: 20, last: 60 }]
  history.search(3)
  expect history.bridges() == [Span { first: 0, last: 60 }]
}

test "a year is shown by the last survey before it" {
  history = history_of([true, true, true])
  expect [0, 39, 40, 999].map(year => history.survey_at(year)?.year) == [0, 20, 40, 40]
  expect history.survey_at(-1) is none
}

test "the oldest surveys are forgotten" {
  history = history_of(List.filled(205, true))
  expect history.records.size == 201 and history.bridges() == [Span { first: 80, last: 4080 }]
}

// The strip's three rows can each be blocked at the neck. A survey comes straight after a step.
type Lane = Int where 0 <= it < 3
type Event = block(Lane) | block_all | clear(Lane) | clear_all | step | survey

test "a bridge lasts just while some way across stays open" (events: [Event; 10], is_late: Bool) {
  set_time_limit(240s)
  var earth = strip(), history = History(Pins { a: west, b: if is_late { west } else { east } })
  var is_open = [true; 3], stayed_open = [false; 3], expected = List<Span>()
  for event in [Event.survey] + events.list() + [Event.clear_all, Event.survey] {
    for lane in 0..3 {
      if event == :block(lane) or event == :block_all { is_open[lane] = false }
      if event == :clear(lane) or event == :clear_all { is_open[lane] = true }
      stayed_open[lane] = stayed_open[lane] and is_open[lane]
      middle = cell_at(100, 20 + lane)
      if is_open[lane] != earth.water.is_dry(middle) {
        earth.paint(Dab { middle, radius: 1, depth: if is_open[lane] { -meter } else { meter } })
      }
    }

    if event is :step | :survey { run_still(edit earth, years_per_step) }
    if event != :survey { continue }
    history.keep(Survey.of(earth, 0))
    if stayed_open.has(true) {
      expected[expected.size - 1].last = earth.year
    } else if is_open.has(true) {
      expected.push(Span { first: earth.year, last: earth.year })
    }

    stayed_open = copy is_open
  }

  // The answer is the same whether the pins were put there at the start or only now.
  history.move_pins(ends)
  history.search(20)
  expect history.bridges() == expected
}

test "a bridge's age counts from the start of its own bar, in whole hundreds of years" {
  // The bars are from 0 to 140, and from 180 to 400.
  history = history_of(List.filled_by(21, k => k != 8))
  ages = history.records.map(record => history.bridge_age(record.survey))
  expect ages == List.filled_by(21, k => match k {
    5..=7 | 14..=18 => 100
    19..=20 => 200
    else => 0
  })

  expect History(ends).bridge_age(history.records[20].survey) == 0
}

test "a bridge that's been cut since the last survey has no age, even once it's open again" {
  (radius, years, age) = each((1, 0, 200), (1, 100, 300), (3, 0, 0), (3, 100, 0))
  var earth = strip(), history = History(ends)
  history.keep(Survey.of(earth, 0))
  run_still(edit earth, 200)
  history.keep(Survey.of(earth, 0))

  // The smaller dab leaves a way round.
  for depth in [meter, -meter] { earth.paint(Dab { middle: neck, radius, depth }) }
  run_still(edit earth, years)
  now = Survey.of(earth, 0)
  expect now.route(west, east) is not none and history.bridge_age(now) == age
  expect history.bridge_age(history.records[1].survey) == 200
}

test "pins that have moved have only the age that has been found for them so far" {
  var history = history_of(List.filled(16, true))
  now = copy history.records[15].survey
  history.move_pins(Pins { a: west, b: cell_at(60, 21) })
  for age in [0, 100, 200, 300] {
    expect history.bridge_age(now) == age
    history.search(6)
  }
}
