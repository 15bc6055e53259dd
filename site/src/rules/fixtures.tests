// What the tests of several rules share.
import ./climate { Climate, Mode }
import ./crossing { Pins }
import ./earth { Dab, Earth, years_per_step }
import ./grid { Cell, cell_at, cell_count, meter }
import ./world { World }

// Where the page first puts the pins.
pub const usual_pins: Pins<Cell> = Pins { a: cell_at(116, 54), b: cell_at(170, 64) }

// Two lands in a deep ocean, either side of columns 95 to 104. The neck between them is this high,
// and is on rows 34 to 36.
pub fn two_lands(neck_meters: Int) -> Earth {
  Earth(List.filled_by(cell_count, cell => {
    (x, y) = (grid.column(cell), grid.row(cell))
    is_inland = 10 <= x < 200 and 10 <= y < 100
    is_land = is_inland and not (95 <= x < 105)
    i32(meter * if is_land { 200 } else if is_inland and 34 <= y < 37 { neck_meters } else { -900 })
  }))
}

pub fn climate_of(mode: Mode) -> Climate {
  var chosen = Climate()
  chosen.choose(mode)
  chosen
}

// Steps an earth and its climate together, as a World does.
pub fn run(edit earth: Earth, edit weather: Climate, years: Int) {
  for _ in 0..years / years_per_step {
    weather.pass(years_per_step)
    earth.step(weather)
  }
}

pub fn run_still(edit earth: Earth, years: Int) {
  var still = climate_of(:still)
  run(edit earth, edit still, years)
}

pub fn advance_to(edit world: World, year: Int) {
  world.advance((year - world.now.year) / years_per_step)
}

// Paints as the page does at four frames a second. The brush adds 1,300 m a second, or melts 2,600.
pub fn hold_brush(edit world: World, middle: Cell, radius: Int, seconds: Int, melts: Bool = false) {
  for _ in 0..4 * seconds {
    _ = world.paint(Dab { middle, radius, depth: meter * if melts { -650 } else { 325 } })
  }
}
