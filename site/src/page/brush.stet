// Follows the pointer or the keys over the map, and turns a press into dabs of ice.
import shading { vec2 }
import ../draw/fields { map_size }
import ../rules/earth { Dab }
import ../rules/geography
import ../rules/grid { Cell, cell_at, meter }
import ./arrows
import ./controls { Tool }

// How many meters of ice the middle of the brush adds in a second. It melts twice as fast.
const meters_per_second = 1300.0

// The shortest press counts as this long, so that a quick click leaves a mark.
const shortest_seconds = 0.08

// The cell that the brush is on, and the tool that's held down. The ring, the dabs and the words
// for what's there all go by this one cell.
pub var hover: Cell? = none
pub var held: Tool? = none

// A press that hasn't been painted yet, which may be over before the next frame.
var fresh_press: (Cell, Tool)? = none

// Where the keys last left the brush, which is at first in The Hollow.
var parked: Cell = cell_at(68, 42)

// The event has to be from an element that covers the map exactly.
pub fn nearest_cell(event: PointerEvent) -> Cell {
  shares = vec2(F32(event.x / max(event.width, 1.0)), F32(event.y / max(event.height, 1.0)))
  geography.cell_of(shares * map_size)
}

// A drag goes on beyond the map's edge, where there's no cell.
fn cell_under(event: PointerEvent) -> Cell? {
  is_on_map = 0.0 <= event.x <= event.width and 0.0 <= event.y <= event.height
  if is_on_map { nearest_cell(event) } else { none }
}

// The brush changes only the present, so a press on the past just returns to it.
fn press_on(cell: Cell?, must_melt: Bool) {
  @hover = cell
  if controls.past_year is not none {
    controls.look_back(none)
    release()
    return
  }

  chosen = if must_melt { Tool.melt } else { controls.tool }
  @held = chosen
  @fresh_press = cell.map(middle => (middle, chosen))
  controls.take_over()
}

// Shift or the right button always melts.
pub fn press(event: PointerEvent) {
  press_on(cell_under(event), event.shift or event.button == 2)
}

pub fn move(event: PointerEvent) { @hover = cell_under(event) }

pub fn release() { @held = none }

pub fn leave() { (@hover, @held) = (none, none) }

pub fn appear() { @hover = @hover else @parked }

// The arrow keys move the brush, and the space bar holds it down.
pub fn key_down(event: KeyEvent) {
  here = @hover else @parked
  if arrows.follow(here, event) is some(there) { (@hover, @parked) = (there, there) }
  if event.key != " " { return }
  event.prevent_default()
  if not event.repeat { press_on(here, event.shift) }
}

pub fn key_up(event: KeyEvent) {
  if event.key == " " { release() }
}

// What the brush has painted in a frame that lasted this long.
pub fn next_dab(seconds: F64) -> Dab? {
  // One hand can look back while the other holds the brush, and that ends the stroke.
  if controls.past_year is not none { (@held, @fresh_press) = (none, none) }
  if @fresh_press.take() is some((cell, chosen)) {
    return dab(cell, chosen, max(seconds, shortest_seconds))
  }

  dab(try @hover, try @held, seconds)
}

fn dab(middle: Cell, chosen: Tool, seconds: F64) -> Dab {
  amount = (seconds * meters_per_second * F64(meter)).to_int_clamped(0, 1000 * meter)
  depth = if chosen == :freeze { amount } else { -2 * amount }
  Dab { middle, radius: controls.radius, depth }
}
