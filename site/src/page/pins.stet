// Where the viewer has put the two pins, and their markers on the map.
import ../draw/section { Cut }
import ../rules/crossing { Pin, Pins, middles_of }
import ../rules/grid { Cell, cell_at }
import ./arrows
import ./chart { percent_across, percent_down }

pub var cells: Pins<Cell> = Pins { a: cell_at(116, 54), b: cell_at(170, 64) }
pub var dragged: Pin? = none

pub live places = middles_of(@cells)
pub live cut = Cut.through(@places.a, @places.b)

pub fn move(pin: Pin, cell: Cell) {
  if pin == :a { @cells.a = cell } else { @cells.b = cell }
}

pub fn release() { @dragged = none }

fn nudge(pin: Pin, event: KeyEvent) {
  if arrows.follow(@cells.at(pin), event) is some(cell) { move(pin, cell) }
}

// A press bubbles up to the map's sheet, which follows the pointer from there.
pub view Markers() {
  <svg class="cut" viewBox="0 0 {grid.width} {grid.height}" aria-hidden="true">
    <line x1={@cut.start.x} y1={@cut.start.y} x2={@cut.end.x} y2={@cut.end.y}/>
  </svg>
  for pin in Pin.all {
    <button
      class="pin plain"
      aria-label="Place {pin.letter}"
      data-tip="Drag to any place, or use the arrow keys"
      style.left="{percent_across(@places.at(pin).x)}%"
      style.top="{percent_down(@places.at(pin).y)}%"
      on.pointerdown={if chart.heeds(event) { @dragged = pin }}
      on.keydown={nudge(pin, event)}
    >
      {pin.letter}
    </button>
  }
}
