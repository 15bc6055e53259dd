// The two pins that mark the chosen places.
import shading { Vec2 }
import ../draw/section { Cut }
import ../rules/crossing { End }
import ../rules/geography { middle_of }
import ../rules/grid { Cell, cell_at }
import ./arrows
import ./chart { percent_across, percent_down }

pub var from: Cell = cell_at(116, 54)
pub var to: Cell = cell_at(170, 64)
pub var dragged: End? = none

pub live places = (middle_of(@from), middle_of(@to))
pub live cut = Cut.through(@places.0, @places.1)

fn cell_under(end: End) -> Cell {
  if end == :start { @from } else { @to }
}

pub fn place_of(end: End) -> Vec2 { middle_of(cell_under(end)) }

pub fn move(end: End, cell: Cell) {
  if end == :start { @from = cell } else { @to = cell }
}

pub fn release() { @dragged = none }

fn nudge(end: End, event: KeyEvent) {
  if arrows.follow(cell_under(end), event) is some(cell) { move(end, cell) }
}

// A press bubbles up to the map's sheet, which follows the pointer from there.
pub view Pins() {
  <svg class="cut" viewBox="0 0 {grid.width} {grid.height}" aria-hidden="true">
    <line x1={@cut.start.x} y1={@cut.start.y} x2={@cut.end.x} y2={@cut.end.y}/>
  </svg>
  for end in End.all {
    <button
      class="pin plain"
      aria-label="Place {end.letter}"
      data-tip="Drag to any place, or use the arrow keys"
      style.left="{percent_across(place_of(end).x)}%"
      style.top="{percent_down(place_of(end).y)}%"
      on.pointerdown={if chart.heeds(event) { @dragged = end }}
      on.keydown={nudge(end, event)}
    >
      {end.letter}
    </button>
  }
}
