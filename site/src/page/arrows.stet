// How the arrow keys move a pin or the brush.
import shading { vec2 }
import ../rules/geography { cell_of, middle_of }
import ../rules/grid { Cell }

// Where an arrow key leads from this cell, which is two cells away, or one with Shift. Any other
// key leads nowhere, and is left to the browser.
pub fn follow(from: Cell, event: KeyEvent) -> Cell? {
  toward = match event.key {
    "ArrowLeft" => vec2(-1, 0)
    "ArrowRight" => vec2(1, 0)
    "ArrowUp" => vec2(0, -1)
    "ArrowDown" => vec2(0, 1)
    else => return none
  }

  event.prevent_default()
  cell_of(middle_of(from) + toward * if event.shift { 1 } else { 2 })
}
