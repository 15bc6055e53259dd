// The map, and the sheet that lies over it to take the pointer and hold the lettering.
import browser
import shading { Vec2 }
import ../rules/geography { middle_of }
import ../rules/grid
import ../rules/narration
import ./brush
import ./controls
import ./names { Names }
import ./pins { Markers }
import ./session

pub fn percent_across(x: F32) -> F32 { x * 100 / grid.width }
pub fn percent_down(y: F32) -> F32 { y * 100 / grid.height }

// The pointer that's holding the brush or a pin. Until it lets go, the map ignores any other, and
// the keys.
var holder: Int? = none

pub fn heeds(event: PointerEvent) -> Bool { @holder is none or @holder == event.id }

fn press(event: PointerEvent) {
  @holder = event.id
  if pins.dragged is none { brush.press(event) }
}

fn follow(event: PointerEvent) {
  brush.move(event)
  if pins.dragged is some(pin) { pins.move(pin, brush.nearest_cell(event)) }
}

fn release() {
  @holder = none
  brush.release()
  pins.release()
}

fn cancel() {
  release()
  brush.leave()
}

pub view Chart() {
  <section class="chart" aria-label="Map">
    <canvas
      id="map"
      role="application"
      tabindex="0"
      aria-label="A map of two lands and some islands. Drag on it to add ice or to melt it."
      data-tip="Move the brush with the arrow keys, and hold Space to use it"
      on.mount={session.show_map_on(element)}
      on.focus={if @holder is none { brush.appear() }}
      on.keydown={if @holder is none { brush.key_down(event) }}
      on.keyup={if @holder is none { brush.key_up(event) }}
      on.blur={if @holder is none { brush.leave() }}
    ></canvas>
    <div
      class="sheet"
      on.pointerdown={if heeds(event) { press(event) }}
      on.pointermove={if heeds(event) { follow(event) }}
      on.pointerup={if heeds(event) { release() }}
      on.pointercancel={if heeds(event) { cancel() }}
      on.pointerleave={if heeds(event) { brush.leave() }}
      on.contextmenu.prevent={}
    >
      <Names/>
      if brush.hover is some(cell) and pins.dragged is none { <Ring at={middle_of(cell)}/> }
      <Markers/>
    </div>
    <div class="headline">
      <p id="year">"Year {(session.figures.year / 100 * 100).with_commas()}"</p>
      <p id="news">{narration.headline(session.past, session.figures, flood: session.flood)}</p>
    </div>
    if session.under_pointer is some(words) { <p id="probe">{words}</p> }
    if session.has_gpu == false { <p class="no-gpu" role="alert">"This page needs WebGPU."</p> }
  </section>
}

// Shows how much the brush covers.
view Ring(at: Vec2) {
  <div
    class="ring"
    class.melting={(brush.held else controls.tool) == :melt}
    style.left="{percent_across(at.x)}%"
    style.top="{percent_down(at.y)}%"
    style.width="{percent_across(F32(2 * controls.radius))}%"
  ></div>
}
