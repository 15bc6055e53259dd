// The map, and the sheet that lies over it to take the pointer and hold the lettering.
import browser
import shading { Vec2 }
import ../rules/grid
import ./brush
import ./controls
import ./session

pub fn percent_across(x: F32) -> F32 { x * 100 / grid.width }
pub fn percent_down(y: F32) -> F32 { y * 100 / grid.height }

pub view Chart() {
  <section class="chart" aria-label="Map">
    <canvas
      id="map"
      role="img"
      aria-label="A map of two lands and some islands. Drag on it to add ice or to melt it."
      on.mount={session.show_map_on(element)}
    ></canvas>
    <div
      class="sheet"
      on.pointerdown={brush.press(event)}
      on.pointermove={brush.move(event)}
      on.pointerup={brush.release()}
      on.pointercancel={brush.leave()}
      on.pointerleave={brush.leave()}
      on.contextmenu.prevent={}
    >
      if brush.hover is some(at) { <Ring at={at}/> }
    </div>
    <p class="year" id="year">"Year {(session.figures.year / 100 * 100).with_commas()}"</p>
    if session.has_gpu == false { <p class="no-gpu" role="alert">"This page needs WebGPU."</p> }
  </section>
}

// Shows how much the brush covers.
view Ring(at: Vec2) {
  <div
    class="ring"
    class.melting={(brush.held else controls.tool) == :melt}
    style.left="{percent_across(at.x)}%"
    style.top="{percent_down(at.y)}%"
    style.width="{percent_across(F32(2 * controls.radius))}%"
  ></div>
}
