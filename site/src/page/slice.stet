// The slice through the world, below the map.
import browser
import ../rules/crossing { Pin }
import ./pins
import ./session

pub view Slice() {
  <section class="slice" aria-label="Slice">
    <canvas
      id="slice"
      role="img"
      aria-label="The ice, sea, crust and soft rock along the line through A and B, seen from the side"
      on.mount={session.show_slice_on(element)}
    ></canvas>
    for pin in Pin.all {
      <b style.left="{pins.cut.share_at(pins.places.at(pin)) * 100}%">{pin.letter}</b>
    }
    <p>"Soft rock, in a slice through A and B. Dashes show the ground at rest."</p>
  </section>
}
