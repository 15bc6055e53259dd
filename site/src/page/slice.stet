// The slice through the world, below the map.
import browser
import ../rules/crossing { End }
import ./pins
import ./session

pub view Slice() {
  <section class="slice" aria-label="Slice">
    <canvas
      id="slice"
      role="img"
      aria-label="The ice, sea, crust and soft rock along the line through A and B, seen from the side"
      on.mount={session.show_slice_on(element)}
    ></canvas>
    for end in End.all {
      <b style.left="{pins.cut.share_at(pins.place_of(end)) * 100}%">{end.letter}</b>
    }
    <p>"Soft rock, in a slice through A and B. Dashes show the ground at rest."</p>
  </section>
}
