// The page: it runs the world, and draws it on each frame.
import browser
import gpu
import ./draw/painter { Painter }
import ./rules/world { World }

const steps_per_second = 25.0

var screen: HTMLCanvasElement? = none
var has_gpu: Bool? = none

// A browser may take its GPU away, as after a long sleep, and then have none for a while.
task find_gpu {
  loop {
    @has_gpu = await gpu.start()
    if @has_gpu == true {
      await gpu.lost()
      @has_gpu = none
    }

    await sleep(2s)
  }
}

// The world is on the CPU, so it outlasts the GPU. Only the painter has to be made again.
task play {
  var world = World(), painter: Painter? = none
  var last_frame = await Window.next_frame(), steps_due = 0.0
  loop {
    now = await Window.next_frame()

    // A hidden tab gets no frames, so the gap is limited.
    seconds = min(now - last_frame, 250.0) / 1000.0
    last_frame = now
    steps_due += seconds * steps_per_second
    steps = steps_due.floor().to_int_clamped(0, 100)
    steps_due -= F64(steps)
    if steps > 0 { world.advance(steps) }

    if @has_gpu != true { painter = none } else if painter is none { painter = Painter() }
    if painter is some(ready) and @screen is some(canvas) {
      ready.draw(canvas, world.now, F32(now / 1000.0))
    }
  }
}

view Page() {
  <main>
    <canvas
      id="map"
      role="img"
      aria-label="A map of two lands and some islands"
      on.mount={@screen = element}
    ></canvas>
    if @has_gpu == false { <p>"This page needs WebGPU."</p> }
  </main>
}
