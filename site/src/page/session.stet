// Runs the world by the viewer's choices, and draws it on each frame.
import browser
import gpu
import ../draw/painter { Painter, Scene }
import ../draw/vapor { Vapor }
import ../rules/crossing { Crossing }
import ../rules/figures { Figures, Past }
import ../rules/floods { Flood }
import ../rules/geography { middle_of }
import ../rules/herd { Herd }
import ../rules/history { Span }
import ../rules/narration
import ../rules/survey { Survey }
import ../rules/world { World }
import ./brush
import ./controls
import ./pins
import ./stepper { Stepper }

pub var has_gpu: Bool? = none
pub var present_year: Size = 0
pub var figures = Figures {}
pub var flood: Flood? = none
pub var crossing: Crossing = :parted
pub var bridge_age: Size = 0
pub var past: Past = []
pub var bridges: List<Span> = []
pub var floods: List<Flood> = []
pub var under_pointer: Text? = none
var vapor = Vapor {}
var map_canvas: HTMLCanvasElement? = none
var slice_canvas: HTMLCanvasElement? = none

pub fn show_map_on(canvas: HTMLCanvasElement) { @map_canvas = canvas }
pub fn show_slice_on(canvas: HTMLCanvasElement) { @slice_canvas = canvas }

// A hidden tab has no frames, so the GPU can go and come back between one frame and the next.
var is_painter_lost = false

// A browser may take its GPU away, as after a long sleep, and then have none for a while.
task find_gpu {
  loop {
    @has_gpu = await gpu.start()
    if @has_gpu == true {
      await gpu.lost()
      (@has_gpu, @is_painter_lost) = (none, true)
    }

    await sleep(2s)
  }
}

// The world is on the CPU, so it outlasts the GPU. Only the painter has to be made again.
task play {
  restart on controls.worlds_begun

  var world = World(pins.cells), painter: Painter? = none
  var herd = Herd(world.now, pins.places)
  var last_frame = await Window.next_frame(), stepper = Stepper()
  loop {
    now = await Window.next_frame()

    // A hidden tab gets no frames, so the gap is limited.
    seconds = min(now - last_frame, 250.0) / 1000.0
    last_frame = now

    world.choose(controls.mode)

    // The dab comes last, or its rivers would flicker as the steps replaced them.
    advance(edit world, edit stepper, seconds)
    paint(edit world, seconds)
    world.study(pins.cells)
    survey = world.survey_at(controls.past_year)
    report(world, survey)
    move_herd(edit herd, survey, seconds)

    if @is_painter_lost { (painter, @is_painter_lost) = (none, false) }
    if painter is none and @has_gpu == true { painter = Painter() }
    if edit painter is some(ready) and (@map_canvas, @slice_canvas) is (some(map), some(slice)) {
      ready.draw(scene_of(world, survey, herd, now), map, slice)
    }
  }
}

fn paint(edit world: World, seconds: F64) {
  var taken = 0
  if brush.next_dab(seconds) is some(dab) {
    taken = world.paint(dab)
    (@vapor.at, @vapor.radius) = (middle_of(dab.middle), F32(dab.radius))
  }

  @vapor.follow(F32(taken.clamp(-1, 1)), F32(seconds))
}

fn advance(edit world: World, edit stepper: Stepper, seconds: F64) {
  steps = stepper.take_steps(seconds * controls.steps_per_second)
  if steps == 0 { return }
  start = Clock.monotonic()
  world.advance(steps)
  stepper.note_time(steps, Clock.monotonic() - start)
}

// The herd keeps the pace that's chosen, in steps that are shorter than a cell.
fn move_herd(edit herd: Herd, survey: Survey, seconds: F64) {
  herd_seconds = seconds * controls.steps_per_second / controls.Pace.steady.steps_per_second
  steps = (herd_seconds * 20.0).ceil().to_int_clamped(0, 100)
  trail = @crossing.trail()
  for _ in 0..steps {
    herd.step(survey, trail, pins.places, F32(herd_seconds) / F32(steps))
  }
}

fn scene_of(world: World, survey: Survey, herd: Herd, milliseconds: F64) -> Scene {
  Scene {
    survey,
    history: world.history,
    trail: @crossing.trail(),
    herd: if controls.past_year is none { herd.mammoths[..] } else { herd.mammoths[..0] },
    vapor: @vapor,
    cut: pins.cut,
    shows_shorelines: controls.shows_shorelines,
    shows_rock: controls.shows_rock,

    // An F32 can't hold a long time exactly, so it starts over each hour.
    time: F32(milliseconds / 1000.0 % 3600.0),
  }
}

// Tells the rest of the page about the survey that's on show, and about the past.
fn report(world: World, survey: Survey) {
  @present_year = world.now.year
  @figures = Figures.of(survey)
  @flood = world.history.flood_in(survey)
  @crossing = Crossing.between(survey, pins.cells)
  @bridge_age = world.history.bridge_age(survey)
  @under_pointer = brush.hover.map(cell => narration.describe(survey, cell))

  // Setting these redraws the timeline, so they're only set when they have changed.
  (records, spans, marks) =
    (world.history.figures(), world.history.bridges(), world.history.floods())
  if records != @past { @past = records }
  if spans != @bridges { @bridges = spans }
  if marks != @floods { @floods = marks }
}
