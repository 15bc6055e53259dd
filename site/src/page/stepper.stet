// Works out how many steps each frame takes.

// A slow machine lets the years pass more slowly, so that its page still answers the pointer.
const longest_work = 20ms

// `owed` is the part of a step that's left over from the last frame.
pub type Stepper { owed: F64 = 0.0, affordable: Size = 100 }

pub fn Stepper.new() -> Stepper { Stepper {} }

// How many whole steps to take, now that this many more are due.
pub fn Stepper.take_steps(edit self, due: F64) -> Size {
  @owed += due
  steps = @owed.floor().to_int_clamped(0, 1000)
  @owed -= F64(steps)
  min(steps, @affordable)
}

pub fn Stepper.note_time(edit self, steps: Size, took: Duration) {
  @affordable = (steps * longest_work.ms() / max(took.ms(), 1)).clamp(1, 100)
}

test "parts of a step add up, and a slow machine takes fewer steps but never none" {
  var stepper = Stepper()
  expect List.filled_by(4, _ => stepper.take_steps(0.5)) == [0, 1, 0, 1]

  stepper.note_time(10, 50ms)
  expect stepper.take_steps(9.0) == 4
  stepper.note_time(1, 90ms)
  expect stepper.take_steps(9.0) == 1
  stepper.note_time(1, 2ms)
  expect stepper.take_steps(9.0) == 9
}
