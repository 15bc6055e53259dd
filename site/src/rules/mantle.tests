const middle = (28, 14)

// A round sheet of ice, two kilometers thick and ten blocks across.
fn sheet() -> Load {
  List.filled_by(block_count, block => {
    (x, y) = (block % columns - middle.0, block / columns - middle.1)
    if x * x + y * y <= 25 { 2000 * meter } else { 0 }
  })
}

fn bear(edit mantle: Mantle, load: Load, steps: Int) {
  for _ in 0..steps { mantle.creep(load) }
}

// The lift in meters, this many blocks east of the sheet's middle.
fn lift_east(mantle: Mantle, blocks: Int) -> Int {
  mantle.lift(block_at(middle.0 + blocks, middle.1)) / meter
}

test "a load sinks a hollow, and lifts a bulge around it" {
  var mantle = Mantle()
  bear(edit mantle, sheet(), 300)
  expect lift_east(mantle, 0) < -400
  expect lift_east(mantle, 8) > 40
  expect 0 <= lift_east(mantle, 25) < 10
}

test "a load ends up floating, 1 part in 3.3 below the land around it" {
  var mantle = Mantle()
  bear(edit mantle, sheet(), 8000)
  expect 600 <= lift_east(mantle, 25) - lift_east(mantle, 0) <= 610
}

test "the land keeps rising long after the load has gone, and at last is level" {
  var mantle = Mantle()
  bear(edit mantle, sheet(), 600)
  var last = lift_east(mantle, 0)
  for _ in 0..8 {
    bear(edit mantle, List.filled(block_count, 0), 50)
    expect last < lift_east(mantle, 0) < -20
    last = lift_east(mantle, 0)
  }

  bear(edit mantle, List.filled(block_count, 0), 8000)
  expect every block in 0..block_count { mantle.lift(block).abs() < meter }
}

test "a load far beyond any ice stops at the crust's limits, and the land recovers from it" {
  var mantle = Mantle()
  bear(edit mantle, sheet().map(weight => weight * 100), 100)
  lifts = List.filled_by(block_count, block => mantle.lift(block) / meter)
  expect lifts.min() == -2500 and lifts.max() == 1000

  bear(edit mantle, List.filled(block_count, 0), 100)
  expect lift_east(mantle, 0) > -2000
}

test "the ground follows the blocks, and a round load leaves it the same on opposite sides" {
  var mantle = Mantle()
  bear(edit mantle, sheet(), 100)

  // The sheet's middle is where columns 113 and 114 meet rows 57 and 58.
  [west, east, north, south] = [(99, 57), (128, 57), (113, 43), (113, 72)].map(
    ((x, y)) => mantle.lift_at(grid.cell_at(x, y)) / meter
  ) else panic("there are four")
  expect west == east and (north - south).abs() <= 1
  expect lift_east(mantle, 3) < east < lift_east(mantle, 4)
}
