// The land as it lies with no ice on it. Places are measured in cells, and heights in meters.
import shading { Vec2, clamp, direction, mix, noise, smoothstep, vec2 }
import ./earth { Bedrock, bedrock_range }
import ./grid { Cell, cell_count, meter }
import ./rim

// Below the edge of the shelf, the sea floor falls this many times as steeply as the patches say.
const shelf_edge: F32 = -160
const steepening: F32 = 7
const abyss: F32 = -340

// An oval of ground that's brought to one height. `turn` is clockwise, in radians.
data Patch { at: Vec2, radii: Vec2, turn: F32 = 0, meters: F32 }

fn patch(x: F32, y: F32, across: F32, down: F32, meters: F32, turn: F32 = 0) -> Patch {
  Patch { at: vec2(x, y), radii: vec2(across, down), turn, meters }
}

// Each patch is laid over those before it.
const patches: List<Patch> = [
  // The continental shelves.
  patch(70, 48, 70, 46, -110),
  patch(60, 80, 50, 25, -110),
  patch(180, 46, 38, 42, -110),
  patch(150, 88, 48, 18, -125),
  patch(136, 50, 44, 34, -58),
  patch(104, 86, 26, 14, -45),

  // Two troughs pinch the shelf between the lands, so that it comes up as a bridge.
  patch(152, 24, 17, 17, -215, turn: 0.4),
  patch(160, 76, 44, 9, -215, turn: 0.05),

  // The western continent, with a low plain in its middle and a firth that reaches toward it.
  patch(68, 46, 55, 32, 260, turn: -0.12),
  patch(110, 55, 17, 11, 110, turn: 0.3),
  patch(72, 42, 27, 16, 55, turn: -0.25),
  patch(94, 27, 21, 7, -22, turn: -0.7),

  // Its southern arm holds a basin below the sea, which one low sill keeps dry.
  patch(52, 80, 31, 18, 230, turn: -0.2),
  patch(36, 80, 12, 5, 45, turn: 0.1),
  patch(53, 80, 12, 7, -90, turn: -0.3),

  // A deep gulf with a shallow mouth, which a falling sea leaves as a lake.
  patch(94, 76, 12, 7, -150, turn: 0.2),

  // The eastern land, and a bank in the strait.
  patch(186, 42, 19, 30, 200, turn: 0.15),
  patch(172, 60, 15, 9, 100, turn: -0.4),
  patch(141, 45, 10, 6, 8, turn: -0.5),

  // A chain of islands, each behind a deeper channel, and one that the deep ocean surrounds.
  patch(121, 89, 8, 5, 90, turn: 0.5),
  patch(137, 91, 14, 6, -80),
  patch(149, 92, 9, 5, 130, turn: -0.2),
  patch(175, 90, 9, 5, 120, turn: -0.6),
  patch(208, 97, 10, 8, -70),
  patch(208, 97, 5.5, 4, 160, turn: -0.5),
]

// Each of these adds a range of mountains.
const ranges: List<Patch> = [
  patch(33, 43, 23, 10, 1500, turn: -1.05),
  patch(60, 22, 24, 7, 1300, turn: -0.2),
  patch(76, 63, 20, 6, 650, turn: -0.2),
  patch(191, 36, 22, 8, 1400, turn: 1.45),
  patch(64, 90, 11, 4, 550, turn: -0.5),
  patch(208, 97, 4, 3, 700),
]

// This is 0 in the middle of the patch and 1 on its rim.
fn Patch.reach(self, at: Vec2) -> F32 { ((at - @at).rotate(direction(-@turn)) / @radii).length() }

fn meters_at(place: Vec2) -> F32 {
  // Looking each place up a little way off makes the ovals ragged.
  at = place + vec2(rumple(place * 0.06), rumple(place * 0.06 + vec2(31, 57))) * 19
  var meters = abyss
  for each in patches {
    meters = mix(meters, each.meters, smoothstep(1.25, 0.55, each.reach(at)))
  }

  hills = rumple(place * 0.12 + vec2(80, 11))
  meters += hills * (75 + clamp(meters, 0, 300) * 1.1)
  crags = max(1 - rumple(place * 0.16 + vec2(7, 90)).abs() * 2.5, 0.3)
  for range in ranges {
    meters += range.meters * smoothstep(1.1, 0, range.reach(at)) * crags
  }

  // The map ends in deep ocean on every side.
  margin = min(min(place.x, grid.width - place.x), min(place.y, grid.height - place.y))
  meters = mix(abyss, meters, smoothstep(1, 7, margin))
  min(meters, shelf_edge + (meters - shelf_edge) * steepening)
}

// Noise at four scales, from about -0.5 to 0.5.
fn rumple(at: Vec2) -> F32 {
  var sum: F32 = 0, weight: F32 = 0.55, place = at
  for _ in 0..4 {
    sum += (noise(place) - 0.5) * weight
    (weight, place) = (weight * 0.6, place.rotate(vec2(1.7, 1.2)))
  }

  sum
}

pub fn middle_of(cell: Cell) -> Vec2 { vec2(F32(grid.column(cell)), F32(grid.row(cell))) + 0.5 }

// The cell that a place is in, or the nearest one if it's off the map.
pub fn cell_of(at: Vec2) -> Cell {
  grid.cell_at(at.x.to_int_clamped(0, grid.width - 1), at.y.to_int_clamped(0, grid.height - 1))
}

// The floor of the deep ocean, in millimeters.
const rim_height = -1420 * meter

// allow(slow-guard): It goes through the same list anyway.
pub fn bedrock() -> Bedrock {
  claim rim.is_deep(result)

  List.filled_by(cell_count, cell => if grid.is_on_rim(cell) {
    rim_height
  } else {
    height_of(cell)
  })
}

fn height_of(cell: Cell) -> i32 {
  i32((meters_at(middle_of(cell)) * meter).to_int_clamped(-bedrock_range, bedrock_range))
}

test "the sea floor meets the rim without a step" {
  expect every cell in 0..cell_count { not grid.is_on_rim(cell) or height_of(cell) == rim_height }
}
