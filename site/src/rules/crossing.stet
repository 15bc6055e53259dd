// The two pins, and whether someone could walk between them.
import shading { Vec2 }
import ./geography { middle_of }
import ./grid { Cell }
import ./paths { are_joined, is_path }
import ./survey { Cover, Survey }

pub table Pin | letter: Str {
  a           | "A"
  b           | "B"
}

pub fn Pin.other(self) -> Pin {
  if self == :a { :b } else { :a }
}

// Where the pins stand, either as cells or as places on the map.
pub data Pins<T: Plain> { a: T, b: T }

pub fn Pins.at(self, pin: Pin) -> T {
  if pin == :a { @a } else { @b }
}

pub fn middles_of(pins: Pins<Cell>) -> Pins<Vec2> {
  Pins { a: middle_of(pins.a), b: middle_of(pins.b) }
}

pub type Crossing = joined(route: List<Cell>) | covered(pin: Pin, by: Cover) | parted

pub fn Crossing.between(survey: Survey, pins: Pins<Cell>) -> Crossing {
  // A land bridge is reported exactly when there's a continuous dry path, and this route is one.
  claim (result is :joined(_)) == are_joined(survey.dry_land(), pins.a, pins.b)
  claim if result is :joined(route) { is_path(survey.dry_land(), route, pins.a, pins.b) }

  if survey.route(pins.a, pins.b) is some(route) { return :joined(route) }
  if survey.cover(pins.a) != :land { return :covered(:a, survey.cover(pins.a)) }
  if survey.cover(pins.b) != :land { return :covered(:b, survey.cover(pins.b)) }
  :parted
}

// The route pulled taut, or nothing if there's no route.
pub fn Crossing.trail(self) -> List<Vec2> {
  :joined(route) = self else return []
  pulled_taut(route)
}

// Smooths out a route's zigzags. Each point is still inside its own cell, so it's on dry land.
pub fn pulled_taut(route: [Cell]) -> List<Vec2> {
  var points = route.map(middle_of)
  for _ in 0..8 {
    for k in 1..points.size - 1 {
      (middle, pulled) = (middle_of(route[k]), (points[k - 1] + points[k + 1]) / 2)
      points[k] = pulled.max(middle - 0.45).min(middle + 0.45)
    }
  }

  points
}

// How far the walk is, to the nearest 10 km.
pub fn Crossing.kilometers(self) -> Int {
  points = @trail()
  var cells: F32 = 0

  // Measuring in strides of a few cells leaves out the grid's zigzags.
  for k in 0..points.size by 4 {
    cells += (points[min(k + 4, points.size - 1)] - points[k]).length()
  }

  (cells * grid.cell_km / 10).round().to_int_clamped(0, 100_000) * 10
}
