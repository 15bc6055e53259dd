// Whether someone could walk between the two chosen places, and if not, why.
import shading { Vec2 }
import ./geography { middle_of }
import ./grid { Cell }
import ./paths { are_joined, is_path }
import ./survey { Cover, Survey }

pub table End | letter: Str {
  start       | "A"
  finish      | "B"
}

pub fn End.other(self) -> End {
  if self == :start { :finish } else { :start }
}

pub type Crossing = joined(route: List<Cell>) | covered(end: End, by: Cover) | parted

pub fn Crossing.between(survey: Survey, from: Cell, to: Cell) -> Crossing {
  // A land bridge is reported exactly when there's a continuous dry path, and this route is one.
  claim (result is :joined(_)) == are_joined(survey.dry_land(), from, to)
  claim if result is :joined(route) { is_path(survey.dry_land(), route, from, to) }

  if survey.route(from, to) is some(route) { return :joined(route) }
  if survey.cover(from) != :land { return :covered(:start, survey.cover(from)) }
  if survey.cover(to) != :land { return :covered(:finish, survey.cover(to)) }
  :parted
}

// The route pulled taut, or nothing if there's no route. Each point is still inside its own cell,
// so it's on dry land.
pub fn Crossing.trail(self) -> List<Vec2> {
  :joined(route) = self else return []
  var points = route.map(middle_of)
  for _ in 0..8 {
    for k in 1..points.size - 1 {
      (middle, pulled) = (middle_of(route[k]), (points[k - 1] + points[k + 1]) / 2)
      points[k] = pulled.max(middle - 0.45).min(middle + 0.45)
    }
  }

  points
}

// How far the walk is, to the nearest 10 km.
pub fn Crossing.kilometers(self) -> Int {
  points = @trail()
  var cells: F32 = 0

  // Measuring in strides of a few cells leaves out the grid's zigzags.
  for k in 0..points.size by 4 {
    cells += (points[min(k + 4, points.size - 1)] - points[k]).length()
  }

  (cells * grid.cell_km / 10).round().to_int_clamped(0, 100_000) * 10
}
