// A herd of mammoths, which grazes near one of the chosen places and crosses to the other when it
// can.
import math { tau }
import random { Rng }
import shading { Vec2, direction, saturate, vec2 }
import ./crossing { End }
import ./geography { cell_of }
import ./paths { Walk, are_joined, is_path }
import ./survey { Survey }

const herd_size = 7

// These speeds are in cells a second.
const walking_speed: F32 = 6.5
const grazing_speed: F32 = 1.1

// The herd sets out no more often than this.
const seconds_between_journeys: F32 = 26

// A mammoth that's at a pin has no more than this many cells to walk to it.
const longest_stroll = 30

// `size` is 1.0 for a grown mammoth. `stride` counts the cells that it has walked, and `presence`
// falls from 1.0 to 0.0 when it's lost. Each has its own `berth` from the trail and its own
// `haste`, so that they don't all walk in one spot. `reached` is the pin that it last came to on
// foot.
pub data Mammoth {
  at: Vec2,
  berth: Vec2,
  size: F32,
  haste: F32,
  heading: Vec2 = vec2(1, 0),
  stride: F32 = 0,
  presence: F32 = 1,
  reached: End = :start,
}

pub type Herd {
  pub readonly mammoths: List<Mammoth>,
  home: End = :start,
  seconds_to_wait: F32 = 0,
  rng: Rng,
}

pub fn Herd.new(near: Vec2) -> Herd {
  mammoths = List.filled_by(herd_size, k => {
    berth = direction(F32(k) * 2.4) * (4 + F32(k) * 0.75) * vec2(1.2, 0.8)
    Mammoth {
      at: near + berth,
      berth,
      size: if k % 3 == 1 { 0.68 } else { 1 },
      haste: 1.2 - F32(k) * 0.06,
    }
  })

  Herd { mammoths, rng: random.new(7) }
}

// A mammoth has stayed where it was, or has moved to a dry cell.
spec fn keeps_to_land(survey: Survey, before: Vec2, after: Vec2) -> Bool {
  identical(after, before) or survey.is_dry(cell_of(after))
}

// A mammoth has gone only where there's a dry path.
spec fn keeps_to_paths(survey: Survey, before: Vec2, after: Vec2) -> Bool {
  identical(after, before) or are_joined(survey.dry_land(), cell_of(before), cell_of(after))
}

spec fn is_by_its_pin(survey: Survey, places: (Vec2, Vec2), mammoth: Mammoth) -> Bool {
  pin = if mammoth.reached == :start { places.0 } else { places.1 }
  any walk: Walk {
    walk.cells.size <= longest_stroll
      and is_path(survey.dry_land(), walk.cells, cell_of(mammoth.at), cell_of(pin))
  }
}

// A mammoth that's in sight goes on foot, and takes a new pin only by walking up to it. One that's
// lost keeps its pin, and turns up nowhere else.
spec fn crosses_only_on_foot(
  survey: Survey,
  places: (Vec2, Vec2),
  before: Mammoth,
  after: Mammoth,
) -> Bool {
  if before.presence > 0 {
    keeps_to_paths(survey, before.at, after.at)
      and if after.reached != before.reached {
        not identical(after.at, before.at) and is_by_its_pin(survey, places, after)
      }
  } else {
    after.reached == before.reached
      and if after.presence > 0 { is_by_its_pin(survey, places, after) }
  }
}

// `trail` is the dry route between the two `places`, and is empty if there's none.
pub fn Herd.step(edit self, survey: Survey, trail: [Vec2], places: (Vec2, Vec2), seconds: F32) {
  claim @mammoths.size == old @mammoths.size
  claim every k, mammoth in @mammoths { keeps_to_land(survey, (old @mammoths)[k].at, mammoth.at) }
  claim every k, mammoth in @mammoths {
    crosses_only_on_foot(survey, places, (old @mammoths)[k], mammoth)
  }

  @seconds_to_wait -= seconds
  if @seconds_to_wait <= 0 and not trail.is_empty() {
    @home = @farther_of(places)
    @seconds_to_wait = seconds_between_journeys
  }

  home = if @home == :start { places.0 } else { places.1 }
  way_home = if @home == :start { trail.reversed() } else { trail.list() }
  for edit mammoth in @mammoths {
    nearest = nearest_on(way_home, mammoth.at)
    is_astray = nearest is some(k) and (way_home[k] - mammoth.at).length() > 22
    if is_astray or not survey.is_dry(cell_of(mammoth.at)) {
      mammoth.fade(survey, [home, places.0, places.1], seconds)
      continue
    }

    mammoth.presence = saturate(mammoth.presence + seconds)
    if nearest is some(k) and k + 1 < way_home.size and not mammoth.is_near(home) {
      mammoth.travel(survey, way_home[k..min(k + 5, way_home.size)], seconds)
    } else {
      mammoth.graze(survey, home, F32(@rng.float()), seconds)
    }
  }
}

fn Herd.farther_of(self, places: (Vec2, Vec2)) -> End {
  nearer_start =
    @mammoths.count(each => (each.at - places.0).length() < (each.at - places.1).length())
  if 2 * nearer_start > @mammoths.size { :finish } else { :start }
}

fn nearest_on(trail: [Vec2], at: Vec2) -> Int? {
  trail.find(try trail.min_by(point => (point - at).length_squared()))
}

// Takes a step, unless it would be into or over water or ice.
fn Mammoth.walk(edit self, survey: Survey, toward: Vec2, cells: F32) -> Bool {
  next = @at + toward.normalize_or_zero() * cells
  if not survey.can_stride(cell_of(@at), cell_of(next)) { return false }
  (@at, @heading, @stride) = (next, toward.normalize_or_zero(), @stride + cells)
  true
}

fn Mammoth.is_near(self, home: Vec2) -> Bool { (@at - home).length() < @berth.length() + 5 }

// It walks beside the stretch of trail ahead, and closes in on it where the way is narrow.
fn Mammoth.travel(edit self, survey: Survey, stretch: [Vec2], seconds: F32) {
  require stretch.size >= 2
  claim keeps_to_land(survey, old @at, @at) and keeps_to_paths(survey, old @at, @at)

  (next, ahead) = (stretch[1], stretch[stretch.size - 1])
  beside = ahead + (ahead - stretch[0]).normalize_or_zero().perpendicular() * (@berth.y * 0.6)
  aim = if survey.is_dry(cell_of(beside)) { beside } else { ahead }
  for goal in [aim, next, vec2(next.x, @at.y), vec2(@at.x, next.y)] {
    if @walk(survey, goal - @at, walking_speed * @haste * seconds) { return }
  }
}

// It ambles about, and drifts back to its own spot if home is near. `chance` is from 0.0 to 1.0.
fn Mammoth.graze(edit self, survey: Survey, home: Vec2, chance: F32, seconds: F32) {
  to_spot = home + @berth - @at
  var toward = if chance < seconds * 0.3 { direction(chance * 9000 * F32(tau)) } else { @heading }
  if 3.5 < to_spot.length() < 30 { toward = toward + to_spot * (seconds * 0.5) }
  is_shore_ahead = not survey.is_dry(cell_of(@at + toward * 2))
  if is_shore_ahead { toward = toward.rotate(direction(seconds * 4)) }
  if not @walk(survey, toward, grazing_speed * seconds) { @heading = -toward }
}

// A mammoth that the sea or the ice has caught fades away, and another turns up at a dry refuge.
fn Mammoth.fade(edit self, survey: Survey, refuges: [Vec2], seconds: F32) {
  @presence = saturate(@presence - seconds * 3)
  if @presence > 0 { return }
  spots = refuges.flat_map(refuge => [refuge + @berth, refuge - @berth * 0.5, refuge])
  @at = spots.first_where(spot => survey.is_dry(cell_of(spot))) else @at
}
