// A herd of mammoths, which grazes near one of the pins and crosses to the other when it
// can.
import math { tau }
import random { Rng }
import shading { Vec2, direction, saturate, vec2 }
import ./crossing { Crossing, Pin, Pins }
import ./geography { cell_of, middle_of }
import ./paths { Walk, are_joined, is_path }
import ./survey { Survey }
import ./ways { Ways, is_clear }

const herd_size = 7

// These speeds are in cells a second.
const walking_speed: F32 = 6.5
const grazing_speed: F32 = 1.1

// The herd sets out no more often than this, and rests a little after the last has come in.
const seconds_between_journeys: F32 = 26
const seconds_of_rest: F32 = 3

// How many cells along its way a mammoth looks for the next place to head for.
const look_ahead = 6

// A mammoth that's at a pin has no more than this many cells to walk to it.
const longest_stroll = 30

// A walk to a pin, in straight stretches. `waypoint` ends this stretch, and is none while the
// mammoth knows of no dry way.
pub data Journey { to: Pin, waypoint: Vec2? }

// `size` is 1.0 for a grown mammoth. `stride` counts the cells that it has walked, and `presence`
// falls from 1.0 to 0.0 when it's lost. Each has its own `berth` from the trail and its own
// `haste`, so that they don't all walk in one spot. `reached` is the pin that it last came to on
// foot, and `journey` is none while it has nowhere to go.
pub data Mammoth {
  at: Vec2,
  berth: Vec2,
  size: F32,
  haste: F32,
  heading: Vec2 = vec2(1, 0),
  stride: F32 = 0,
  presence: F32 = 0,
  reached: Pin = :a,
  journey: Journey? = none,
}

// `pins` are where they stood at the last step.
pub type Herd {
  pub readonly mammoths: List<Mammoth>,
  pins: Pins<Vec2>,
  home: Pin = :a,
  seconds_to_wait: F32 = 0,
  rng: Rng,
}

// The herd starts at A, and is out of sight if that isn't on dry land.
pub fn Herd.new(survey: Survey, pins: Pins<Vec2>) -> Herd {
  claim every mammoth in result.mammoths {
    mammoth.reached == :a and if mammoth.presence > 0 { is_by_its_pin(survey, pins, mammoth) }
  }

  mammoths = List.filled_by(herd_size, k => {
    var mammoth = Mammoth {
      at: pins.a,
      berth: direction(F32(k) * 2.4) * (4 + F32(k) * 0.75) * vec2(1.2, 0.8),
      size: if k % 3 == 1 { 0.68 } else { 1 },
      haste: 1.2 - F32(k) * 0.06,
    }

    mammoth.turn_up(survey, pins, 1)
    mammoth
  })

  Herd { mammoths, pins, rng: random.new(7) }
}

// A mammoth has stayed where it was, or has moved to a dry cell.
spec fn keeps_to_land(survey: Survey, before: Vec2, after: Vec2) -> Bool {
  identical(after, before) or survey.is_dry(cell_of(after))
}

// A mammoth has gone only where there's a dry path.
spec fn keeps_to_paths(survey: Survey, before: Vec2, after: Vec2) -> Bool {
  identical(after, before) or are_joined(survey.dry_land(), cell_of(before), cell_of(after))
}

spec fn is_a_stroll(survey: Survey, from: Vec2, to: Vec2) -> Bool {
  any walk: Walk {
    walk.cells.size <= longest_stroll
      and is_path(survey.dry_land(), walk.cells, cell_of(from), cell_of(to))
  }
}

proof fn strolls(survey: Survey, walk: Walk, from: Vec2, to: Vec2) {
  require walk.cells.size <= longest_stroll
    and is_path(survey.dry_land(), walk.cells, cell_of(from), cell_of(to))
  claim is_a_stroll(survey, from, to)
}

spec fn is_by_its_pin(survey: Survey, pins: Pins<Vec2>, mammoth: Mammoth) -> Bool {
  is_a_stroll(survey, mammoth.at, pins.at(mammoth.reached))
}

// A mammoth that's in sight goes on foot, and takes a new pin only by walking up to it. One that's
// lost keeps its pin, and turns up nowhere else.
spec fn crosses_only_on_foot(
  survey: Survey,
  pins: Pins<Vec2>,
  before: Mammoth,
  after: Mammoth,
) -> Bool {
  if before.presence > 0 {
    keeps_to_paths(survey, before.at, after.at)
      and if after.reached != before.reached {
        not identical(after.at, before.at) and is_by_its_pin(survey, pins, after)
      }
  } else {
    after.reached == before.reached and if after.presence > 0 { is_by_its_pin(survey, pins, after) }
  }
}

// One that's in sight ends its journey only by walking up to the pin that it set out for.
spec fn keeps_going(survey: Survey, pins: Pins<Vec2>, before: Mammoth, after: Mammoth) -> Bool {
  if before.presence > 0 and before.journey is some(journey) {
    after.journey?.to == journey.to
      or (after.reached == journey.to and is_by_its_pin(survey, pins, after))
  }
}

// `trail` is the dry route between the two `pins`, and is empty if there's none.
pub fn Herd.step(edit self, survey: Survey, trail: [Vec2], pins: Pins<Vec2>, seconds: F32) {
  claim @mammoths.size == old @mammoths.size
  claim every k, mammoth in @mammoths { keeps_to_land(survey, (old @mammoths)[k].at, mammoth.at) }
  claim every k, mammoth in @mammoths {
    crosses_only_on_foot(survey, pins, (old @mammoths)[k], mammoth)
  }

  // One that's lost is back as soon as its pin is on dry land.
  claim every k, before in old @mammoths {
    if seconds > 0 and survey.is_dry(cell_of(pins.at(before.reached))) {
      before.presence > 0 or @mammoths[k].presence > 0
    }
  }

  // No mammoth changes its mind while the pins stay put and joined.
  claim if pins == old @pins and not trail.is_empty() {
    every k, mammoth in @mammoths { keeps_going(survey, pins, (old @mammoths)[k], mammoth) }
  }

  is_called_off = pins != @pins or trail.is_empty()
  @pins = pins
  @seconds_to_wait -= seconds
  if @seconds_to_wait <= 0 and not trail.is_empty() {
    @home = @farther_of(pins)
    @seconds_to_wait = seconds_between_journeys
  }

  home = pins.at(@home)
  for edit mammoth in @mammoths {
    if is_called_off or not (mammoth.presence > 0) { mammoth.journey = none }
    if not (mammoth.presence > 0) {
      mammoth.turn_up(survey, pins, saturate(seconds))
      continue
    }

    // One that the sea or the ice has caught fades away, and so does one that's far from the trail,
    // unless it's on a dry way of its own.
    here = cell_of(mammoth.at)
    is_astray = mammoth.journey?.waypoint is none
      and nearest_on(trail, mammoth.at) is some(k)
      and (trail[k] - mammoth.at).length() > 22
    if is_astray or not survey.is_dry(here) {
      mammoth.presence = saturate(mammoth.presence - seconds * 3)
      continue
    }

    mammoth.presence = saturate(mammoth.presence + seconds)
    is_away = mammoth.reached != @home or not mammoth.is_near(home)
    if is_away and mammoth.journey is none and not trail.is_empty() {
      mammoth.journey = Journey { to: @home, waypoint: mammoth.at }
    }

    chance = F32(@rng.float())
    if not mammoth.travel(survey, trail, pins, chance, seconds) {
      mammoth.graze(survey, home, chance, seconds)
    } else if mammoth.reached != @home and not mammoth.is_near(home) {
      // The herd waits for any that's still crossing.
      @seconds_to_wait = max(@seconds_to_wait, seconds_of_rest)
    }

    if cell_of(mammoth.at) != here { mammoth.arrive(survey, pins) }
  }
}

fn Herd.farther_of(self, pins: Pins<Vec2>) -> Pin {
  nearer_a = @mammoths.count(each => (each.at - pins.a).length() < (each.at - pins.b).length())
  if 2 * nearer_a > @mammoths.size { :b } else { :a }
}

fn nearest_on(trail: [Vec2], at: Vec2) -> Int? {
  trail.find(try trail.min_by(point => (point - at).length_squared()))
}

// Takes a step, unless it would be into or over water or ice.
fn Mammoth.walk(edit self, survey: Survey, toward: Vec2, cells: F32) -> Bool {
  next = @at + toward.normalize_or_zero() * cells
  if not survey.can_stride(cell_of(@at), cell_of(next)) { return false }
  (@at, @heading, @stride) = (next, toward.normalize_or_zero(), @stride + cells)
  true
}

// This goes by its cell, so that it changes only as the mammoth steps from one to the next.
fn Mammoth.is_near(self, place: Vec2) -> Bool {
  (middle_of(cell_of(@at)) - place).length() < @berth.length() + 5
}

// Takes a step on its journey, if it's on one and there's a dry way. `chance` is from 0.0 to 1.0.
fn Mammoth.travel(
  edit self,
  survey: Survey,
  trail: [Vec2],
  pins: Pins<Vec2>,
  chance: F32,
  seconds: F32,
) -> Bool {
  claim keeps_to_land(survey, old @at, @at) and keeps_to_paths(survey, old @at, @at)
  claim @reached == old @reached and @journey?.to == old @journey?.to

  Journey { to, waypoint } = @journey else return false
  if @approach(survey, waypoint, seconds) { return true }

  // A search that fails is slow, so one that's shut in tries only about four times a second.
  if waypoint is none and chance >= seconds * 4 { return false }
  way = if to == :a { trail.reversed() } else { trail.list() }
  next = @next_waypoint(survey, way, pins.at(to))
  @journey = Journey { to, waypoint: next }
  @approach(survey, next, seconds)
}

// Takes a step toward a waypoint, unless it's there already or the way is blocked.
fn Mammoth.approach(edit self, survey: Survey, waypoint: Vec2?, seconds: F32) -> Bool {
  spot = waypoint else return false
  cells = min(walking_speed * @haste * seconds, (spot - @at).length())
  cell_of(spot) != cell_of(@at) and @walk(survey, spot - @at, cells)
}

// It walks beside the trail ahead, closes in on it where there's less room, and otherwise takes its
// own way. Each waypoint is nearer to the pin than the last, so it can't go in circles.
fn Mammoth.next_waypoint(self, survey: Survey, trail: [Vec2], pin: Vec2) -> Vec2? {
  here = cell_of(@at)
  ways = try Ways.between(survey, here, cell_of(pin))
  k = try nearest_on(trail, @at)
  ahead = trail[min(k + look_ahead, trail.size - 1)]
  beside = ahead + (ahead - trail[k]).normalize_or_zero().perpendicular() * (@berth.y * 0.6)
  own = Crossing.joined(ways.first_cells(look_ahead)).trail()
  spots = [middle_of(cell_of(beside)), ahead] + own.reversed()
  spots.first_where(spot => ways.is_nearer(cell_of(spot)) and is_clear(survey, here, cell_of(spot)))
    else own.get(1)
}

// It ambles about, and drifts back to its own spot if home is near. `chance` is from 0.0 to 1.0.
fn Mammoth.graze(edit self, survey: Survey, home: Vec2, chance: F32, seconds: F32) {
  to_spot = home + @berth - @at
  var toward = if chance < seconds * 0.3 { direction(chance * 9000 * F32(tau)) } else { @heading }
  if 3.5 < to_spot.length() < 30 { toward = toward + to_spot * (seconds * 0.5) }
  is_shore_ahead = not survey.is_dry(cell_of(@at + toward * 2))
  if is_shore_ahead { toward = toward.rotate(direction(seconds * 4)) }
  if not @walk(survey, toward, grazing_speed * seconds) { @heading = -toward }
}

// Whether it's a short walk from a spot to this pin, and no shorter to the other. A spot that's
// just across a channel is neither.
fn belongs_to(survey: Survey, pins: Pins<Vec2>, pin: Pin, spot: Vec2) -> Bool {
  claim if result { is_a_stroll(survey, spot, pins.at(pin)) }

  here = cell_of(spot)
  way = survey.route(here, cell_of(pins.at(pin))) else return false
  if way.size > longest_stroll { return false }
  other_way = survey.route(here, cell_of(pins.at(pin.other()))) else return true
  way.size <= other_way.size
}

// Takes the other pin for its own if it has walked up to it, and ends its journey if it's there.
fn Mammoth.arrive(edit self, survey: Survey, pins: Pins<Vec2>) {
  claim identical(self, Mammoth { ..old self, reached: @reached, journey: @journey })
  claim @reached == old @reached or is_by_its_pin(survey, pins, self)
  claim keeps_going(survey, pins, old self, self)

  if @is_at(survey, pins, @reached.other()) { @reached = @reached.other() }
  if @journey?.to == @reached and @is_at(survey, pins, @reached) { @journey = none }
}

fn Mammoth.is_at(self, survey: Survey, pins: Pins<Vec2>, pin: Pin) -> Bool {
  @is_near(pins.at(pin)) and belongs_to(survey, pins, pin, @at)
}

// A lost mammoth comes back into sight by its own pin, once that's on dry land.
fn Mammoth.turn_up(edit self, survey: Survey, pins: Pins<Vec2>, presence: F32) {
  claim @reached == old @reached and keeps_to_land(survey, old @at, @at)
  claim if survey.is_dry(cell_of(pins.at(@reached))) {
    is_by_its_pin(survey, pins, self) and identical(@presence, presence)
  } else {
    identical(self, old self)
  }

  place = pins.at(@reached)
  if not survey.is_dry(cell_of(place)) { return }
  proof strolls(survey, Walk { cells: [cell_of(place)] }, place, place)
  spots = [place + @berth, place - @berth * 0.5]
  @at = spots.first_where(spot => belongs_to(survey, pins, @reached, spot)) else place
  @presence = presence
}
