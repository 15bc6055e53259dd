// A herd of mammoths, which grazes near one of the pins and crosses to the other when it can.
import math { tau }
import random { Rng }
import shading { Vec2, direction, saturate, vec2 }
import ./crossing { Pin, Pins, pulled_taut }
import ./geography { cell_of, middle_of }
import ./paths { Walk, are_joined, is_path }
import ./survey { Survey }
import ./ways { Ways, is_clear }

const herd_size = 7

// These speeds are in cells a second.
const walking_speed: F32 = 6.5
const grazing_speed: F32 = 1.1

// The herd sets out no more often than this, and rests a little after the last has come in.
const seconds_between_journeys: F32 = 26
const seconds_of_rest: F32 = 3

// How often a grazing mammoth turns, and one that's shut in looks for a way out. A search that
// fails is slow, so it isn't tried at every step.
const turns_per_second: F32 = 0.3
const searches_per_second: F32 = 4

// How many cells along its way a mammoth looks for the next place to head for.
const look_ahead = 6

// A mammoth that's at a pin has no more than this many cells to walk to it.
const longest_stroll = 30

// One that's more cells than this from the trail is lost, unless it's on a dry way of its own.
const farthest_from_trail: F32 = 22

// A journey is walked in straight legs, and a mammoth searches for each as it ends the last. It's
// `shut_in` if its last search found no dry way on.
pub type Leg = not_searched | toward(waypoint: Vec2) | shut_in

pub data Journey { to: Pin, leg: Leg }

// `size` is 1.0 for a grown mammoth. `stride` counts the cells that it has walked, and `presence`
// falls from 1.0 to 0.0 when it's lost. Each has its own `berth` from the trail and its own
// `haste`, so that they don't all walk in one spot. `reached` is the pin that it last came to on
// foot, and `journey` is none while it has nowhere to go.
pub data Mammoth {
  at: Vec2,
  berth: Vec2,
  size: F32,
  haste: F32,
  heading: Vec2 = vec2(1, 0),
  stride: F32 = 0,
  presence: F32 = 0,
  reached: Pin = :a,
  journey: Journey? = none,
}

// `pins` says where they stood at the last step.
pub type Herd {
  pub readonly mammoths: List<Mammoth>,
  pins: Pins<Vec2>,
  timetable: Timetable = Timetable {},
  rng: Rng,
}

// The herd starts at A, and is out of sight if that isn't on dry land.
pub fn Herd.new(survey: Survey, pins: Pins<Vec2>) -> Herd {
  claim every mammoth in result.mammoths {
    mammoth.reached == :a and if mammoth.presence > 0 { is_by_its_pin(survey, pins, mammoth) }
  }

  mammoths = List.filled_by(herd_size, k => {
    var mammoth = Mammoth {
      at: pins.a,
      berth: direction(F32(k) * 2.4) * (4 + F32(k) * 0.75) * vec2(1.2, 0.8),
      size: if k % 3 == 1 { 0.68 } else { 1 },
      haste: 1.2 - F32(k) * 0.06,
    }

    mammoth.turn_up(survey, pins, 1)
    mammoth
  })

  Herd { mammoths, pins, rng: random.new(7) }
}

// `trail` is the dry route between the two `pins`, and is empty if there's none.
pub fn Herd.step(edit self, survey: Survey, trail: [Vec2], pins: Pins<Vec2>, seconds: F32) {
  claim @mammoths.size == old @mammoths.size
  claim every k, mammoth in @mammoths { keeps_to_land(survey, (old @mammoths)[k].at, mammoth.at) }
  claim every k, mammoth in @mammoths {
    crosses_only_on_foot(survey, pins, (old @mammoths)[k], mammoth)
  }

  // One that's lost is back as soon as its pin is on dry land.
  claim every k, before in old @mammoths {
    if seconds > 0 and survey.is_dry(cell_of(pins.at(before.reached))) {
      before.presence > 0 or @mammoths[k].presence > 0
    }
  }

  // No mammoth changes its mind while the pins stay put and joined.
  claim if pins == old @pins and not trail.is_empty() {
    every k, mammoth in @mammoths { keeps_going(survey, pins, (old @mammoths)[k], mammoth) }
  }

  if pins != @pins or trail.is_empty() { @call_off_journeys() }
  @pins = pins
  @timetable.pass(seconds)
  if @timetable.is_due() and not trail.is_empty() { @timetable.set_out(@farther_pin()) }

  for edit mammoth in @mammoths {
    if not mammoth.is_in_sight() {
      mammoth.journey = none
      mammoth.turn_up(survey, pins, saturate(seconds))
    } else if mammoth.is_caught(survey) or mammoth.is_astray(trail) {
      mammoth.fade(seconds)
    } else {
      whim = Whim.draw(edit @rng, seconds)
      is_crossing = mammoth.roam(survey, trail, pins, @timetable.goal, whim, seconds)
      if is_crossing { @timetable.wait_for_straggler() }
    }
  }
}

fn Herd.call_off_journeys(edit self) {
  for edit mammoth in @mammoths { mammoth.journey = none }
}

// The pin that most of the herd is farther from.
fn Herd.farther_pin(self) -> Pin {
  nearer_a = @mammoths.count(each => (each.at - @pins.a).length() < (each.at - @pins.b).length())
  if 2 * nearer_a > @mammoths.size { :b } else { :a }
}

// ## The timetable

// `goal` is the pin that the herd last set out for, and grazes by once it's there.
type Timetable { goal: Pin = :a, seconds_to_wait: F32 = 0 }

fn Timetable.pass(edit self, seconds: F32) { @seconds_to_wait -= seconds }

fn Timetable.is_due(self) -> Bool { @seconds_to_wait <= 0 }

fn Timetable.set_out(edit self, goal: Pin) {
  (@goal, @seconds_to_wait) = (goal, seconds_between_journeys)
}

fn Timetable.wait_for_straggler(edit self) {
  @seconds_to_wait = max(@seconds_to_wait, seconds_of_rest)
}

// ## Getting lost, and turning up

fn Mammoth.is_in_sight(self) -> Bool { @presence > 0 }

// Whether water or ice has come to where it stands.
fn Mammoth.is_caught(self, survey: Survey) -> Bool { not survey.is_dry(cell_of(@at)) }

fn Mammoth.is_astray(self, trail: [Vec2]) -> Bool {
  if @journey?.leg is some(:toward(_)) { return false }
  nearest_on(trail, @at) is some(k) and (trail[k] - @at).length() > farthest_from_trail
}

fn nearest_on(trail: [Vec2], at: Vec2) -> Int? {
  trail.find(try trail.min_by(point => (point - at).length_squared()))
}

fn Mammoth.fade(edit self, seconds: F32) { @presence = saturate(@presence - seconds * 3) }

// A lost mammoth comes back into sight by its own pin, once that's on dry land.
fn Mammoth.turn_up(edit self, survey: Survey, pins: Pins<Vec2>, presence: F32) {
  claim @reached == old @reached and keeps_to_land(survey, old @at, @at)
  claim if survey.is_dry(cell_of(pins.at(@reached))) {
    is_by_its_pin(survey, pins, self) and identical(@presence, presence)
  } else {
    identical(self, old self)
  }

  place = pins.at(@reached)
  if not survey.is_dry(cell_of(place)) { return }
  proof strolls(survey, Walk { cells: [cell_of(place)] }, place, place)
  spots = [place + @berth, place - @berth * 0.5]
  @at = spots.first_where(spot => has_short_walk(survey, pins, @reached, spot)) else place
  @presence = presence
}

// ## Walking

// What chance has a mammoth do in one step: whether it `searches` if it's shut in, and the
// `new_heading` that it takes if it's grazing.
data Whim { searches: Bool, new_heading: Vec2? }

// One random number settles both. Drawing another would change where every mammoth walks.
fn Whim.draw(edit rng: Rng, seconds: F32) -> Whim {
  roll = F32(rng.float())
  turns = roll < seconds * turns_per_second
  Whim {
    searches: roll < seconds * searches_per_second,
    new_heading: if turns { direction(roll * 9000 * F32(tau)) } else { none },
  }
}

// One step of a mammoth that's safe on dry land. It sets out if it's away from the herd's goal, and
// grazes if it can't travel. Returns whether it's still crossing, so that the herd has to wait.
fn Mammoth.roam(
  edit self,
  survey: Survey,
  trail: [Vec2],
  pins: Pins<Vec2>,
  goal: Pin,
  whim: Whim,
  seconds: F32,
) -> Bool {
  proved require @presence > 0
  claim keeps_to_land(survey, old @at, @at) and crosses_only_on_foot(survey, pins, old self, self)
  claim keeps_going(survey, pins, old self, self)

  @presence = saturate(@presence + seconds)
  is_away = @reached != goal or not @is_in_pasture(pins.at(goal))
  if is_away and @journey is none and not trail.is_empty() {
    @journey = Journey { to: goal, leg: :not_searched }
  }

  start = cell_of(@at)
  has_traveled = @travel(survey, trail, pins, whim, seconds)
  if not has_traveled { @graze(survey, pins.at(goal), whim, seconds) }
  is_crossing = has_traveled and @reached != goal and not @is_in_pasture(pins.at(goal))
  if cell_of(@at) != start { @arrive(survey, pins) }
  is_crossing
}

// Takes a step on its journey, if it's on one and there's a dry way.
fn Mammoth.travel(
  edit self,
  survey: Survey,
  trail: [Vec2],
  pins: Pins<Vec2>,
  whim: Whim,
  seconds: F32,
) -> Bool {
  claim keeps_to_land(survey, old @at, @at) and keeps_to_paths(survey, old @at, @at)
  claim @reached == old @reached and @journey?.to == old @journey?.to

  Journey { to, leg } = @journey else return false
  if @follow(survey, leg, seconds) { return true }
  if leg is :shut_in and not whim.searches { return false }

  way = if to == :a { trail.reversed() } else { trail.list() }
  next = @next_leg(survey, way, pins.at(to))
  @journey = Journey { to, leg: next }
  @follow(survey, next, seconds)
}

// Takes a step along a leg, unless it's at the end already or the way is blocked.
fn Mammoth.follow(edit self, survey: Survey, leg: Leg, seconds: F32) -> Bool {
  :toward(waypoint) = leg else return false
  cells = min(walking_speed * @haste * seconds, (waypoint - @at).length())
  cell_of(waypoint) != cell_of(@at) and @walk(survey, waypoint - @at, cells)
}

// It walks beside the trail ahead, closes in on it where there's less room, and otherwise takes its
// own way. Each waypoint is nearer to the pin than the last, so it can't go in circles.
fn Mammoth.next_leg(self, survey: Survey, trail: [Vec2], pin_place: Vec2) -> Leg {
  here = cell_of(@at)
  ways = Ways.between(survey, here, cell_of(pin_place)) else return :shut_in
  k = nearest_on(trail, @at) else return :shut_in
  ahead = trail[min(k + look_ahead, trail.size - 1)]
  beside = ahead + (ahead - trail[k]).normalize_or_zero().perpendicular() * (@berth.y * 0.6)
  own = pulled_taut(ways.first_cells(look_ahead))
  spots = [middle_of(cell_of(beside)), ahead] + own.reversed()
  clear = spots.first_where(
    spot => ways.is_nearer(cell_of(spot)) and is_clear(survey, here, cell_of(spot))
  )
  if (clear else own.get(1)) is some(waypoint) { :toward(waypoint) } else { :shut_in }
}

// It ambles about, and drifts back to its own spot by a pin if that's near.
fn Mammoth.graze(edit self, survey: Survey, pin_place: Vec2, whim: Whim, seconds: F32) {
  to_spot = pin_place + @berth - @at
  var toward = whim.new_heading else @heading
  if 3.5 < to_spot.length() < 30 { toward = toward + to_spot * (seconds * 0.5) }
  is_shore_ahead = not survey.is_dry(cell_of(@at + toward * 2))
  if is_shore_ahead { toward = toward.rotate(direction(seconds * 4)) }
  if not @walk(survey, toward, grazing_speed * seconds) { @heading = -toward }
}

// Takes a step, unless it would be into or over water or ice.
fn Mammoth.walk(edit self, survey: Survey, toward: Vec2, cells: F32) -> Bool {
  next = @at + toward.normalize_or_zero() * cells
  if not survey.can_stride(cell_of(@at), cell_of(next)) { return false }
  (@at, @heading, @stride) = (next, toward.normalize_or_zero(), @stride + cells)
  true
}

// ## Arriving

// Takes the other pin for its own if it has walked up to it, and ends its journey if it's there.
fn Mammoth.arrive(edit self, survey: Survey, pins: Pins<Vec2>) {
  claim identical(self, Mammoth { ..old self, reached: @reached, journey: @journey })
  claim @reached == old @reached or is_by_its_pin(survey, pins, self)
  claim keeps_going(survey, pins, old self, self)

  if @has_come_to(survey, pins, @reached.other()) { @reached = @reached.other() }
  if @journey?.to == @reached and @has_come_to(survey, pins, @reached) { @journey = none }
}

// Being close isn't enough, since the pin may be just across a channel.
fn Mammoth.has_come_to(self, survey: Survey, pins: Pins<Vec2>, pin: Pin) -> Bool {
  @is_in_pasture(pins.at(pin)) and has_short_walk(survey, pins, pin, @at)
}

// Whether it's in the ground where it grazes round a pin, as the crow flies. This goes by its cell,
// so that it changes only as the mammoth steps from one to the next.
fn Mammoth.is_in_pasture(self, pin_place: Vec2) -> Bool {
  (middle_of(cell_of(@at)) - pin_place).length() < @berth.length() + 5
}

// Whether it's a short dry walk from a spot to this pin, and no shorter to the other.
fn has_short_walk(survey: Survey, pins: Pins<Vec2>, pin: Pin, spot: Vec2) -> Bool {
  claim if result { is_a_stroll(survey, spot, pins.at(pin)) }

  here = cell_of(spot)
  way = survey.route(here, cell_of(pins.at(pin))) else return false
  if way.size > longest_stroll { return false }
  other_way = survey.route(here, cell_of(pins.at(pin.other()))) else return true
  way.size <= other_way.size
}

// ## What's promised of each step

// A mammoth has stayed where it was, or has moved to a dry cell.
spec fn keeps_to_land(survey: Survey, before: Vec2, after: Vec2) -> Bool {
  identical(after, before) or survey.is_dry(cell_of(after))
}

// A mammoth has gone only where there's a dry path.
spec fn keeps_to_paths(survey: Survey, before: Vec2, after: Vec2) -> Bool {
  identical(after, before) or are_joined(survey.dry_land(), cell_of(before), cell_of(after))
}

spec fn is_a_stroll(survey: Survey, from: Vec2, to: Vec2) -> Bool {
  any walk: Walk {
    walk.cells.size <= longest_stroll
      and is_path(survey.dry_land(), walk.cells, cell_of(from), cell_of(to))
  }
}

proof fn strolls(survey: Survey, walk: Walk, from: Vec2, to: Vec2) {
  require walk.cells.size <= longest_stroll
    and is_path(survey.dry_land(), walk.cells, cell_of(from), cell_of(to))
  claim is_a_stroll(survey, from, to)
}

// This picks the pin for itself, so that a slip in `Pins.at` can't hide in the claims too.
spec fn is_by_its_pin(survey: Survey, pins: Pins<Vec2>, mammoth: Mammoth) -> Bool {
  is_a_stroll(survey, mammoth.at, if mammoth.reached == :a { pins.a } else { pins.b })
}

// A mammoth that's in sight goes on foot, and takes a new pin only by walking up to it. One that's
// lost keeps its pin, and turns up nowhere else.
spec fn crosses_only_on_foot(
  survey: Survey,
  pins: Pins<Vec2>,
  before: Mammoth,
  after: Mammoth,
) -> Bool {
  if before.presence > 0 {
    keeps_to_paths(survey, before.at, after.at)
      and if after.reached != before.reached {
        not identical(after.at, before.at) and is_by_its_pin(survey, pins, after)
      }
  } else {
    after.reached == before.reached and if after.presence > 0 { is_by_its_pin(survey, pins, after) }
  }
}

// One that's in sight ends its journey only by walking up to the pin that it set out for.
spec fn keeps_going(survey: Survey, pins: Pins<Vec2>, before: Mammoth, after: Mammoth) -> Bool {
  if before.presence > 0 and before.journey is some(journey) {
    after.journey?.to == journey.to
      or (after.reached == journey.to and is_by_its_pin(survey, pins, after))
  }
}
