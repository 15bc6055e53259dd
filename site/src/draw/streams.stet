// Draws a survey's rivers. A shoreline is bright and even, so a river is dark, widens as it goes,
// and has ripples that run downstream. A wide one is pale with the sky, and streaked with foam.
import gpu
import graphics { Fragment, RenderPass }
import shading { Quad, Rgb, Vec2, mix, noise, saturate, sin, smoothstep, sqrt, srgb, vec2 }
import ../rules/geography { middle_of }
import ../rules/grid { cell_count, neighbor }
import ../rules/rivers { Reach }
import ../rules/survey { QuartersDeep, Survey }
import ./fields { Fields }
import ./relief { Relief }
import ./terrain { foam }

const current = srgb(0x0a3f78)
const ripple = srgb(0x3f93c9)
const torrent = srgb(0x2489cf)

// Water runs off every cell of a thawing sheet, which would hide the ice if it were all drawn.
const most_on_ice = 6

// A straight piece of a river. Half its width, in cells, goes from `first_radius` to `radius`.
data Stretch { start: Vec2, end: Vec2, first_radius: F32, radius: F32 }

// The reaches to draw, which on ice are only the main streams of the few largest rivers. Those lose
// as much water as the largest that's left out has, so that each thins away before it's dropped.
fn shown(rivers: [Reach], ice: QuartersDeep) -> List<Reach> {
  var reaches = rivers.filter(reach => ice[reach.from] == 0)
  on_ice = rivers.filter(reach => ice[reach.from] > 0)
  var runs_on = List.filled(cell_count, false)
  var feeders: List<Reach?> = List.filled(cell_count, none)
  for reach in on_ice {
    runs_on[reach.from] = true
    if reach.meters > (feeders[reach.to]?.meters else 0) { feeders[reach.to] = reach }
  }

  mouths = on_ice.filter(reach => not runs_on[reach.to]).sorted_by(reach => -reach.meters)
  left_out = mouths.get(most_on_ice)?.meters else 0
  for mouth in mouths[..min(most_on_ice, mouths.size)] {
    var next = some(mouth)
    while next is some(reach) and reach.meters > left_out {
      reaches.push(Reach { ..reach, meters: reach.meters - left_out })
      next = feeders[reach.from]
    }
  }

  reaches
}

// A river cuts its corners, by going from the middle of one side of a cell to that of another. It
// starts and ends in the middle of a cell, where it meets the water that's drawn there.
fn stretches_of(survey: Survey) -> List<Stretch> {
  reaches = shown(survey.rivers, survey.ice)
  var onward: List<grid.Cell?> = List.filled(cell_count, none)
  var is_fed = List.filled(cell_count, false)
  for reach in reaches { (onward[reach.from], is_fed[reach.to]) = (reach.to, true) }

  reaches.map(reach => {
    (from, to) = (middle_of(reach.from), middle_of(reach.to))
    radius = 0.05 + 0.055 * sqrt(sqrt(reach.meters))

    // A river springs from a point, unless it comes out of a lake.
    is_outlet = any side in 0..4 {
      beside = neighbor(reach.from, side)
      beside != reach.to and survey.depth[beside] > 0
    }

    Stretch {
      start: if is_fed[reach.from] { from.mix(to, 0.5) } else { from },
      end: if onward[reach.to] is some(next) { to.mix(middle_of(next), 0.5) } else { to },
      first_radius: if is_fed[reach.from] or is_outlet { radius } else { 0.05 },
      radius,
    }
  })
}

pub fn draw(edit pass: RenderPass, survey: Survey, fields: Fields, relief: Relief, time: F32) {
  pass.draw_quads(
    gpu.Buffer.of(stretches_of(survey)),
    :alpha,
    stretch => stretch.bounds(),
    (pixel, stretch) => {
      at = pixel.position_2d() + relief.detail(pixel, pixel.position_2d()).wobble

      // It melts into the water at a shore, and a trickle of a few centimeters is barely there.
      spot = fields.spot(at)
      ashore = smoothstep(-0.25, 0.05, max(spot.land, spot.ice_edge * 3))
      strength = ashore * smoothstep(0.06, 0.12, stretch.radius)
      stretch.color_at(at, time).with_alpha(stretch.cover(pixel, at) * strength)
    },
  )
}

// This leaves room for the round ends, and for the wobble.
fn Stretch.bounds(self) -> Quad {
  margin = @radius + 0.55
  ahead = (@end - @start).normalize_or_zero() * margin
  Quad {
    center: @start.mix(@end, 0.5),
    across: (@end - @start) / 2 + ahead,
    down: ahead.perpendicular(),
  }
}

// How much of a pixel the river covers.
fn Stretch.cover(self, pixel: Fragment, at: Vec2) -> F32 {
  line = @end - @start
  share = saturate((at - @start).dot(line) / max(line.dot(line), 0.0001))
  inside = mix(@first_radius, @radius, share) - (at - @start - line * share).length()
  pixel_size = max(pixel.width_of(here => here.position_2d().x), 0.0001)
  saturate(0.5 + inside / pixel_size)
}

fn Stretch.color_at(self, at: Vec2, time: F32) -> Rgb {
  ahead = (@end - @start).normalize_or_zero()
  (along, across) = (at.dot(ahead), at.dot(ahead.perpendicular()))
  narrow = current.mix(ripple, smoothstep(0.4, 1, sin(along * 2.5 - time * 6)) * 0.5)
  streaks = smoothstep(0.5, 0.85, noise(vec2((along - time * 2.4) * 0.9, across * 5)))
  wide = torrent.mix(foam, streaks * smoothstep(0.2, 0.7, @radius) * 0.7)
  narrow.mix(wide, smoothstep(0.2, 0.5, @radius))
}
