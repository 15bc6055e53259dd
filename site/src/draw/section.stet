// A slice through the world along the line of the two pins, seen from the side.
import graphics { RenderPass }
import shading {
  Camera2d, Quad, Rgb, Vec2, exp, fract, mix, noise, saturate, smoothstep, srgb, step, vec2,
}
import ../rules/grid { meter }
import ../rules/survey { Survey }
import ./deep_rock { DeepRock, Mote, spark }
import ./fields { Fields, Spot, map_size }
import ./terrain

pub const sky = srgb(0x0b1a2b)
const horizon = srgb(0x24456b)
const soil = srgb(0x7a6a58)
const bedrock = srgb(0x37323a)
const soft_rock = srgb(0xe8702a)
const deepest_rock = srgb(0x8a2418)

// The line of the slice. It runs right across the map, and from west to east.
pub data Cut { start: Vec2, end: Vec2 }

pub fn Cut.through(a: Vec2, b: Vec2) -> Cut {
  toward = (if a.x <= b.x { b - a } else { a - b }).normalize() else vec2(1, 0)
  Cut { start: a - toward * room_ahead(a, -toward), end: a + toward * room_ahead(a, toward) }
}

// How far it is from here to the edge of the map, in this direction.
fn room_ahead(at: Vec2, toward: Vec2) -> F32 {
  across = if toward.x > 0 { map_size.x - at.x } else { at.x }
  down = if toward.y > 0 { map_size.y - at.y } else { at.y }
  min(across / max(toward.x.abs(), 0.0001), down / max(toward.y.abs(), 0.0001))
}

// How far along the cut a place is, from 0.0 to 1.0.
pub fn Cut.share_at(self, at: Vec2) -> F32 { (at - @start).length() / (@end - @start).length() }

fn Cut.place(self, share: F32) -> Vec2 { @start.mix(@end, share) }

// How far down the picture a height is, from 0.0 to 1.0. Heights near the sea get the most room.
fn row_of(meters: F32) -> F32 { 0.37 - 0.44 * meters / (meters.abs() + 1000) }

fn underside_of_crust(lift: F32) -> F32 { 0.74 - 0.21 * lift / (lift.abs() + 230) }

// A pond high on the ice would be thinner than a pixel, so it gets this share of the picture, as
// long as that leaves half of the room for the ice.
const thinnest_pond: F32 = 0.025

// The tops of the layers in one column of the picture, as rows. `resting` is where the ground would
// be with no load.
data Layers { water: F32, ice: F32, ground: F32, resting: F32, soft_rock: F32 }

fn Layers.of(spot: Spot, lift: F32, sea_level: F32) -> Layers {
  ground = sea_level + spot.height
  water = row_of(if spot.land < 0 { sea_level + spot.waterline } else { ground })
  ice = if spot.ice_edge > 0 {
    row_of(ground + spot.ice)
  } else if spot.lakebed_ice > 0 {
    max(row_of(ground + spot.ice), min(water + thinnest_pond, (water + row_of(ground)) / 2))
  } else {
    row_of(ground)
  }

  Layers {
    water,
    ice,
    ground: row_of(ground),
    resting: row_of(ground - lift),
    soft_rock: underside_of_crust(lift),
  }
}

// `size` is the picture's, in pixels.
pub data Section { cut: Cut, size: Vec2, time: F32 }

pub fn Section.draw(self, edit pass: RenderPass, fields: Fields, rock: DeepRock, survey: Survey) {
  sea_level = F32(survey.level) / meter
  pass.camera = Camera2d { top_left: Vec2.zero(), size: @size }
  pass.fill(pixel => {
    at = @cut.place(pixel.uv.x)
    spot = fields.spot(at)
    @color_at(pixel.uv, Layers.of(spot, rock.lift_at(at), sea_level), spot)
  })

  pass.draw_quads(
    rock.motes,
    :add,
    seed => @streak(Mote.of(seed, @time), rock, seed % 14 == 0),
    (pixel, seed) => spark.with_alpha(Mote.of(seed, @time).glow(pixel.uv) * 0.55),
  )
}

// Each layer is painted over those above it.
fn Section.color_at(self, uv: Vec2, layers: Layers, spot: Spot) -> Rgb {
  grain = noise(vec2(uv.x * 70, (uv.y - layers.soft_rock) * 42))
  water = terrain.shallows.mix(terrain.open_sea, smoothstep(-0.08, 0.3, uv.y - layers.water))
  ice = terrain.snow.mix(terrain.snow_shadow, smoothstep(0, 0.5, uv.y - layers.ice))
  turf = terrain.sand.mix(terrain.meadow, spot.greenery)
  crust = soil.mix(bedrock, smoothstep(-0.1, 0.25, uv.y - layers.ground)) * (0.85 + grain * 0.3)
  rock =
    soft_rock.mix(deepest_rock, 1 - exp(-max(uv.y - layers.soft_rock, 0) * 9)) * (0.9 + grain * 0.2)

  is_dash = step(0.45, fract(uv.x * @size.x / @size.y * 16))
  is_moved = smoothstep(0.004, 0.012, (layers.resting - layers.ground).abs())
  dash = smoothstep(0.009, 0.003, (uv.y - layers.resting).abs()) * is_dash * is_moved
  sky
    .mix(horizon, smoothstep(0, 0.5, uv.y))
    .mix(water, @below(uv, layers.water))
    .mix(ice, min(@below(uv, layers.ice), saturate((layers.ground - layers.ice) * @size.y)))
    .mix(turf, @below(uv, layers.ground))
    .mix(crust, @below(uv, layers.ground + 0.016))
    .mix(rock, @below(uv, layers.soft_rock))
    .mix(soft_rock, dash)
}

// How much of a pixel is below this row.
fn Section.below(self, uv: Vec2, row: F32) -> F32 { saturate((uv.y - row) * @size.y * 0.7 + 0.5) }

// A mote in the soft rock, which is drawn out by the flow along the cut.
fn Section.streak(self, mote: Mote, rock: DeepRock, is_shown: Bool) -> Quad {
  if not is_shown { return Quad.square(Vec2.zero(), 0) }
  flow = rock.flow_at(@cut.place(mote.start.x)).dot((@cut.end - @cut.start).normalize_or_zero())
  x = mote.start.x + flow * mote.age * 0.06
  top = underside_of_crust(rock.lift_at(@cut.place(x))) + 0.03
  head = vec2(x, mix(top, 1, mote.start.y)) * @size
  Quad.stroke(head - vec2(flow * 0.14 * @size.y + 0.01, 0), head, 0.01 * @size.y)
}
