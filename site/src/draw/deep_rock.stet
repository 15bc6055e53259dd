// The soft rock as a texture, and the view of it through the map.
import gpu
import graphics { Fragment, RenderPass, Texture }
import math { pi }
import shading { Quad, Rgb, Vec2, fract, random, rgba, saturate, sin, smoothstep, srgb, tanh, vec2 }
import ../rules/grid { meter }
import ../rules/mantle { Block, Mantle, block_at }
import ./fields { Fields, map_size, smooth_sample }
import ./lookup { item }
import ./map { inside, outline }
import ./relief { Relief }
import ./terrain

const level_rock = srgb(0x2a1b33)
const sunken = srgb(0x2f6fe0)
const raised = srgb(0xe8632a)
const coast = srgb(0xe8d8f0)
pub const spark = srgb(0xffe3a8)

const meters_between_contours = 40
const mote_count = 5000

// The texture has a pixel for each block, with its lift in meters and then its flow. `motes` is a
// seed for each speck that shows the flow.
pub type DeepRock { blocks: Texture, pub readonly motes: gpu.Buffer<u32> }

pub fn DeepRock.new() -> DeepRock {
  DeepRock {
    blocks: graphics.create_writable_texture(mantle.columns, mantle.rows),
    motes: gpu.Buffer.filled_by(mote_count, k => u32(k)),
  }
}

// Which way the rock is creeping through a block. Its length is from 0.0 to 1.0, and makes the most
// of a slow flow.
fn flow_through(rock: Mantle, block: Block) -> Vec2 {
  (x, y) = (block % mantle.columns, block / mantle.columns)
  east = rock.pressure[block_at(x - 1, y)] - rock.pressure[block_at(x + 1, y)]
  south = rock.pressure[block_at(x, y - 1)] - rock.pressure[block_at(x, y + 1)]
  push = vec2(F32(east), F32(south)) / meter
  push / (push.length() + 5)
}

pub fn DeepRock.load(self, rock: Mantle) {
  texels = gpu.Buffer.of(List.filled_by(mantle.block_count, block => {
    flow = flow_through(rock, block)
    rgba(F32(rock.lift(block)) / meter, flow.x, flow.y, 0)
  }))

  @blocks.fill((x, y) => item(texels, block_at(x, y)))
}

pub fn DeepRock.lift_at(self, at: Vec2) -> F32 { smooth_sample(@blocks, at / mantle.block_cells).r }

pub fn DeepRock.flow_at(self, at: Vec2) -> Vec2 { @blocks.sample(at / map_size).gb() }

// A speck that's carried along for a few seconds, and then starts again somewhere else. `start` is
// from (0, 0) to (1, 1), and `age` from 0.0 to 1.0.
pub data Mote { start: Vec2, age: F32 }

pub fn Mote.of(seed: u32, time: F32) -> Mote {
  lives = time * 0.3 + random(seed)
  life = Int(seed) *% 2 +% lives.to_int_clamped(0, 100_000) *% 20_011
  Mote { start: vec2(random(life), random(life +% 1)), age: fract(lives) }
}

// How brightly a pixel of the mote's quad shines. It's brightest toward its head.
pub fn Mote.glow(self, uv: Vec2) -> F32 {
  sin(@age * F32(pi)) * uv.x * smoothstep(1, 0.85, uv.x) * smoothstep(0.5, 0.1, (uv.y - 0.5).abs())
}

// The map with its surface peeled away. Hollows are blue and bulges orange, with the coast and the
// edge of the ice traced over them, and motes show the rock on its way.
pub fn DeepRock.draw(self, edit pass: RenderPass, fields: Fields, relief: Relief, time: F32) {
  pass.fill(pixel => {
    at = pixel.position_2d()
    spot = fields.spot(at + relief.detail(pixel, at).wobble)
    (tint(pixel, @lift_at(at)) * (0.72 + 0.4 * inside(pixel, max(spot.land, spot.ice_edge))))
      .mix(coast, outline(pixel, spot.land) * (1 - inside(pixel, spot.ice_edge)) * 0.5)
      .mix(terrain.snow, outline(pixel, spot.ice_edge))
  })

  pass.draw_quads(
    @motes,
    :add,
    seed => {
      mote = Mote.of(seed, time)
      flow = @flow_at(mote.start * map_size)
      head = mote.start * map_size + flow * (mote.age * 9)
      Quad.stroke(head - flow * 2.6 - 0.01, head, 0.22)
    },
    (pixel, seed) => {
      mote = Mote.of(seed, time)
      speed = @flow_at(mote.start * map_size).length()
      spark.with_alpha(mote.glow(pixel.uv) * smoothstep(0.03, 0.6, speed) * 0.6)
    },
  )
}

fn tint(pixel: Fragment, lift: F32) -> Rgb {
  (depth, height) = (tanh(max(-lift, 0) / 330), tanh(max(lift, 0) / 90))
  color = level_rock.mix(sunken, depth).mix(raised, height * height)

  // The contours are half a step from 0, so that level rock has none.
  steps = lift / meters_between_contours
  contour = saturate(1 - (fract(steps) - 0.5).abs() / max(pixel.width_of(_ => steps), 0.00001))
  color * (1 + contour * 0.7)
}
