// Shows where the brush's water comes from. Wisps rise from the sea and settle as snow, or run back
// to it when meltwater gets that far.
import gpu
import graphics { RenderPass }
import math { tau }
import shading { Quad, Vec2, direction, mix, random, sqrt, srgb }
import ./deep_rock { Mote }
import ./fields { Fields }

const snow = srgb(0xffffff)
const meltwater = srgb(0x58e0ff)

// `strength` runs from -1.0 while the brush is melting ice to 1.0 while it's making some.
pub data Vapor { at: Vec2 = Vec2.zero(), radius: F32 = 1, strength: F32 = 0 }

// Eases toward what the brush is doing, which is 1.0, 0.0 or -1.0.
pub fn Vapor.follow(edit self, doing: F32, seconds: F32) {
  @strength = mix(@strength, doing, min(seconds * 6, 1))
}

pub fn Vapor.draw(self, edit pass: RenderPass, fields: Fields, seeds: gpu.Buffer<u32>, time: F32) {
  if @strength.abs() < 0.02 { return }
  color = if @strength > 0 { snow } else { meltwater }
  pass.draw_quads(
    seeds,
    :alpha,
    seed => @wisp(Mote.of(seed, time * 2.2), seed, fields),
    (pixel, seed) => color.with_alpha(
      Mote.of(seed, time * 2.2).glow(pixel.uv) * @strength.abs() * 0.6
    ),
  )
}

// Each wisp has a spot in the sea and one under the brush. Those whose spot isn't sea are left out.
fn Vapor.wisp(self, mote: Mote, seed: u32, fields: Fields) -> Quad {
  outward = direction(mote.start.x * F32(tau))
  sea = @at + outward * (@radius + 6 + mote.start.y * 60)
  spot = fields.spot(sea)
  if seed % 4 != 0 or spot.land > 0 or spot.lake > 0 { return Quad.square(Vec2.zero(), 0) }

  under_brush = @at + outward * (@radius * sqrt(random(Int(seed) +% 77)))
  (head, tail) = if @strength > 0 {
    (mote.age, mote.age - 0.07)
  } else {
    (1 - mote.age, 1.07 - mote.age)
  }

  Quad.stroke(swirl(sea, under_brush, tail), swirl(sea, under_brush, head), 0.3)
}

// A point on a curved way between two places.
fn swirl(from: Vec2, to: Vec2, share: F32) -> Vec2 {
  from.mix(to, share) + (to - from).perpendicular() * (share * (1 - share) * 0.7)
}
