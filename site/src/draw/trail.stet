// The dotted line of a dry route.
import gpu
import graphics { RenderPass }
import shading { Quad, Vec2, sin, smoothstep, srgb }

const gold = srgb(0xffd25e)
const outline = srgb(0x3a2605)

// `along` is how many cells the dot is from the start.
data Dot { at: Vec2, along: F32 }

pub fn draw(edit pass: RenderPass, trail: [Vec2], time: F32) {
  dots = List.filled_by(trail.size / 2, k => Dot { at: trail[2 * k], along: F32(2 * k) })
  pass.draw_quads(
    gpu.Buffer.of(dots),
    :alpha,
    dot => Quad.square(dot.at, 1),
    (pixel, dot) => {
      // A swelling runs along the line from A to B.
      radius = 0.42 + 0.08 * sin(dot.along * 0.3 - time * 4)
      beyond = (pixel.position_2d() - dot.at).length() - radius
      gold.mix(outline, smoothstep(-0.08, 0.08, beyond)).with_alpha(smoothstep(0.3, 0.1, beyond))
    },
  )
}
