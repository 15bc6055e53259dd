// Mammoths, seen from the side as on an old map. Each is cut out of a quad.
import gpu
import graphics { Fragment, RenderPass }
import shading { Quad, Rgba, Vec2, mix, noise, saturate, sin, smoothstep, srgb, vec2 }
import ../rules/herd { Mammoth }

const fur = srgb(0x93552a)
const dark_fur = srgb(0x3d1f10)
const ivory = srgb(0xfff6dd)

// Half of a grown mammoth's quad, in cells.
const half_size: F32 = 3

pub fn draw(edit pass: RenderPass, herd: [Mammoth]) {
  if herd.is_empty() { return }
  pass.draw_quads(
    gpu.Buffer.of(herd.sorted_by(mammoth => mammoth.at.y)),
    :alpha,
    mammoth => Quad.square(
      mammoth.at - vec2(0, 0.6 * half_size * mammoth.size),
      half_size * mammoth.size,
    ),
    (pixel, mammoth) => color_at(pixel, mammoth),
  )
}

// The mammoth is drawn facing right, from (-1, -1) to (1, 1), with its feet at a y of 0.6.
fn color_at(pixel: Fragment, mammoth: Mammoth) -> Rgba {
  at = (pixel.uv * 2 - 1) * vec2(if mammoth.heading.x < 0 { -1 } else { 1 }, 1)
  blur = pixel.width_of(here => here.uv.x) * 1.2
  outside = distance_to_body(at, sin(mammoth.stride * 2.2 / mammoth.size))
  body = smoothstep(blur, -blur, outside)
  tusk = smoothstep(blur, -blur, distance_to_tusk(at))
  shadow = smoothstep(0.8, 0.4, ((at - vec2(0, 0.6)) * vec2(1, 5)).length()) * 0.4

  shagginess = noise(at * vec2(14, 4)) * 0.3
  coat =
    fur.mix(dark_fur, saturate(at.y * 0.9 + 0.3 + shagginess + smoothstep(-0.12, 0, outside) * 0.4))
  color = dark_fur.mix(coat, body).mix(ivory, tusk)
  color.with_alpha(max(max(body, tusk), shadow) * mammoth.presence)
}

fn distance_to_body(at: Vec2, swing: F32) -> F32 {
  back = distance_to_limb(at, vec2(-0.42, 0), vec2(0.05, -0.13), 0.3, 0.42)
  head = distance_to_limb(at, vec2(0.42, -0.42), vec2(0.5, -0.2), 0.19, 0.2)
  trunk = distance_to_limb(at, vec2(0.62, -0.15), vec2(0.64 + swing * 0.05, 0.44), 0.1, 0.05)
  var nearest = min(back, min(head, trunk))
  for k in 0..4 {
    hip = vec2(if k < 2 { -0.45 } else { 0.14 }, 0.1)
    foot = vec2(hip.x + swing * (if k % 2 == 0 { 0.15 } else { -0.15 }), 0.52)
    nearest = min(nearest, distance_to_limb(at, hip, foot, 0.16, 0.1))
  }

  nearest
}

fn distance_to_tusk(at: Vec2) -> F32 {
  root = distance_to_limb(at, vec2(0.54, -0.02), vec2(0.76, 0.13), 0.05, 0.05)
  min(root, distance_to_limb(at, vec2(0.76, 0.13), vec2(0.93, -0.1), 0.05, 0.025))
}

// A limb is a line with round ends, which tapers from one radius to the other.
fn distance_to_limb(at: Vec2, from: Vec2, to: Vec2, from_radius: F32, to_radius: F32) -> F32 {
  share = saturate((at - from).dot(to - from) / (to - from).length_squared())
  (at - from.mix(to, share)).length() - mix(from_radius, to_radius, share)
}
