// The fine detail of the land, which is smaller than a cell and never changes. It's drawn once.
import gpu
import graphics { Texture }
import shading { Vec2, noise, rgba, smoothstep, tanh, transparent, vec2 }
import ../rules/geography
import ../rules/grid { meter }
import ./fields { map_size, smooth_sample }
import ./lookup { cell_of_pixel, item }

const pixels_per_cell = 8

// `wobble` moves a place by less than half a cell, which hides the grid along a shore. `light` is
// from -1.0 in shadow to 1.0 in the sun, and `grain` is noise from 0.0 to 1.0.
pub data Detail { wobble: Vec2, light: F32, grain: F32 }

pub type Relief { picture: Texture }

pub fn Relief.new() -> Relief {
  bedrock = gpu.Buffer.of(geography.bedrock())
  heights = graphics.create_writable_texture(grid.width, grid.height, format: :r32_float)
  heights.fill((x, y) => rgba(F32(item(bedrock, cell_of_pixel(x, y))) / meter, 0, 0, 0))

  (width, height) = (grid.width * pixels_per_cell, grid.height * pixels_per_cell)
  picture = graphics.create_texture_by_drawing(width, height, transparent, (edit pass) => {
    pass.fill_with_alpha(:replace, pixel => {
      at = pixel.uv * map_size
      wobble = vec2(grain_at(at * 0.8), grain_at(at * 0.8 + 40)) - 0.5
      rgba(wobble.x, wobble.y, sunlight(heights, at + wobble), grain_at(at * 1.3 + 90))
    })
  })

  Relief { picture }
}

pub fn Relief.detail(self, pixel: graphics.Fragment, at: Vec2) -> Detail {
  texel = pixel.sample(@picture, at / map_size)
  Detail { wobble: texel.rg(), light: texel.b, grain: texel.a }
}

fn grain_at(at: Vec2) -> F32 {
  noise(at) * 0.55
    + noise(at.rotate(vec2(1.8, 1.1))) * 0.3
    + noise(at.rotate(vec2(2.1, 3.9))) * 0.15
}

// The sun is in the northwest.
fn sunlight(heights: Texture, at: Vec2) -> F32 {
  step = vec2(0.09, 0.07)
  tanh((rough_height(heights, at + step) - rough_height(heights, at - step)) / 70)
}

// High ground has sharp ridges, and low ground only gentle swells.
fn rough_height(heights: Texture, at: Vec2) -> F32 {
  meters = smooth_sample(heights, at).r
  var ridges: F32 = 0, weight: F32 = 1, place = at.rotate(vec2(0.26, 0.17))
  for _ in 0..4 {
    ridges += (0.25 - (noise(place) - 0.5).abs()) * weight
    (weight, place) = (weight * 0.45, place.rotate(vec2(1.7, 1.2)))
  }

  meters * 0.55 + ridges * (150 + 900 * smoothstep(120, 1100, meters))
}
