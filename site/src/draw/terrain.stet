// The colors of land, water and ice.
import shading {
  Rgb, Vec2, exp, floor, gray, mix, noise, random, rgb, saturate, sin, smoothstep, srgb, tanh, vec2,
}
import ./fields { Spot }
import ./relief { Detail }

pub const sand = srgb(0xdcc99b)
const salt = srgb(0xe9d6c0)
const marsh = srgb(0x6f9e68)
pub const meadow = srgb(0x92ab64)
const forest = srgb(0x3f7549)
const steppe = srgb(0xb0a57c)
const taiga = srgb(0x55705c)
const moor = srgb(0x96865f)
const crag = srgb(0x9b9490)

pub const shallows = srgb(0x5fb4bd)
const shelf = srgb(0x26799f)
pub const open_sea = srgb(0x0f2f52)
const lake_water = srgb(0x58c7a6)
pub const foam = srgb(0xe4f6f5)

pub const snow = srgb(0xf7fafd)
pub const snow_shadow = srgb(0x8fb0d8)
const glacier = srgb(0xa9d8ea)

// One pixel of the map. `at` is in cells, `chill` is the climate's, and `time` is in seconds.
pub data Patch { at: Vec2, spot: Spot, detail: Detail, chill: F32, time: F32 }

pub fn Patch.land_color(self) -> Rgb {
  (height, grain) = (@spot.height, @detail.grain)

  // Ground that's newly out of the sea or the ice is bare, and so is ground below the sea's level.
  bare = sand.mix(crag, smoothstep(60, 400, height))
  lowland = bare
    .mix(@plant_color(), smoothstep(0, 0.9, @spot.greenery) * smoothstep(-4, 9, height))
    .mix(salt, smoothstep(-8, -55, height + grain * 30))
  upland = moor.mix(crag, smoothstep(800, 1300, height + grain * 300))
  lit(lowland.mix(upland, smoothstep(450, 950, height + grain * 160)), @detail.light)
}

// In an ice age the woods shrink to the south, and leave steppe behind.
fn Patch.plant_color(self) -> Rgb {
  (height, grain) = (@spot.height, @detail.grain)
  cold = saturate(@chill * (1.15 - @at.y / 110) + (grain - 0.5) * 0.4)
  grass =
    marsh.mix(meadow, smoothstep(0, 130, height)).mix(steppe, cold * smoothstep(-90, 260, height))
  woods =
    noise(@at.rotate(vec2(0.1, 0.06))) * 0.4 + grain * 0.42 + smoothstep(10, 330, height) * 0.27
  trees = smoothstep(0.44, 0.66, woods - cold * 0.17 - (1 - @spot.greenery) * 0.6)
  grass.mix(forest.mix(taiga, cold) * (0.7 + grain * 0.6), trees)
}

// Sunlight is warm and shadows are blue.
fn lit(color: Rgb, light: F32) -> Rgb { color * (gray(1) + rgb(0.72, 0.64, 0.48) * light) }

pub fn Patch.water_color(self) -> Rgb {
  depth = max(@spot.waterline - @spot.height, 0)
  clear =
    shallows.mix(shelf, 1 - exp(-depth / 55)).mix(open_sea, smoothstep(0, 1, 1 - exp(-depth / 330)))
  water = clear.mix(lake_water * (0.55 + 0.45 * exp(-depth / 60)), smoothstep(0.1, 0.7, @spot.lake))
  seabed = 1 + @detail.light * 0.3 * exp(-depth / 700)

  drift = vec2(0.22, 0.1) * @time
  swell = noise(@at * vec2(0.5, 1.3) + drift) * noise(@at * vec2(0.9, 1.9) - drift)

  // Bands of surf roll in toward the shore.
  offshore = -@spot.land
  breakers = smoothstep(0.4, 1, sin(offshore * 22 + @time * 1.5 + @detail.grain * 5))
  surf = smoothstep(0.4, 0, offshore) * breakers * 0.14 + smoothstep(0.09, 0, offshore) * 0.25
  (water * seabed * (0.97 + swell * 0.13)).mix(foam, surf).mix(snow, @floes())
}

// Ice that floats breaks into floes, which shrink as it melts.
fn Patch.floes(self) -> F32 {
  if @spot.ice < 0.5 or @spot.lakebed_ice > 0 { return 0 }
  crack = mix(0.6, 0.07, smoothstep(0, 130, @spot.ice))
  smoothstep(crack, crack + 0.09, from_crack((@at + @detail.wobble) * 0.55 + vec2(@time * 0.05, 0)))
      * 0.7
    + smoothstep(0, 130, @spot.ice) * 0.2
}

// Scatters one point to each square, and says how far this place is from being midway between the
// nearest two.
fn from_crack(at: Vec2) -> F32 {
  var nearest: F32 = 9, second: F32 = 9
  for k in 0..9 {
    square = at.map(floor) + vec2(F32(k % 3 - 1), F32(k / 3 - 1))
    seed = (square.x * 2 + square.y * 4099).to_int_clamped(-999_999, 999_999)
    distance = (square + vec2(random(seed), random(seed + 1)) - at).length()
    (nearest, second) = (min(nearest, distance), min(second, max(nearest, distance)))
  }

  second - nearest
}

pub fn Patch.ice_color(self) -> Rgb {
  // Mountains show through thin ice, and thick ice has a smooth shape of its own.
  thinness = exp(-@spot.ice / 600)
  dome_light = tanh(@spot.ice_slope.dot(vec2(0.8, 0.6)) / 190)
  light = dome_light * (1 - thinness * 0.6) + @detail.light * (0.05 + thinness * 0.75)
  lit_snow = snow_shadow.mix(snow, saturate(0.7 + light * 0.62))

  // The rim is bare blue ice, and a faint contour marks each 250 m of the dome.
  rim = smoothstep(0.75, 0, @spot.ice_edge) * (0.3 + @detail.grain * 0.5)
  top = (@spot.height + @spot.ice) / 250
  from_contour = (top - top.round()).abs() * 250 / max(@spot.ice_slope.length(), 4)
  contour = smoothstep(0.2, 0.03, from_contour) * smoothstep(300, 900, @spot.ice)
  lit_snow.mix(glacier * (0.9 + light * 0.25), rim).mix(snow_shadow, contour * 0.3)
}
