// Draws the map from above.
import graphics { Fragment, RenderPass }
import shading { Camera2d, Rgb, Vec2, saturate, smoothstep }
import ./fields { Fields, map_size }
import ./relief { Relief }
import ./terrain { Patch, open_sea }

// The whole map is in the middle of the picture, and the ocean runs on to the picture's edges.
pub fn camera_for(picture: Vec2) -> Camera2d {
  size = picture * max(map_size.x / picture.x, map_size.y / picture.y)
  Camera2d { top_left: (map_size - size) / 2, size }
}

pub fn draw_ground(edit pass: RenderPass, fields: Fields, relief: Relief, chill: F32, time: F32) {
  pass.fill(pixel => {
    at = pixel.position_2d()
    detail = relief.detail(pixel, at)
    patch = Patch { at, spot: fields.spot(at + detail.wobble), detail, chill, time }
    ground_color(pixel, patch)
  })
}

fn ground_color(pixel: Fragment, patch: Patch) -> Rgb {
  land = inside(pixel, patch.spot.land)
  ice = inside(pixel, patch.spot.ice_edge)
  ice_shadow = 1 - 0.3 * smoothstep(-0.28, 0.05, patch.spot.ice_edge)
  (patch.water_color().mix(patch.land_color(), land) * ice_shadow).mix(patch.ice_color(), ice)
}

// How much of the pixel is where a field is above 0.
pub fn inside(pixel: Fragment, field: F32) -> F32 {
  saturate(0.5 + field / max(pixel.width_of(_ => field), 0.0001))
}

// How much of the pixel is on a thin line where a field is 0. The line widens with the map.
pub fn outline(pixel: Fragment, field: F32) -> F32 {
  pixels_away = field.abs() / max(pixel.derivative(_ => field).length(), 0.00001)
  half_width = max(0.13 / pixel.width_of(here => here.position_2d().x), 0.55)
  saturate(half_width + 0.5 - pixels_away)
}
