// Old shorelines, each in a color of its own. A line is drawn from the survey of its year just as
// the coast was then, so it lies exactly where the coast did.
import gpu
import graphics { Fragment, RenderPass }
import shading { Quad, Rgb, Rgba, smoothstep, srgb }
import ../rules/geography { middle_of }
import ../rules/grid { Cell, cell_at, cell_count }
import ../rules/history { History }
import ../rules/survey { Survey }
import ./fields { Fields, Spot }
import ./map { outline }
import ./relief { Relief }

const years_apart = 6 * history.years_apart

// The colors go round in order, and a line has faded by the time that its color comes up again.
// There's no green among them, since it would be lost on the land.
const colors: [u32; 11] = [
  0xff4747, 0xff8a3d, 0xffc48f, 0xa8f0dc, 0x55dcf0, 0x3fb0ff,
  0x5878ff, 0x8f6bff, 0xc95cff, 0xff5cd6, 0xff7fa3,
]

const years_shown = years_apart * colors.size

pub fn color_of(year: Int) -> u32 { colors[(year / years_apart).floor_mod(colors.size)] }

// Whether the coast of one year is marked on the map of another.
pub fn is_shown(year: Size, map_year: Size) -> Bool {
  year % years_apart == 0 and map_year - years_shown < year < map_year
}

// `coast` is the cells that the line can pass through.
type Shoreline { year: Size, fields: Fields, coast: gpu.Buffer<u32> }

pub type Shorelines { lines: List<Shoreline> = [] }

pub fn Shorelines.new() -> Shorelines { Shorelines {} }

// Keeps just the lines that belong on the map of this year, oldest first.
pub fn Shorelines.update(edit self, history: History, map_year: Size) {
  @lines.retain(line => is_shown(line.year, map_year))
  for record in history.records {
    year = record.survey.year
    if not is_shown(year, map_year) or @lines.any(line => line.year == year) { continue }
    fields = Fields()
    fields.load(record.survey)
    @lines.push(Shoreline { year, fields, coast: gpu.Buffer.of(coastal_cells(record.survey)) })
  }

  @lines.sort_by(line => line.year)
}

// The cells that have both water and dry land among the nine around them.
fn coastal_cells(survey: Survey) -> List<u32> {
  var cells = List<u32>()
  for y in 1..grid.height - 1 {
    for x in 1..grid.width - 1 {
      var has_water = false, has_land = false
      for k in 0..9 {
        near = cell_at(x + k % 3 - 1, y + k / 3 - 1)
        has_water = has_water or survey.depth[near] > 0
        has_land = has_land or survey.is_dry(near)
      }

      if has_water and has_land { cells.push(u32(cell_at(x, y))) }
    }
  }

  cells
}

pub fn Shorelines.draw(self, edit pass: RenderPass, today: Fields, relief: Relief, map_year: Size) {
  for line in @lines {
    strength = smoothstep(1, 0.7, F32(map_year - line.year) / years_shown)
    color = srgb(color_of(line.year)).with_alpha(strength)
    pass.draw_quads(
      line.coast,
      :alpha,
      cell => Quad.square(middle_of(Int(cell) % cell_count), 0.5),
      (pixel, _) => {
        at = pixel.position_2d() + relief.detail(pixel, pixel.position_2d()).wobble
        line_color(pixel, line.fields.spot(at), today.spot(at), color)
      },
    )
  }
}

fn line_color(pixel: Fragment, then: Spot, today: Spot, color: Rgba) -> Rgba {
  // A line is dim under water, is hidden by ice, and gives way where the coast is still on it.
  clearness = smoothstep(0.01, 0.06, today.land) + smoothstep(-0.01, -0.06, today.land) * 0.4
  bareness = smoothstep(0, -0.1, max(today.ice_edge, then.ice_edge))
  color.rgb().with_alpha(color.a * outline(pixel, then.land) * clearness * bareness)
}
