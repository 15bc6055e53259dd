// A survey as textures, with a pixel for each cell, and the means to read them between the cells.
import gpu
import graphics { Texture }
import shading { Rgba, Vec2, clamp, floor, ln, rgba, sqrt, vec2 }
import ../rules/grid { Cell, neighbor }
import ../rules/survey { Survey }
import ./lookup { cell_of_pixel, item }

pub const map_size = vec2(grid.width, grid.height)

// What's at one place on the map. Heights are in meters above the sea, and slopes in meters a cell.
pub data Spot {
  // This is above 0 out of the water, and below 0 in it.
  land: F32,
  // This is above 0 on ice that has no water on it.
  ice_edge: F32,
  // This is above 0 where ice rests on the ground under a lake, and below 0 in any other water.
  lakebed_ice: F32,
  // How high the ground is, and the water here.
  height: F32,
  waterline: F32,
  // How thick the ice is, wherever it lies.
  ice: F32,
  ice_slope: Vec2,
  // These run from 0.0 to 1.0, and no place has both.
  greenery: F32,
  lake: F32,
}

// The channels of `edges` are land, ice_edge, height and ice. Those of `surface` are ice_slope,
// waterline and greenery, and those of `lakes` are lake and lakebed_ice.
pub type Fields { edges: Texture, surface: Texture, lakes: Texture }

pub fn Fields.new() -> Fields {
  Fields {
    edges: graphics.create_writable_texture(grid.width, grid.height),
    surface: graphics.create_writable_texture(grid.width, grid.height),
    lakes: graphics.create_writable_texture(grid.width, grid.height),
  }
}

// A survey's cells on the GPU.
type Cells {
  heights: gpu.Buffer<i16>,
  ices: gpu.Buffer<u16>,
  depths: gpu.Buffer<u16>,
  is_ocean: gpu.Buffer<Bool>,
}

fn Cells.height(self, cell: Cell) -> F32 { F32(item(@heights, cell)) / 4 }
fn Cells.ice(self, cell: Cell) -> F32 { F32(item(@ices, cell)) / 4 }
fn Cells.depth(self, cell: Cell) -> F32 { F32(item(@depths, cell)) / 4 }
fn Cells.is_lake(self, cell: Cell) -> Bool { @depth(cell) > 0 and not item(@is_ocean, cell) }

pub fn Fields.load(self, survey: Survey) {
  cells = Cells {
    heights: gpu.Buffer.of(survey.height),
    ices: gpu.Buffer.of(survey.ice),
    depths: gpu.Buffer.of(survey.depth),
    is_ocean: gpu.Buffer.of(survey.is_ocean),
  }

  greenery = gpu.Buffer.of(survey.greenery)
  @edges.fill((x, y) => {
    cell = cell_of_pixel(x, y)
    rgba(cells.land(cell), cells.ice_edge(cell), cells.height(cell), cells.ice(cell))
  })

  @surface.fill((x, y) => {
    cell = cell_of_pixel(x, y)
    slope = cells.ice_slope(cell)
    green = if cells.is_lake(cell) { 0 } else { F32(item(greenery, cell)) / 255 }
    rgba(slope.x, slope.y, cells.waterline(cell), green)
  })

  @lakes.fill((x, y) => {
    cell = cell_of_pixel(x, y)
    rgba(if cells.is_lake(cell) { 1 } else { 0 }, cells.lakebed_ice(cell), 0, 0)
  })
}

// The sign comes from the rules, and the size only says where between two cells the shore lies.
fn Cells.land(self, cell: Cell) -> F32 {
  if @depth(cell) > 0 { return -softened(@depth(cell) + @ice(cell)) }
  above_water = @height(cell) - @waterline(cell)
  if above_water >= 0 { return softened(above_water) }

  // The water is drawn on under the front of the ice, so that no false beach shows between them.
  var is_ice_front = false
  for side in 0..4 {
    is_ice_front = is_ice_front or @depth(neighbor(cell, side)) > 0
  }

  if is_ice_front and @ice(cell) > 0 { -softened(-above_water) } else { softened(3) }
}

// How high the water on a cell stands. A dry cell goes by the lowest water around it, so that a
// lake is drawn level right up to its shore, or by the sea if there's none.
fn Cells.waterline(self, cell: Cell) -> F32 {
  if @depth(cell) > 0 { return @water_top(cell) }

  var lowest: F32? = none
  for beside in [neighbor(cell, 0), cell, neighbor(cell, 1)] {
    for near in [neighbor(beside, 2), beside, neighbor(beside, 3)] {
      if @depth(near) > 0 { lowest = min(@water_top(near), lowest else @water_top(near)) }
    }
  }

  lowest else 0
}

// The sea is at exactly 0, however the survey has rounded its depth.
fn Cells.water_top(self, cell: Cell) -> F32 {
  if @is_lake(cell) { @top(cell) } else { 0 }
}

// Keeps a cliff from crowding the cell beside it out of the picture.
fn softened(meters: F32) -> F32 { ln(1.02 + meters / 40) }

fn Cells.ice_edge(self, cell: Cell) -> F32 {
  is_bare_ice = @ice(cell) > 0 and @depth(cell) == 0
  if is_bare_ice { 0.05 + min(sqrt(@ice(cell)) / 22, 1) } else { -0.3 }
}

// This follows `grounded_ice` in the rules, but goes by the survey's rounded depths.
fn Cells.lakebed_ice(self, cell: Cell) -> F32 {
  if @depth(cell) == 0 { return 0 }
  if @is_lake(cell) and @ice(cell) > @depth(cell) { 1 } else { -1 }
}

fn Cells.top(self, cell: Cell) -> F32 { @height(cell) + @ice(cell) + @depth(cell) }

fn Cells.ice_slope(self, cell: Cell) -> Vec2 {
  across = @top(neighbor(cell, 1)) - @top(neighbor(cell, 0))
  down = @top(neighbor(cell, 3)) - @top(neighbor(cell, 2))
  vec2(across, down) / 2
}

pub fn Fields.spot(self, at: Vec2) -> Spot {
  edges = smooth_sample(@edges, at)
  (surface, lakes) = (@surface.sample(at / map_size), @lakes.sample(at / map_size))

  // Between a lake's cell and a green one, each fades out before the other begins.
  (greenery, lake) = (surface.a, lakes.r)
  Spot {
    land: edges.r,
    ice_edge: edges.g,
    lakebed_ice: lakes.g,
    height: edges.b,
    waterline: surface.b,
    ice: edges.a,
    ice_slope: surface.rg(),
    greenery: max(greenery - lake, 0),
    lake: max(lake - greenery, 0),
  }
}

// Reads a texture of cells along a curve that passes through each cell's own value. It never goes
// beyond the four nearest cells, so it can't invent an island or a pond.
pub fn smooth_sample(texture: Texture, at: Vec2) -> Rgba {
  corner = (at - 0.5).map(floor)
  share = at - 0.5 - corner
  (x, y) = (corner.x.to_int_clamped(-9, 999), corner.y.to_int_clamped(-9, 999))
  curve(
    along_row(texture, x, y - 1, share.x),
    along_row(texture, x, y, share.x),
    along_row(texture, x, y + 1, share.x),
    along_row(texture, x, y + 2, share.x),
    share.y,
  )
}

fn along_row(texture: Texture, x: Int, y: Int, share: F32) -> Rgba {
  (before, after) = (texture.load(x -% 1, y), texture.load(x +% 2, y))
  curve(before, texture.load(x, y), texture.load(x +% 1, y), after, share)
}

// A Catmull-Rom curve from b to c, which is kept between them.
fn curve(a: Rgba, b: Rgba, c: Rgba, d: Rgba, t: F32) -> Rgba {
  bend = a * 2 - b * 5 + c * 4 - d + ((b - c) * 3 + d - a) * t
  free = b + (c - a + bend * t) * (t / 2)
  rgba(
    between(free.r, b.r, c.r),
    between(free.g, b.g, c.g),
    between(free.b, b.b, c.b),
    between(free.a, b.a, c.a),
  )
}

fn between(x: F32, a: F32, b: F32) -> F32 { clamp(x, min(a, b), max(a, b)) }
