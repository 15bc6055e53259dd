// The earth at one moment, in a form that's small enough to keep hundreds of. The page draws from
// a survey, whether it's of the present or of the past.
import ./bounds
import ./earth { DrySteps, Earth, years_per_step }
import ./grid { Cell, cell_at, cell_count, column, meter, row }
import ./mantle { Mantle }
import ./paths { Mask, Search, Walk, are_joined, is_path }
import ./rivers { Reach }
import ./water

// A survey's heights are in quarters of a meter.
pub const quarter = meter / 4
pub type Quarters = List<i16> where it.size == cell_count
pub type QuartersDeep = List<u16> where it.size == cell_count

type Volume = Int where 0 <= it <= cell_count * bounds.deepest_water

// Ice that floats, or lies under a lake, counts as the water that it's in.
pub type Cover = land | ice | sea | lake

// `height` is the ground's, above the sea of the time. `level` is that sea's, in millimeters.
// `lake_water` is all that's in the lakes, as millimeters on one cell.
pub type Survey {
  pub readonly year: Size,
  pub readonly level: water.Level,
  pub readonly height: Quarters,
  pub readonly ice: QuartersDeep,
  pub readonly depth: QuartersDeep,
  pub readonly is_ocean: Mask,
  pub readonly lake_water: Volume,
  pub readonly rivers: List<Reach>,
  pub readonly greenery: List<u8>,
  pub readonly dry_steps: DrySteps,
  pub readonly mantle: Mantle,
  pub readonly chill: F32,
}

// The survey says what's on this cell of the earth. Its heights are right to a quarter of a meter,
// and even a millimeter of ice or water is enough to keep the cell from counting as dry.
spec fn shows_cell(survey: Survey, earth: Earth, cell: Cell) -> Bool {
  (ice, depth) = (earth.water.ice[cell], earth.water.depth[cell])
  cover: Cover = if earth.is_sea(cell) {
    :sea
  } else if depth > 0 {
    :lake
  } else if ice > 0 {
    :ice
  } else {
    :land
  }

  (survey.height[cell] * 250 - (earth.ground[cell] - earth.water.level)).abs() < 250
    and 0 <= survey.ice[cell] * 250 - ice < 250
    and 0 <= survey.depth[cell] * 250 - depth < 250
    and survey.is_ocean[cell] == earth.is_sea(cell)
    and survey.is_dry(cell) == (ice == 0 and depth == 0)
    and survey.cover(cell) == cover
}

spec fn lake_depth(earth: Earth, cell: Cell) -> Int {
  if earth.is_sea(cell) { 0 } else { earth.water.depth[cell] }
}

pub spec fn is_survey_of(survey: Survey, earth: Earth) -> Bool {
  survey.year == earth.year
    and survey.level == earth.water.level
    and identical(survey.mantle, earth.mantle)
    and survey.lake_water == range_list(0, cell_count).sum(cell => lake_depth(earth, cell))
    and identical(survey.rivers, earth.water.rivers)
    and survey.greenery == earth.greenery
    and survey.dry_steps == earth.dry_steps
    and every cell: Cell { shows_cell(survey, earth, cell) }
}

pub fn Survey.of(earth: Earth, chill: F32) -> Survey {
  claim is_survey_of(result, earth) and identical(result.chill, chill)

  var lake_water = 0
  for cell in 0..cell_count {
    invariant lake_water == range_list(0, cell_count)[..cell].sum(done => lake_depth(earth, done))
    invariant 0 <= lake_water <= cell * bounds.deepest_water

    if not earth.is_sea(cell) { lake_water += earth.water.depth[cell] }
  }

  level = earth.water.level
  Survey {
    year: earth.year,
    level,
    height: List.filled_by(cell_count, cell => i16((earth.ground[cell] - level) / quarter)),
    ice: List.filled_by(cell_count, cell => rounded_up(earth.water.ice[cell])),
    depth: List.filled_by(cell_count, cell => rounded_up(earth.water.depth[cell])),
    is_ocean: List.filled_by(cell_count, cell => earth.is_sea(cell)),
    lake_water,
    rivers: earth.water.rivers,
    greenery: earth.greenery,
    dry_steps: earth.dry_steps,
    mantle: earth.mantle,
    chill,
  }
}

fn rounded_up(depth: bounds.Depth) -> u16 { u16((Int(depth) + quarter - 1) / quarter) }

pub fn Survey.is_dry(self, cell: Cell) -> Bool { @ice[cell] == 0 and @depth[cell] == 0 }

pub fn Survey.cover(self, cell: Cell) -> Cover {
  claim (result == :land) == @is_dry(cell)

  if @depth[cell] != 0 {
    return if @is_ocean[cell] { :sea } else { :lake }
  }

  if @ice[cell] != 0 { :ice } else { :land }
}

pub fn Survey.dry_land(self) -> Mask {
  claim every cell: Cell { result[cell] == @is_dry(cell) }

  List.filled_by(cell_count, cell => @is_dry(cell))
}

// The land that has been dry at every moment from the start of this year to the survey.
pub fn Survey.dry_since(self, year: Size) -> Mask {
  claim every cell: Cell {
    last_covered = @year - @dry_steps[cell] * years_per_step
    result[cell] == (@is_dry(cell) and last_covered < year)
  }

  List.filled_by(cell_count, cell => {
    @is_dry(cell) and Int(@dry_steps[cell]) * years_per_step > @year - year
  })
}

// Whether one stride on dry land leads from one cell to the other. It may cut a corner, but only if
// there's a dry way round.
pub fn Survey.can_stride(self, from: Cell, to: Cell) -> Bool {
  claim if result { @is_dry(to) and are_joined(@dry_land(), from, to) }

  is_far = (column(from) - column(to)).abs() > 1 or (row(from) - row(to)).abs() > 1
  if is_far or not @is_dry(from) or not @is_dry(to) { return false }
  (across, down) = (cell_at(column(to), row(from)), cell_at(column(from), row(to)))
  corner = if @is_dry(across) { across } else { down }
  if not @is_dry(corner) { return false }

  proof paths.path_joins(@dry_land(), Walk { cells: [to] }, to, to)
  proof if corner != to { paths.joins_neighbor(@dry_land(), corner, to, to) }
  proof if from != corner { paths.joins_neighbor(@dry_land(), from, corner, to) }
  true
}

// A shortest way to walk from one cell to the other, if they're joined by land.
pub fn Survey.route(self, from: Cell, to: Cell) -> List<Cell>? {
  claim (result is not none) == are_joined(@dry_land(), from, to)
  claim if result is some(path) { is_path(@dry_land(), path, from, to) }

  Search(@dry_land(), to).path_from(from)
}
