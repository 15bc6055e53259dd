// The few numbers that sum up a survey.
import ./grid { meter }
import ./mantle
import ./survey { Survey, quarter }

pub type Meters = Int where -10_000 <= it <= 10_000
type CubicKilometers = Int where -100_000_000 <= it <= 100_000_000

pub data Figures {
  year: Size = 0,
  sea_level: Meters = 0,
  ice: CubicKilometers = 0,
  hollow: Meters = 0,
  bulge: Meters = 0,
}

// The figures of past surveys, oldest first.
pub type Past = List<Figures> where every k in 1..it.size { it[k - 1].year < it[k].year }

pub fn Figures.of(survey: Survey) -> Figures {
  claim result.year == survey.year

  var lowest = 0, highest = 0
  for block in 0..mantle.block_count {
    lift = survey.mantle.lift(block)
    (lowest, highest) = (min(lowest, lift), max(highest, lift))
  }

  proof sum_bounds(survey.ice, depth => Int(depth), -32_768, 32_767)
  ice_meters = survey.ice.sum(depth => Int(depth)) * quarter / meter
  Figures {
    year: survey.year,
    sea_level: survey.level / meter,
    ice: ice_meters * grid.cell_km * grid.cell_km / 1000,
    hollow: lowest / meter,
    bulge: highest / meter,
  }
}
