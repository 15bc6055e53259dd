// The few numbers that sum up a survey.
import ./grid { meter }
import ./mantle
import ./survey { Survey, quarter }

// Heights are in whole meters, and the ice is in cubic kilometers.
pub data Figures {
  year: Int = 0,
  sea_level: Int = 0,
  ice: Int = 0,
  hollow: Int = 0,
  bulge: Int = 0,
}

pub fn Figures.of(survey: Survey) -> Figures {
  var lowest = 0, highest = 0
  for block in 0..mantle.block_count {
    lift = survey.mantle.lift(block)
    (lowest, highest) = (min(lowest, lift), max(highest, lift))
  }

  ice_meters = survey.ice.sum(depth => Int(depth)) * quarter / meter
  Figures {
    year: survey.year,
    sea_level: survey.level / meter,
    ice: ice_meters * grid.cell_km * grid.cell_km / 1000,
    hollow: lowest / meter,
    bulge: highest / meter,
  }
}
