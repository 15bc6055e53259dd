// The few numbers that sum up a survey.
import ./grid { meter }
import ./mantle { Block }
import ./survey { Survey, quarter }

pub type Meters = Int where -10_000 <= it <= 10_000
type CubicKilometers = Int where -100_000_000 <= it <= 100_000_000

pub data Figures {
  year: Size = 0,
  sea_level: Meters = 0,
  ice: CubicKilometers = 0,
  lakes: CubicKilometers = 0,
  hollow: Meters = 0,
  bulge: Meters = 0,
}

// The figures of past surveys, oldest first.
pub type Past = List<Figures> where every k in 1..it.size { it[k - 1].year < it[k].year }

spec fn is_some_lift(survey: Survey, meters: Int) -> Bool {
  any block: Block { survey.mantle.lift(block) / meter == meters }
}

pub fn Figures.of(survey: Survey) -> Figures {
  claim result.year == survey.year and (result.sea_level * meter - survey.level).abs() < meter
  claim 0 <= survey.lake_water * 225 - result.lakes * 1_000_000 < 1_000_000

  // The hollow and the bulge are those of the lowest block and the highest, or 0 if there's none.
  claim result.hollow <= 0 <= result.bulge
  claim every block: Block {
    result.hollow <= survey.mantle.lift(block) / meter <= result.bulge
  }

  claim result.hollow == 0 or is_some_lift(survey, result.hollow)
  claim result.bulge == 0 or is_some_lift(survey, result.bulge)

  var lowest = 0, highest = 0
  for block in 0..mantle.block_count {
    lift = survey.mantle.lift(block)
    (lowest, highest) = (min(lowest, lift), max(highest, lift))
  }

  ice_meters = survey.ice.sum(depth => Int(depth)) * quarter / meter
  Figures {
    year: survey.year,
    sea_level: survey.level / meter,
    ice: ice_meters * grid.cell_km * grid.cell_km / 1000,
    lakes: survey.lake_water * grid.cell_km * grid.cell_km / (1000 * meter),
    hollow: lowest / meter,
    bulge: highest / meter,
  }
}
