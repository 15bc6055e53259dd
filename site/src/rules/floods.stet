// Notices when a lake has burst, by comparing one survey with the last.
import ./grid { Cell, cell_count, cell_km, meter }
import ./survey { Survey, quarter }

// A cell counts once it has lost more than this, and a flood is at least this many cubic
// kilometers.
const least_drop = 20 * meter
const least_volume = 2000

// How long a flood stays in the news.
const years_told = 600

// A flood, and how many cubic kilometers it let go.
pub data Flood { year: Size, volume: Size }

// The meters that a lake's cell has lost are counted in quarters.
spec fn quarters_lost(last: Survey, survey: Survey, cell: Cell) -> Int {
  drop = last.depth[cell] - survey.depth[cell]
  if last.cover(cell) == :lake and drop > 20 * 4 { drop } else { 0 }
}

// The flood that's news at a survey. `told` is the one that was news at the last.
pub fn latest(last: Survey, told: Flood?, survey: Survey) -> Flood? {
  spec let_go =
    range_list(0, cell_count).sum(cell => quarters_lost(last, survey, cell)) * 225 / 4000
  claim if let_go >= 2000 {
    result is some(flood) and flood.year == survey.year and flood.volume == let_go
  } else if told is some(flood) and survey.year < flood.year + 600 {
    result == told
  } else {
    result is none
  }

  var lost = 0
  for cell in 0..cell_count {
    drop = (Int(last.depth[cell]) - survey.depth[cell]) * quarter
    if drop > least_drop and not last.is_ocean[cell] { lost += drop }
  }

  volume = lost * cell_km * cell_km / (1000 * meter)
  if volume >= least_volume { return Flood { year: survey.year, volume } }
  if survey.year - (try told).year < years_told { told } else { none }
}
