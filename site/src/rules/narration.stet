// Puts what's happening into words.
import ./figures { Figures, Past }
import ./floods { Flood }
import ./grid { Cell, meter }
import ./survey { Survey, quarter }
import ./water

// A smaller change in the ice than this, in cubic kilometers a year, isn't worth a mention.
const least_ice_rate = 5

// Describes the last few centuries, so that the words don't change at every frame. The ice is
// judged up to the present, since the brush can change it at once. The land moves slowly, and is
// judged over a longer time.
pub fn headline(past: Past, now: Figures, flood: Flood? = none) -> Text {
  if flood is some(news) {
    return "A lake has burst, and let go {in_hundreds(news.volume)}."
  }

  if now.sea_level <= water.lowest_level / meter + 2 {
    return "The ocean has no more water to give."
  }

  k = past.find_last_where(figures => figures.year <= now.year) else 0
  if k == 0 { return "" }

  (latest, recent, older) = (past[k], past[k - 1], past[max(k - 3, 0)])
  ice_rate = (now.ice - recent.ice) / (now.year - recent.year)
  rise = (latest.hollow - older.hollow) * meter / (latest.year - older.year)
  if ice_rate < -least_ice_rate { return "The ice is melting back into the sea." }
  if ice_rate > least_ice_rate { return "The ice is growing, and drawing down the sea." }
  if rise < 0 { return "The land is sinking, about {-rise} mm a year." }
  if rise > 0 and latest.hollow < -5 {
    return "The land is springing back, about {rise} mm a year."
  }

  "The land is almost at rest."
}

pub fn in_hundreds(cubic_kilometers: Int) -> Text {
  "{(cubic_kilometers / 100 * 100).with_commas()} km³"
}

// Describes one cell.
pub fn describe(survey: Survey, cell: Cell) -> Text {
  height = meters(survey.height[cell])

  // Ice that floats, or lies under a lake, counts as the water that it's in.
  covering = meters(i32(survey.depth[cell]) + survey.ice[cell])
  ice = meters(survey.ice[cell])
  amount = if covering == 0 { "less than 1" } else { covering.with_commas() }
  depth = "{amount} m deep" + if ice >= 1 { ", {ice.with_commas()} m of it ice" } else { "" }
  surface = match survey.cover(cell) {
    :sea => "Sea, {depth}"
    :lake => "A lake, {depth}"
    :ice => "Ice, {amount} m thick"
    :land if height < 0 => "Dry land, {(-height).with_commas()} m below the sea but cut off from it"
    :land => "Land, {height.with_commas()} m above the sea"
  }

  lift = survey.mantle.lift_at(cell) / meter
  if lift == 0 { return "{surface}." }
  "{surface}. The ground is {if lift < 0 { "pressed down" } else { "lifted" }} {lift.abs().with_commas()} m."
}

fn meters(quarters: i32) -> Int { Int(quarters) * quarter / meter }
