// Rivers on the map.
import test_tabs { BrowserTab, wait }
import ../rules/fixtures { usual_pins }
import ../rules/geography
import ../rules/grid
import ../rules/paths { Mask, Search }
import ../rules/rivers { Reach }
import ../rules/survey { Survey }
import ../rules/world { World }
import ../viewer { look, look_back, map_color, open_world, pause_in, text_of }

with test_tabs

// How many of 49 points around the middle of a reach are the blue of a river.
fn river_cover(tab: BrowserTab, reach: Reach) -> Int {
  middle = geography.middle_of(reach.from).mix(geography.middle_of(reach.to), 0.5)
  List
    .filled_by(49, k => {
      map_color(tab, F64(middle.x) + F64(k % 7 - 3) * 0.3, F64(middle.y) + F64(k / 7 - 3) * 0.3)
    })
    .count(color => color.b > color.g + 10 and color.r < 110)
}

test "looking back shows that year's rivers, which are wider where more ran" {
  set_time_limit(600s)
  tab = open_world()
  for button in ["Old shorelines", "Warm"] { tab.click(button) }
  wait(4s)
  look_back(tab, 1800)
  look(tab)

  // The same world says where to look, which is well away from other water and from the ice.
  var twin = World(usual_pins)
  twin.advance(10)
  twin.choose(:warm)
  twin.advance(30)
  inland = twin.now.rivers.filter(reach => every k in 0..25 {
    twin.now.is_dry(reach.from + k % 5 - 2 + (k / 5 - 2) * grid.width)
  })

  wide = inland.max_by(reach => reach.meters) else panic("there are no rivers")
  narrow =
    inland.first_where(reach => 10 < reach.meters < wide.meters / 10) else panic("none is small")
  expect river_cover(tab, wide) > river_cover(tab, narrow) > 0

  tab.click("Back to the present")
  look(tab)
  expect text_of(tab, "#ice") == "0 km³" and river_cover(tab, wide) == 0
}

// How red the map is at each half cell, along 20 cells of a row.
fn reds_along(tab: BrowserTab, x: F64, y: F64) -> List<Int> {
  List.filled_by(40, k => map_color(tab, x + F64(k) * 0.5, y).r)
}

// Whether the eastern dome is lit on its northern side, and has no line darker than its contours.
fn shows_dome(tab: BrowserTab) -> Bool {
  rows = [22.5, 26.5, 30.5, 34.5, 38.5, 42.5].map(y => reds_along(tab, 100.0, y))
  rows[0].sum() > rows[5].sum() + 40 * 15
    and rows.all(reds => every k in 1..reds.size { (reds[k] - reds[k - 1]).abs() < 27 })
}

// The reaches on the way from the great lake to the west coast.
fn way_west(survey: Survey) -> List<Reach> {
  var is_wet: Mask = List.filled_by(grid.cell_count, cell => survey.depth[cell] > 0)
  for reach in survey.rivers { is_wet[reach.from] = reach.meters > 50 }
  way = Search(is_wet, grid.cell_at(5, 70)).path_from(grid.cell_at(70, 42))
    else panic("there's none")
  survey.rivers.filter(reach => way.has(reach.from))
}

test "in the third ice age the great lake's river can be followed, and the thaw hides no ice" {
  set_time_limit(1800s)
  tab = open_world()
  tab.click("Old shorelines")
  pause_in(tab, 68_200)
  look(tab)
  expect text_of(tab, "#year") == "Year 68,200" and shows_dome(tab)
  expect text_of(tab, "#verdict").ends_with("at least 1,000 years")

  var twin = World(usual_pins)
  twin.advance(3360)
  way = way_west(twin.now)
  expect way.size > 15 and way.all(reach => grid.column(reach.from) < 70)
  expect way.filter(reach => river_cover(tab, reach) == 0) == []

  pause_in(tab, 71_000)
  look(tab)
  expect text_of(tab, "#year") == "Year 71,000" and shows_dome(tab)

  // One of the few rivers on the ice runs down the valley between the two domes.
  expect reds_along(tab, 84.0, 36.5).any(red => red < 130)
  for y in [18.5, 22.5, 26.5, 30.5] { expect reds_along(tab, 58.0, y).all(red => red > 175) }
}
