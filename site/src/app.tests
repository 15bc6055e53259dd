import test_tabs { BoundingBox, BrowserTab, TestColor, css, wait }
import ./rules/geography
import ./rules/grid
import ./rules/history { Span }
import ./rules/paths { Flood, Mask }
import ./rules/rivers { Reach }
import ./rules/survey { Survey }
import ./rules/world { World }
import ./viewer {
  Look, drag_pin, hold_at, look, look_of, map_color, is_lake_green, look_back, number_in,
  numbers_in, on_canvas, open_page, open_paused_touch_screen, open_paused_world, open_world,
  pause_in, point_to, seen_at, set_brush, slider, text_of, widest, words_at, year_of,
}

with test_tabs

test "the first screen has ice, woods, a dry basin, and a sea that's paler where it's shallow" {
  set_time_limit(600s)
  tab = open_world()
  expect seen_at(tab, 60.0, 32.0) == :ice
  expect seen_at(tab, 36.0, 92.0) == :plants
  expect seen_at(tab, 50.0, 81.0) == :bare
  expect seen_at(tab, 145.0, 57.0) == :water and seen_at(tab, 120.0, 5.0) == :water
  expect map_color(tab, 145.0, 57.0).g > map_color(tab, 120.0, 5.0).g + 50
}

test "an ice age drains the strait and strands a lake, and its thaw floods the hollow" {
  set_time_limit(600s)
  tab = open_world()
  tab.click("Old shorelines")
  tab.click("Fast")
  wait(6s)
  look(tab)
  expect seen_at(tab, 70.0, 46.0) == :ice and seen_at(tab, 145.0, 53.0) == :plants
  expect is_lake_green(map_color(tab, 92.0, 73.0))

  // The last of the sheet floats, and breaks into floes with water between them.
  wait(3500ms)
  look(tab)
  floes = List.filled_by(30, k => map_color(tab, 58.0 + F64(k) * 0.5, 33.0))
  expect floes.any(color => color.r > 200) and floes.any(color => color.r < 170)

  wait(500ms)
  look(tab)
  expect seen_at(tab, 70.0, 46.0) == :water and seen_at(tab, 145.0, 53.0) == :water
}

test "the map comes back after the GPU is lost" {
  set_time_limit(600s)
  tab = open_world()
  tab.lose_gpu(missing_for: 1s)
  wait(1s)
  tab.set_gpu_drawing(true)
  wait(2s)
  expect seen_at(tab, 60.0, 32.0) == :ice and seen_at(tab, 145.0, 57.0) == :water
}

// The GPU is lost after 1 second, and the page has it again by 5 seconds.
test "the world outlasts a lost GPU, whichever frames the page misses" {
  set_time_limit(600s)
  (hidden_at, shown_at) = each((0, 2), (0, 8), (2, 8), (6, 8))
  tab = open_world()
  tab.click("Pause")
  hold_at(tab, 186.0, 40.0, 500ms)
  for second in 0..=8 {
    if second == hidden_at { tab.hide() }
    if second == 1 { tab.lose_gpu(missing_for: 3s) }
    if second == shown_at { tab.show() }
    wait(1s)
  }

  look(tab)
  expect seen_at(tab, 186.0, 40.0) == :ice and seen_at(tab, 120.0, 5.0) == :water

  tab.click("Play")
  wait(1s)
  expect text_of(tab, "#year") == "Year 1,700"
}

test "a browser with no GPU is told so" {
  tab = open_page()
  expect tab.is_visible("This page needs WebGPU.")
}

test "the brush piles ice where it's held, out of the sea, and melts it again" {
  set_time_limit(600s)
  tab = open_world()
  tab.click("Pause")
  wait(250ms)
  (level, ice) = (number_in(tab, "#sea-level"), number_in(tab, "#ice"))
  hold_at(tab, 186.0, 40.0, 2s)
  look(tab)
  expect seen_at(tab, 184.0, 50.0) == :ice and seen_at(tab, 180.0, 62.0) == :plants
  expect seen_at(tab, 185.0, 53.0) == :ice
  expect number_in(tab, "#sea-level") < level - 15 and number_in(tab, "#ice") > ice + 150_000
  expect tab.attribute("Still", "aria-pressed") == "true"

  // The ring is round the pointer, and is as wide as the brush.
  (ring, sheet) = (tab.bounding_box(css(".ring")), tab.bounding_box(css(".sheet")))
  cell = sheet.width / F64(grid.width)
  expect (ring.width / cell - 32.0).abs() < 1.0 and ((ring.x - sheet.x) / cell - 170.0).abs() < 1.0

  tab.click("Melt")
  hold_at(tab, 186.0, 40.0, 2s)
  look(tab)
  expect seen_at(tab, 185.0, 53.0) == :plants and is_lake_green(map_color(tab, 179.5, 51.5))
  expect (number_in(tab, "#sea-level") - level).abs() <= 1
}

test "in a drag over each edge and back, the brush shows and paints just while it's on the map" {
  set_time_limit(600s)
  tab = open_paused_world()
  set_brush(tab, widest)
  point_to(tab, 112.0, 56.0)
  tab.pointer_down()
  wait(250ms)
  for (x, y) in [
    (112.0, -1.0), (112.0, 1.0), (-1.0, 56.0), (1.0, 56.0), (225.0, 56.0), (223.0, 56.0),
    (112.0, 113.0), (112.0, 111.0), (-60.0, 130.0), (180.0, 40.0),
  ] {
    // Only a wide window has room to the east of the map.
    if x > F64(grid.width) { tab.resize(1300, 600) }
    ice = number_in(tab, "#ice")
    point_to(tab, x, y)
    wait(250ms)
    is_on_map = 0.0 < x < F64(grid.width) and 0.0 < y < F64(grid.height)
    expect (number_in(tab, "#ice") > ice) == is_on_map
    expect [".ring", "#probe"].all(part => (tab.count(css(part)) > 0) == is_on_map)
  }
}

// Holds the brush on The Hollow until the sea is at this level or below it.
fn draw_sea_down(tab: BrowserTab, meters: Int) {
  while number_in(tab, "#sea-level") > meters { hold_at(tab, 60.5, 40.5, 250ms) }
}

test "the gulf stays a lake of one depth as the sea falls, and is sea again when it comes back" {
  set_time_limit(600s)
  tab = open_paused_world()
  set_brush(tab, widest)
  for (level, salt_pan) in [(-70, "Dry land, "), (-120, "Land, "), (-181, "Land, ")] {
    draw_sea_down(tab, level)
    expect words_at(tab, 94.5, 76.5) == "A lake, 91 m deep."
    expect words_at(tab, 50.0, 81.0).starts_with(salt_pan)
    look(tab)
    expect is_lake_green(map_color(tab, 94.5, 76.5))
    expect tab.has_text(css("#verdict"), "A and B are joined")
  }

  drag_pin(tab, "B", 94.5, 76.5)
  expect text_of(tab, "#verdict") == "B is under a lake"

  tab.click("Melt")
  hold_at(tab, 60.5, 40.5, 4s)
  expect number_in(tab, "#sea-level").abs() <= 2

  // The lakes that the meltwater has filled keep the sea a little lower than it was.
  expect words_at(tab, 94.5, 76.5) == "Sea, 147 m deep."
}

test "time passes at the chosen pace, and a warm climate leaves a hollow but no ice" {
  set_time_limit(600s)
  tab = open_page()
  wait(4s)
  tab.click("Pause")
  wait(2s)
  expect text_of(tab, "#year") == "Year 3,000"

  tab.click("Warm")
  tab.click("Fast")
  wait(2s)
  expect text_of(tab, "#year") == "Year 6,000" and text_of(tab, "#ice") == "0 km³"
  expect number_in(tab, "#hollow") < -20 and number_in(tab, "#bulge") > 0
}

test "the pins can be moved anywhere, and a dry path between them is drawn in gold" {
  set_time_limit(600s)
  tab = open_world()
  tab.click("Pause")
  expect text_of(tab, "#verdict") == "There's no dry path from A to B"

  drag_pin(tab, "B", 76.5, 54.5)
  look(tab)
  expect text_of(tab, "#verdict")
    == "A and B are joined by land, 600 km apart on foot, and have been for at least 1,200 years"
  (pin, map) = (tab.bounding_box("Place B"), tab.bounding_box(css("#map")))
  (left, top) = on_canvas(tab, 76.5, 54.5)
  expect (pin.x + pin.width / 2.0 - map.x - left).abs() < 1.0
  expect (pin.y + pin.height / 2.0 - map.y - top).abs() < 1.0
  dot = map_color(tab, 96.5, 54.5)
  expect dot.r > 230 and dot.g > 180 and dot.b < 120
  expect tab.attribute("Cycle", "aria-pressed") == "true"

  drag_pin(tab, "B", 60.5, 32.5)
  expect text_of(tab, "#verdict") == "B is under the ice"
  for _ in 0..9 { tab.press_in("Place A", "right") }
  wait(250ms)
  expect text_of(tab, "#verdict") == "A is under the sea"
}

fn only_bridge(tab: BrowserTab) -> Span {
  words = text_of(tab, ".bridges li")
  [first, last] = numbers_in(words) else panic("there isn't just one bridge")
  expect words == "{first.with_commas()} to {last.with_commas()}"
  Span { first, last }
}

fn was_joined(tab: BrowserTab, year: Int) -> Bool {
  look_back(tab, year)
  tab.has_text(css("#verdict"), "are joined")
}

test "the timeline shows when the pins were joined, wherever they're moved afterward" {
  set_time_limit(600s)
  tab = open_page()
  tab.click("Fast")
  expect tab.count(css(".bridges li")) == 0
  wait(12s)
  tab.click("Pause")
  expect text_of(tab, "#year") == "Year 19,000"
  strait = only_bridge(tab)
  expect 4000 < strait.first < 9000 and 14_000 < strait.last < 17_000
  years = [strait.first - 300, strait.first, strait.last, strait.last + 300]
  expect years.map(year => was_joined(tab, year)) == [false, true, true, false]

  // The bar's ends are where the cursor stands in those years.
  bar = tab.bounding_box(css(".bridges li"))
  for (year, x) in [(strait.first, bar.x), (strait.last, bar.x + bar.width)] {
    expect was_joined(tab, year) and (tab.bounding_box(css(".cursor")).x - x).abs() < 2.0
  }

  // The nearest island was joined sooner, and the farthest never was.
  drag_pin(tab, "B", 122.0, 88.0)
  wait(1s)
  expect only_bridge(tab).first < strait.first
  drag_pin(tab, "B", 209.0, 95.0)
  wait(1s)
  expect tab.count(css(".bridges li")) == 0
}

test "looking back shows the map and the figures as they were, and time waits" {
  set_time_limit(600s)
  tab = open_world()
  tab.click("Warm")
  wait(4s)
  look(tab)
  expect seen_at(tab, 60.0, 45.0) == :plants and text_of(tab, "#ice") == "0 km³"

  tab.type(slider, "900")
  wait(2s)
  look(tab)
  expect seen_at(tab, 60.0, 45.0) == :ice and number_in(tab, "#ice") > 50_000
  expect text_of(tab, "#year") == "Year 900"

  tab.click("Back to the present")
  wait(250ms)
  expect text_of(tab, "#year") == "Year 3,600"
}

test "the gulf's lake closes over a click of ice that's melted again, while time stands still" {
  set_time_limit(600s)
  tab = open_world()
  pause_in(tab, 11_000)
  set_brush(tab, 4)
  hold_at(tab, 94.5, 76.5, 0s)
  expect words_at(tab, 94.5, 76.5).starts_with("Ice, ")

  tab.click("Melt")
  hold_at(tab, 94.5, 76.5, 0s)
  words = words_at(tab, 94.5, 76.5)
  expect words.starts_with("A lake, ") and numbers_in(words)[0] > 15
  look(tab)
  expect is_lake_green(map_color(tab, 94.5, 76.5))

  drag_pin(tab, "A", 94.5, 76.5)
  expect text_of(tab, "#verdict") == "A is under a lake" and text_of(tab, "#year") == "Year 11,000"
}

const joined = "A and B are joined by land, 820 km apart on foot"
const parted = "There's no dry path from A to B"

test "the line gives the bridge's age, for the places that are chosen and the year on show" {
  set_time_limit(600s)
  tab = open_world()
  pause_in(tab, 11_000)
  expect text_of(tab, "#verdict") == "{joined}, and have been for at least 4,400 years"

  drag_pin(tab, "B", 110.5, 62.5)
  wait(1s)
  expect text_of(tab, "#verdict").ends_with(" on foot, and have been for at least 11,000 years")
  drag_pin(tab, "B", 175.5, 90.5)
  expect text_of(tab, "#verdict") == parted
  drag_pin(tab, "B", 170.5, 64.5)
  expect text_of(tab, "#verdict") == "{joined}, and have been for at least 4,400 years"

  tab.click("Fast")
  wait(6s)
  tab.click("Pause")
  expect text_of(tab, "#year") == "Year 20,000" and text_of(tab, "#verdict") == parted
  for (year, ending) in [
    (9000, "apart on foot, and have been for at least 2,400 years"),
    (15_300, "apart on foot, and have been for at least 8,700 years"),
    (6600, "apart on foot"),
  ] {
    look_back(tab, year)
    expect text_of(tab, "#verdict").ends_with(ending)
  }
}

test "a press while looking back only returns to the present, and the next one paints" {
  set_time_limit(600s)
  tab = open_world()
  pause_in(tab, 11_000)
  ice = number_in(tab, "#ice")
  look_back(tab, 3000)
  hold_at(tab, 170.5, 70.5, 1s)
  expect text_of(tab, "#year") == "Year 11,000" and number_in(tab, "#ice") == ice
  expect tab.attribute("Cycle", "aria-pressed") == "true"

  hold_at(tab, 170.5, 70.5, 1s)
  expect number_in(tab, "#ice") > ice and tab.attribute("Still", "aria-pressed") == "true"
}

type Grip = pointer | space

// Puts the brush down on the ice in The Hollow, where either tool has something to do.
fn put_down(tab: BrowserTab, grip: Grip) {
  if grip == :pointer {
    point_to(tab, 60.5, 36.5)
    tab.pointer_down()
  } else {
    tab.focus(css("#map"))
    tab.key_down("space")
  }
}

fn drag_on(tab: BrowserTab, grip: Grip) {
  wait(250ms)
  if grip == :pointer {
    point_to(tab, 64.5, 34.5)
  } else {
    tab.key_repeat("space")
    tab.press("up")
  }

  wait(250ms)
}

fn lift(tab: BrowserTab, grip: Grip) {
  if grip == :pointer { tab.pointer_up() } else { tab.key_up("space") }
  wait(250ms)
}

fn present(tab: BrowserTab) -> Text { text_of(tab, "#year, .figures dd, [aria-pressed=true]") }

test "however the brush is used, it changes only a map that's on show" {
  set_time_limit(600s)
  tab = open_world()
  tab.click("Pause")
  for grip in Grip.all {
    for (tool, is_dragged) in [
      ("Add ice", true), ("Melt", true), ("Add ice", false), ("Melt", false),
    ] {
      for button in [tool, "Cycle"] { tab.click(button) }
      before = present(tab)
      look_back(tab, 300)
      put_down(tab, grip)
      if is_dragged { drag_on(tab, grip) }
      lift(tab, grip)
      expect present(tab) == before

      // The next press paints, but only until the viewer looks back again.
      ice = number_in(tab, "#ice")
      put_down(tab, grip)
      wait(250ms)
      expect number_in(tab, "#ice") != ice
      painted = present(tab)
      look_back(tab, 300)
      drag_on(tab, grip)
      tab.type(slider, "1500")
      drag_on(tab, grip)
      lift(tab, grip)
      expect present(tab) == painted
    }
  }
}

test "a pin can be dragged over the past, which stays on show" {
  set_time_limit(600s)
  tab = open_paused_world()
  look_back(tab, 300)
  drag_pin(tab, "B", 100.5, 58.5)
  expect text_of(tab, "#year") == "Year 300" and tab.has_text(css("#verdict"), "are joined")
}

// Whether there's a red pixel within a cell and a half of the first eastern coast in this row.
fn has_red_at_first_coast(tab: BrowserTab, y: grid.Row) -> Bool {
  bedrock = geography.bedrock()
  var coast = 116
  while bedrock[grid.cell_at(coast, y)] >= 0 { coast += 1 }
  any k in -5..=5 {
    color = map_color(tab, F64(coast) + F64(k) * 0.3, F64(y) + 0.5)
    color.r > color.g + 70
  }
}

test "a falling sea leaves its first shoreline in red, which can be hidden" {
  set_time_limit(600s)
  tab = open_world()
  tab.click("Fast")
  wait(3s)
  tab.click("Pause")
  look(tab)
  expect has_red_at_first_coast(tab, 57)
  expect tab.count(css(".shores span")) == 4

  tab.click("Old shorelines")
  look(tab)
  expect not has_red_at_first_coast(tab, 57) and tab.count(css(".shores span")) == 0
}

// How many of 49 points around the middle of a reach are the blue of a river.
fn river_cover(tab: BrowserTab, reach: Reach) -> Int {
  middle = geography.middle_of(reach.from).mix(geography.middle_of(reach.to), 0.5)
  List
    .filled_by(49, k => {
      map_color(tab, F64(middle.x) + F64(k % 7 - 3) * 0.3, F64(middle.y) + F64(k / 7 - 3) * 0.3)
    })
    .count(color => color.b > color.g + 10 and color.r < 110)
}

test "looking back shows that year's rivers, which are wider where more ran" {
  set_time_limit(600s)
  tab = open_world()
  for button in ["Old shorelines", "Warm"] { tab.click(button) }
  wait(4s)
  look_back(tab, 1800)
  look(tab)

  // The same world says where to look, which is well away from other water and from the ice.
  var twin = World(0, 0)
  twin.advance(10)
  twin.choose(:warm)
  twin.advance(30)
  inland = twin.now.rivers.filter(reach => every k in 0..25 {
    twin.now.is_dry(reach.from + k % 5 - 2 + (k / 5 - 2) * grid.width)
  })

  wide = inland.max_by(reach => reach.meters) else panic("there are no rivers")
  narrow =
    inland.first_where(reach => 10 < reach.meters < wide.meters / 10) else panic("none is small")
  expect river_cover(tab, wide) > river_cover(tab, narrow) > 0

  tab.click("Back to the present")
  look(tab)
  expect text_of(tab, "#ice") == "0 km³" and river_cover(tab, wide) == 0
}

// How red the map is at each half cell, along 20 cells of a row.
fn reds_along(tab: BrowserTab, x: F64, y: F64) -> List<Int> {
  List.filled_by(40, k => map_color(tab, x + F64(k) * 0.5, y).r)
}

// Whether the eastern dome is lit on its northern side, and has no line darker than its contours.
fn shows_dome(tab: BrowserTab) -> Bool {
  rows = [22.5, 26.5, 30.5, 34.5, 38.5, 42.5].map(y => reds_along(tab, 100.0, y))
  rows[0].sum() > rows[5].sum() + 40 * 15
    and rows.all(reds => every k in 1..reds.size { (reds[k] - reds[k - 1]).abs() < 27 })
}

// The reaches on the way from the great lake to the west coast.
fn way_west(survey: Survey) -> List<Reach> {
  var is_wet: Mask = List.filled_by(grid.cell_count, cell => survey.depth[cell] > 0)
  for reach in survey.rivers { is_wet[reach.from] = reach.meters > 50 }
  way = Flood(is_wet, grid.cell_at(5, 70)).path_from(grid.cell_at(70, 42))
    else panic("there's none")
  survey.rivers.filter(reach => way.has(reach.from))
}

test "in the third ice age the great lake's river can be followed, and the thaw hides no ice" {
  set_time_limit(1800s)
  tab = open_world()
  tab.click("Old shorelines")
  pause_in(tab, 68_200)
  look(tab)
  expect text_of(tab, "#year") == "Year 68,200" and shows_dome(tab)
  expect text_of(tab, "#verdict").ends_with("at least 1,000 years")

  var twin = World(0, 0)
  twin.advance(3360)
  way = way_west(twin.now)
  expect way.size > 15 and way.all(reach => grid.column(reach.from) < 70)
  expect way.filter(reach => river_cover(tab, reach) == 0) == []

  pause_in(tab, 71_000)
  look(tab)
  expect text_of(tab, "#year") == "Year 71,000" and shows_dome(tab)

  // One of the few rivers on the ice runs down the valley between the two domes.
  expect reds_along(tab, 84.0, 36.5).any(red => red < 130)
  for y in [18.5, 22.5, 26.5, 30.5] { expect reds_along(tab, 58.0, y).all(red => red > 175) }
}

test "the first thaw's flood is in the headline, and is marked on the timeline with its size" {
  set_time_limit(600s)
  tab = open_page()
  tab.click("Fast")
  wait(11s)
  tab.click("Pause")
  expect text_of(tab, "#year") == "Year 17,500" and tab.count(css(".mark")) == 1
  expect not text_of(tab, "#news").contains("burst")
  lakes = text_of(tab, "#lakes")

  tab.hover(css(".mark"))
  wait(1s)
  expect tab.texts(css("[role=tooltip]")) == ["A flood of 4,300 km³ in year 15,900"]

  tab.click(css(".mark"))
  wait(250ms)
  mark = tab.bounding_box(css(".mark"))
  expect text_of(tab, "#year") == "Year 15,900" and text_of(tab, "#lakes") != lakes
  expect (tab.bounding_box(css(".cursor")).x - mark.x - mark.width / 2.0).abs() < 2.0
  for (year, is_news) in [(15_600, false), (15_900, true), (16_200, true), (16_500, false)] {
    look_back(tab, year)
    expect (text_of(tab, "#news") == "A lake has burst, and let go 4,300 km³.") == is_news
  }

  look_back(tab, 0)
  expect text_of(tab, "#lakes") == "0 km³"
}

// The year on show, and whether it's the past.
fn on_show(tab: BrowserTab) -> (Int, Bool) {
  wait(250ms)
  (year_of(tab), tab.is_visible("Back to the present"))
}

// Drags the slider to a year, while the timeline shows its first 18,000.
fn drag_slider(tab: BrowserTab, year: Int) {
  width = tab.bounding_box(css(".track")).width
  tab.point_at(css(".track"), width / 10.0, 10.0)
  tab.pointer_down()
  tab.point_at(css(".track"), width * F64(year) / 18_000.0, 10.0)
  tab.pointer_up()
}

test "the newest survey can be looked back at by its mark, the pointer or a key" {
  set_time_limit(600s)
  tab = open_page(width: 1000, height: 700)
  pause_in(tab, 15_900)
  tab.click(css(".mark"))
  expect on_show(tab) == (15_900, false)

  pause_in(tab, 16_100)
  past = (15_900, true)
  now = (16_100, false)
  tab.click(css(".mark"))
  expect on_show(tab) == past
  tab.click("Back to the present")
  expect on_show(tab) == now

  for beyond in [16_200, 17_700] {
    drag_slider(tab, 15_900)
    expect on_show(tab) == past
    drag_slider(tab, beyond)
    expect on_show(tab) == now
  }

  tab.press_in(slider, "left")
  expect on_show(tab) == past
  tab.press_in(slider, "right")
  expect on_show(tab) == now
}

// These years are on a survey and between two, as the timeline fills, stretches and forgets.
test "the slider steps through every kept survey before the present, and then returns to it" {
  set_time_limit(900s)
  tab = open_page()
  tab.click("Warm")
  for now in [1200, 1300, 17_900, 18_000, 18_100, 60_700] {
    pause_in(tab, now)
    newest = now / 300 * 300
    earlier = List.filled_by(201, k => newest - 300 * k).filter(year => 0 <= year < now)

    // Going further than the present mustn't make the way back any longer.
    for key in ["right", "right", "end"] {
      tab.press_in(slider, key)
      expect on_show(tab) == (now, false)
    }

    for year in earlier {
      tab.press_in(slider, "left")
      expect on_show(tab) == (year, true)
    }

    look_back(tab, earlier[0])
    tab.press_in(slider, "right")
    expect on_show(tab) == (now, false)
  }
}

test "the lake in the things to try can be made and burst, just as it says" {
  set_time_limit(600s)
  tab = open_paused_world()
  set_brush(tab, widest)
  hold_at(tab, 68.0, 41.0, 2s)
  set_brush(tab, 16)
  tab.click("Melt")
  hold_at(tab, 68.0, 41.0, 1s)
  wait(1s)
  expect text_of(tab, "#probe").starts_with("A lake, ") and number_in(tab, "#lakes") > 100_000
  expect not text_of(tab, "#news").contains("burst")

  for button in ["Warm", "Play"] { tab.click(button) }
  wait(3s)
  expect text_of(tab, "#news").starts_with("A lake has burst") and tab.count(css(".mark")) > 0
}

// The color in the slice, at a share of the way across it and down it.
fn slice_color(tab: BrowserTab, across: F64, down: F64) -> TestColor {
  box = tab.bounding_box(css("#slice"))
  tab.color_at(css("#slice"), across * box.width, down * box.height)
}

fn is_soft_rock(color: TestColor) -> Bool { color.r > 130 and color.r > color.b + 50 }

test "the slice and the view of the deep rock show a hollow under the ice, and a bulge beside it" {
  set_time_limit(600s)
  tab = open_world()
  expect is_soft_rock(slice_color(tab, 0.3, 0.8))
  expect look_of(slice_color(tab, 0.65, 0.38)) == :water

  tab.click("Fast")
  wait(7s)
  tab.click("Deep rock")
  look(tab)
  expect look_of(slice_color(tab, 0.3, 0.2)) == :ice
    and look_of(slice_color(tab, 0.3, 0.42)) == :ice
  expect not is_soft_rock(slice_color(tab, 0.3, 0.8)) and is_soft_rock(slice_color(tab, 0.3, 0.94))
  expect look_of(slice_color(tab, 0.01, 0.52)) == :water

  // The bulge lifts the soft rock above where it lies under the eastern land.
  expect is_soft_rock(slice_color(tab, 0.46, 0.717))
    and not is_soft_rock(slice_color(tab, 0.82, 0.717))

  (hollow, bulge, far) =
    (map_color(tab, 66.0, 36.0), map_color(tab, 56.0, 72.0), map_color(tab, 190.0, 40.0))
  expect hollow.b > hollow.r + 80 and bulge.r > bulge.b + 60 and far.r + far.b < 200

  // Pale motes show the rock's flow, in both views.
  expect any k in 0..80 { map_color(tab, 40.0 + F64(k) * 0.4, 68.0).g > 140 }
  expect any k in 0..80 {
    slice_color(tab, 0.04 + F64(k % 20) * 0.01, 0.91 + F64(k / 20) * 0.02).b > 90
  }
}

// Puts the slice along the gulf's row. Both pins are at sea, so no route is drawn.
fn slice_through_gulf(tab: BrowserTab) {
  drag_pin(tab, "A", 3.5, 76.5)
  drag_pin(tab, "B", 220.5, 76.5)
}

fn is_slice_water(color: TestColor) -> Bool { color.g > 140 and color.b > color.r + 50 }

test "a lake far above the sea is full in the slice, and darker on the map where it's deep" {
  set_time_limit(600s)
  tab = open_paused_world()
  set_brush(tab, widest)
  slice_through_gulf(tab)
  draw_sea_down(tab, -181)
  look(tab)

  // These rows are at about -20 m and -100 m. The lake is at -58 m, and the sea is below them all.
  gulf = 92.5 / F64(grid.width)
  expect [0.379, 0.41].map(down => is_slice_water(slice_color(tab, gulf, down))) == [false, true]
  expect not is_slice_water(slice_color(tab, 0.01, 0.41))

  // The first is 91 m deep, and the second 8 m.
  expect map_color(tab, 94.5, 76.5).g < map_color(tab, 97.5, 76.5).g - 15
}

// Colors from all over the gulf in the slice, and from shore to shore on the map. Dry land is
// colored by its height above the sea, so on the map it's none.
fn picture_of_gulf(tab: BrowserTab) -> List<TestColor?> {
  look(tab)
  in_slice = List.filled_by(36, k => {
    some(slice_color(tab, (88.5 + F64(k % 12)) / F64(grid.width), 0.385 + F64(k / 12) * 0.016))
  })

  on_map = List.filled_by(52, k => {
    color = map_color(tab, 88.0 + F64(k) * 0.25, 76.5)
    if color.g > color.r + 25 { some(color) } else { none }
  })

  in_slice + on_map
}

// Waves move a color a little from one frame to the next.
fn are_alike(a: TestColor?, b: TestColor?) -> Bool {
  if (a, b) is (some(first), some(second)) { return (first.g - second.g).abs() <= 12 }
  a == b
}

test "the sea's level changes nothing in how a lake is drawn" {
  set_time_limit(600s)
  tab = open_paused_world()
  set_brush(tab, widest)
  tab.click("Old shorelines")
  slice_through_gulf(tab)
  draw_sea_down(tab, -70)
  before = picture_of_gulf(tab)
  draw_sea_down(tab, -215)
  after = picture_of_gulf(tab)
  expect List.filled_by(before.size, k => k).filter(k => not are_alike(before[k], after[k])) == []
}

// The meters of water and of ice in a lake that has both, by the pointer's words.
fn water_and_ice(words: Str) -> (Int, Int)? {
  if not (words.starts_with("A lake, ") and words.contains(" m of it ice")) { return none }
  [depth, ice, ..] = numbers_in(words) else panic("it doesn't say how deep")
  (depth - ice, ice)
}

// What's at each hundredth of the slice's height in this column, from the top to above the ground.
fn looks_down(tab: BrowserTab, x: F64) -> List<Look> {
  List.filled_by(30, k => {
    color = slice_color(tab, x / F64(grid.width), F64(k) * 0.01)
    if is_slice_water(color) { :water } else if look_of(color) == :ice { :ice } else { :other }
  })
}

// Whether the slice has water on top, and ice all the way down from there.
fn shows_ice_under_water(looks: [Look]) -> Bool {
  top = looks.find(:ice) else return false
  looks[..top].has(:water) and looks[top..].count(look => look != :ice) <= 2
}

// Whether the map has a floe's white anywhere in the middle of a cell.
fn has_floe(tab: BrowserTab, x: F64, y: F64) -> Bool {
  any k in 0..9 {
    map_color(tab, x + F64(k % 3 - 1) * 0.3, y + F64(k / 3 - 1) * 0.3).r > 170
  }
}

test "a pond on an ice sheet is thin water on unbroken ice, and has no floes" {
  set_time_limit(600s)
  tab = open_world()
  pause_in(tab, 10_200)
  drag_pin(tab, "A", 60.5, 35.5)
  drag_pin(tab, "B", 120.5, 35.5)
  tab.click("Melt")
  hold_at(tab, 66.5, 35.5, 250ms)
  look(tab)
  (water, ice) = water_and_ice(text_of(tab, "#probe")) else panic("there's no pond")
  expect ice > 1000 and 0 < water < ice / 10

  looks = looks_down(tab, 66.5)
  expect shows_ice_under_water(looks) and looks.count(look => look == :water) <= 3
  expect look_of(slice_color(tab, 66.5 / F64(grid.width), 0.44)) == :ice
  for x in [65.5, 66.5, 67.5] {
    expect is_lake_green(map_color(tab, x, 36.5)) and not has_floe(tab, x, 36.5)
  }
}

test "right across a lake in the ice, only ice that floats is drawn as floes" {
  set_time_limit(600s)
  tab = open_paused_world()
  set_brush(tab, widest)
  drag_pin(tab, "A", 3.5, 41.5)
  drag_pin(tab, "B", 220.5, 41.5)
  hold_at(tab, 68.5, 41.5, 2s)
  set_brush(tab, 16)
  tab.click("Melt")
  hold_at(tab, 68.5, 41.5, 1s)
  wait(1s)
  look(tab)

  var afloat = 0, aground = 0
  for column in 50..86 {
    x = F64(column) + 0.5
    (water, ice) = water_and_ice(words_at(tab, x, 41.5)) else continue
    looks = looks_down(tab, x)
    expect shows_ice_under_water(looks) == (ice > water) and looks.has(:ice) == (ice > water)

    // The map's shores wobble by up to half a cell, so it's only judged away from the change.
    if water > ice * 3 / 2 {
      expect has_floe(tab, x, 41.5)
      afloat += 1
    } else if ice > water * 3 / 2 {
      expect is_lake_green(map_color(tab, x, 41.5))
      aground += 1
    }
  }

  expect afloat > 10 and aground > 3
}

// Whether there's a mammoth's brown anywhere in a patch of the map, 16 cells by 12.
fn has_mammoth_around(tab: BrowserTab, x: F64, y: F64) -> Bool {
  any k in 0..48 {
    color = map_color(tab, x - 7.0 + F64(k % 8) * 2.0, y - 6.0 + F64(k / 8) * 2.0)
    color.g < 100 and color.r > color.g + 25 and color.r < 170 and color.g > color.b
  }
}

test "the mammoths cross from A to B once there's a bridge" {
  set_time_limit(600s)
  tab = open_world()
  tab.click("Old shorelines")
  look(tab)
  expect has_mammoth_around(tab, 116.0, 54.0) and not has_mammoth_around(tab, 170.0, 64.0)

  tab.click("Fast")
  wait(7500ms)
  look(tab)
  expect has_mammoth_around(tab, 170.0, 64.0) and not has_mammoth_around(tab, 116.0, 54.0)
}

test "a herd that's buried with A isn't seen at B, and comes back wherever A is dry" {
  set_time_limit(600s)
  tab = open_world()
  tab.click("Old shorelines")
  hold_at(tab, 112.5, 50.5, 500ms)
  wait(3s)
  look(tab)
  expect text_of(tab, "#verdict") == "A is under the ice"
  expect not has_mammoth_around(tab, 170.0, 64.0) and not has_mammoth_around(tab, 116.0, 54.0)

  for button in ["Pause", "Melt"] { tab.click(button) }
  set_brush(tab, widest)
  hold_at(tab, 112.5, 50.5, 500ms)
  drag_pin(tab, "A", 62.5, 72.5)
  tab.click("Play")
  wait(3s)
  look(tab)
  expect has_mammoth_around(tab, 62.0, 72.0) and not has_mammoth_around(tab, 170.0, 64.0)
}

// How many pixels are lit up along a line of open ocean, north of the eastern land.
fn count_wisps(tab: BrowserTab) -> Int {
  List.filled_by(60, k => map_color(tab, 150.0 + F64(k) * 0.4, 8.0)).count(color => color.g > 90)
}

test "wisps cross the ocean while the brush is making ice" {
  set_time_limit(600s)
  tab = open_world()
  tab.click("Pause")
  expect count_wisps(tab) == 0

  point_to(tab, 180.0, 36.0)
  tab.pointer_down()
  look(tab)
  expect count_wisps(tab) > 0
}

test "the map names its places, says what's happening, and describes what's under the pointer" {
  set_time_limit(600s)
  tab = open_world()
  expect tab.is_visible("The Hollow") and tab.count(css("#probe")) == 0
  expect text_of(tab, "#news") == "The ice is growing, and drawing down the sea."

  point_to(tab, 50.0, 81.0)
  wait(250ms)
  expect text_of(tab, "#probe").contains("m below the sea but cut off from it")
  point_to(tab, 60.0, 32.0)
  wait(250ms)
  expect text_of(tab, "#probe").starts_with("Ice, ")
}

test "thin ice is less than 1 m thick, and still covers a pin" {
  set_time_limit(600s)
  tab = open_paused_world()
  expect words_at(tab, 91.5, 33.5) == "Ice, less than 1 m thick."
  drag_pin(tab, "B", 91.5, 33.5)
  expect text_of(tab, "#verdict") == "B is under the ice"
}

test "the keys work the controls, and starting over forgets the past" {
  set_time_limit(600s)
  tab = open_page()
  for key in ["m", "w", "f", "r", "s"] { tab.press(key) }
  expect ["Melt", "Warm", "Fast"].all(button => tab.attribute(button, "aria-pressed") == "true")
  expect tab.is_checked("Deep rock") and not tab.is_checked("Old shorelines")
  tab.click("Keys")
  expect tab.is_visible("Pause or play")
  tab.click("Close")

  wait(2s)
  expect text_of(tab, "#ice") == "0 km³"
  tab.click("Start over")
  tab.press("p")
  wait(1s)
  expect text_of(tab, "#year") == "Year 1,000" and number_in(tab, "#ice") > 0
}

test "the page fits a phone, where a finger paints ice" {
  set_time_limit(600s)
  tab = open_paused_touch_screen(390, 800)
  expect not tab.overflows_horizontally(css("html"))

  ice = number_in(tab, "#ice")
  tab.finger_down(css(".sheet"), 325.0, 60.0)
  wait(1s)
  tab.finger_up()
  wait(250ms)
  expect number_in(tab, "#ice") > ice + 100_000
}

// Where the map and the timeline are. A phone's page scrolls, so they're measured from its top.
fn layout(tab: BrowserTab) -> List<BoundingBox> {
  top = tab.bounding_box(css("main")).y
  tab.bounding_boxes(css(".sheet, .timeline, .track"))
    .map(box => BoundingBox { ..box, y: box.y - top })
}

test "the map and the timeline stay put as the line changes, however wide the window is" {
  set_time_limit(600s)
  tab = open_paused_world()
  for width in [320, 390, 600, 761, 1000, 1100, 1280, 1600] {
    tab.resize(width, 800)
    drag_pin(tab, "B", 170.5, 64.5)
    expect text_of(tab, "#verdict") == parted
    before = layout(tab)

    drag_pin(tab, "B", 36.5, 92.5)
    expect text_of(tab, "#verdict").ends_with("at least 1,200 years") and layout(tab) == before
    for (year, ending) in [(900, "at least 900 years"), (0, "apart on foot")] {
      look_back(tab, year)
      expect text_of(tab, "#verdict").ends_with(ending) and layout(tab) == before
      expect not tab.overflows_horizontally(css("html")) and not tab.is_visible("Flood")
    }

    tab.click("Back to the present")
    expect tab.is_visible("Flood") == (width > 760)
  }
}

// Where the pins and the brush are, and whether ice is being made.
fn doings(tab: BrowserTab) -> (List<BoundingBox>, Bool) {
  wait(250ms)
  ice = number_in(tab, "#ice")
  wait(250ms)
  (tab.bounding_boxes(css(".pin, .ring")), number_in(tab, "#ice") > ice)
}

test "whatever one finger is doing on the map, a second changes nothing" {
  set_time_limit(600s)
  tab = open_paused_touch_screen(1000, 700)
  sheet = css(".sheet")
  for first in [css(".name", text: "Eastmark"), "Place A"] {
    for second in [css(".name", text: "Salt Pan"), "Place B"] {
      touch(tab, first, 1)
      before = doings(tab)
      expect before.1 == (first != "Place A")

      touch(tab, second, 2)
      expect doings(tab) == before
      tab.finger_move(sheet, 300.0, 250.0, finger: 2)
      expect doings(tab) == before
      tab.finger_up(finger: 2)
      expect doings(tab) == before

      // The first finger still has hold, until it lets go.
      tab.finger_move(sheet, if second == "Place B" { 350.0 } else { 400.0 }, 150.0)
      expect doings(tab).0 != before.0
      tab.finger_up()
      expect not doings(tab).1
    }
  }
}

// Puts a finger on the map, in the middle of a pin or a name.
fn touch(tab: BrowserTab, target: Str, finger: Int) {
  (box, sheet) = (tab.bounding_box(target), tab.bounding_box(css(".sheet")))
  (x, y) = (box.x + box.width / 2.0 - sheet.x, box.y + box.height / 2.0 - sheet.y)
  tab.finger_down(css(".sheet"), x, y, finger: finger)
}

// What the page says of the world, and where its pins and its brush are.
fn outcome(tab: BrowserTab) -> (Text, List<BoundingBox>) {
  wait(250ms)
  (text_of(tab, "#probe, #verdict, .figures dd"), tab.bounding_boxes(css(".pin, .ring")))
}

test "the keys do to the map just what the pointer does" {
  set_time_limit(600s)
  tab = open_paused_world()
  set_brush(tab, widest)
  drag_pin(tab, "A", 113.5, 55.5)
  point_to(tab, 71.5, 46.5)
  looking = outcome(tab)
  tab.pointer_down()
  wait(500ms)
  point_to(tab, 71.5, 44.5)
  wait(500ms)
  tab.pointer_up()
  frozen = outcome(tab)
  tab.key_down("shift")
  hold_at(tab, 71.5, 44.5, 250ms)
  tab.key_up("shift")
  melted = outcome(tab)
  expect looking.0 != frozen.0 and frozen.0 != melted.0
  tab.close()

  // A starts at column 116, row 54, and the brush at column 68, row 42.
  keys = open_paused_world()
  set_brush(keys, widest)
  for key in ["left", "shift+left", "shift+down"] { keys.press_in("Place A", key) }
  keys.press("shift+tab")
  for key in ["right", "shift+right", "down", "down"] { keys.press(key) }
  expect outcome(keys) == looking

  keys.key_down("space")
  wait(250ms)
  keys.key_repeat("space")
  wait(250ms)
  keys.press("up")
  wait(500ms)
  keys.key_up("space")
  expect outcome(keys) == frozen
  for key in ["shift", "space"] { keys.key_down(key) }
  wait(250ms)
  for key in ["space", "shift"] { keys.key_up(key) }
  expect outcome(keys) == melted
}

test "the brush is put away when the focus leaves, unless a pointer has taken it" {
  set_time_limit(600s)
  tab = open_paused_world()
  set_brush(tab, widest)
  tab.focus(css("#map"))
  tab.key_down("space")
  expect doings(tab).1
  tab.press("tab")
  expect not doings(tab).1 and tab.count(css(".ring")) == 0
  tab.key_up("space")

  tab.focus(css("#map"))
  point_to(tab, 186.0, 40.0)
  tab.pointer_down()
  expect doings(tab).1
}
