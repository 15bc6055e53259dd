// Looking back, and what the timeline shows of the past.
import test_tabs { BrowserTab, css, wait }
import ../rules/geography
import ../rules/grid
import ../rules/history { Span }
import ../viewer {
  drag_pin, hold_at, look, look_back, map_color, number_in, numbers_in, on_show, open_page,
  open_world, pause_in, seen_at, set_brush, slider, text_of, year_of,
}

with test_tabs

// ## Looking back

test "looking back shows the map and the figures as they were, and time waits" {
  set_time_limit(600s)
  tab = open_world()
  tab.click("Warm")
  wait(4s)
  look(tab)
  expect seen_at(tab, 60.0, 45.0) == :plants and text_of(tab, "#ice") == "0 km³"

  tab.type(slider, "900")
  wait(2s)
  look(tab)
  expect seen_at(tab, 60.0, 45.0) == :ice and number_in(tab, "#ice") > 50_000
  expect text_of(tab, "#year") == "Year 900"

  tab.click("Back to the present")
  wait(250ms)
  expect text_of(tab, "#year") == "Year 3,600"
}

// Drags the slider to a year, while the timeline shows its first 18,000.
fn drag_slider(tab: BrowserTab, year: Int) {
  width = tab.bounding_box(css(".track")).width
  tab.point_at(css(".track"), width / 10.0, 10.0)
  tab.pointer_down()
  tab.point_at(css(".track"), width * F64(year) / 18_000.0, 10.0)
  tab.pointer_up()
}

test "the newest survey can be looked back at by its mark, the pointer or a key" {
  set_time_limit(600s)
  tab = open_page(width: 1000, height: 700)
  pause_in(tab, 15_900)
  tab.click(css(".mark"))
  expect on_show(tab) == (15_900, false)

  pause_in(tab, 16_100)
  past = (15_900, true)
  now = (16_100, false)
  tab.click(css(".mark"))
  expect on_show(tab) == past
  tab.click("Back to the present")
  expect on_show(tab) == now

  for beyond in [16_200, 17_700] {
    drag_slider(tab, 15_900)
    expect on_show(tab) == past
    drag_slider(tab, beyond)
    expect on_show(tab) == now
  }

  tab.press_in(slider, "left")
  expect on_show(tab) == past
  tab.press_in(slider, "right")
  expect on_show(tab) == now
}

// These years are on a survey and between two, as the timeline fills, stretches and forgets.
test "the slider steps through every kept survey before the present, and then returns to it" {
  set_time_limit(900s)
  tab = open_page()
  tab.click("Warm")
  for now in [1200, 1300, 17_900, 18_000, 18_100, 60_700] {
    pause_in(tab, now)
    newest = now / 300 * 300
    earlier = List.filled_by(201, k => newest - 300 * k).filter(year => 0 <= year < now)

    // Going further than the present mustn't make the way back any longer.
    for key in ["right", "right", "end"] {
      tab.press_in(slider, key)
      expect on_show(tab) == (now, false)
    }

    for year in earlier {
      tab.press_in(slider, "left")
      expect on_show(tab) == (year, true)
    }

    look_back(tab, earlier[0])
    tab.press_in(slider, "right")
    expect on_show(tab) == (now, false)
  }
}

// ## Bridges, floods and shorelines

fn only_bridge(tab: BrowserTab) -> Span {
  words = text_of(tab, ".bridges li")
  [first, last] = numbers_in(words) else panic("there isn't just one bridge")
  expect words == "{first.with_commas()} to {last.with_commas()}"
  Span { first, last }
}

fn was_joined(tab: BrowserTab, year: Int) -> Bool {
  look_back(tab, year)
  tab.has_text(css("#verdict"), "are joined")
}

test "the timeline shows when the pins were joined, wherever they're moved afterward" {
  set_time_limit(600s)
  tab = open_page()
  tab.click("Fast")
  expect tab.count(css(".bridges li")) == 0
  wait(12s)
  tab.click("Pause")
  expect text_of(tab, "#year") == "Year 19,000"
  strait = only_bridge(tab)
  expect 4000 < strait.first < 9000 and 14_000 < strait.last < 17_000
  years = [strait.first - 300, strait.first, strait.last, strait.last + 300]
  expect years.map(year => was_joined(tab, year)) == [false, true, true, false]

  // The bar's ends are where the cursor stands in those years.
  bar = tab.bounding_box(css(".bridges li"))
  for (year, x) in [(strait.first, bar.x), (strait.last, bar.x + bar.width)] {
    expect was_joined(tab, year) and (tab.bounding_box(css(".cursor")).x - x).abs() < 2.0
  }

  // The nearest island was joined sooner, and the farthest never was.
  drag_pin(tab, "B", 122.0, 88.0)
  wait(1s)
  expect only_bridge(tab).first < strait.first
  drag_pin(tab, "B", 209.0, 95.0)
  wait(1s)
  expect tab.count(css(".bridges li")) == 0
}

test "the first thaw's flood is in the headline, and is marked on the timeline with its size" {
  set_time_limit(600s)
  tab = open_page()
  tab.click("Fast")
  wait(11s)
  tab.click("Pause")
  expect text_of(tab, "#year") == "Year 17,500" and tab.count(css(".mark")) == 1
  expect not text_of(tab, "#news").contains("burst")
  lakes = text_of(tab, "#lakes")

  tab.hover(css(".mark"))
  wait(1s)
  expect tab.texts(css("[role=tooltip]")) == ["A flood of 4,300 km³ in year 15,900"]

  tab.click(css(".mark"))
  wait(250ms)
  mark = tab.bounding_box(css(".mark"))
  expect text_of(tab, "#year") == "Year 15,900" and text_of(tab, "#lakes") != lakes
  expect (tab.bounding_box(css(".cursor")).x - mark.x - mark.width / 2.0).abs() < 2.0
  for (year, is_news) in [(15_600, false), (15_900, true), (16_200, true), (16_500, false)] {
    look_back(tab, year)
    expect (text_of(tab, "#news") == "A lake has burst, and let go 4,300 km³.") == is_news
  }

  look_back(tab, 0)
  expect text_of(tab, "#lakes") == "0 km³"
}

test "ice that pushes a lake aside makes a flood, which is marked at the next survey" {
  set_time_limit(600s)
  tab = open_world()
  pause_in(tab, 10_200)
  set_brush(tab, 8)
  hold_at(tab, 94.5, 76.5, 500ms)
  expect text_of(tab, "#news").starts_with("A lake has burst") and tab.count(css(".mark")) == 0

  pause_in(tab, 10_700)
  expect tab.count(css(".mark")) == 1
}

// Whether there's a red pixel within a cell and a half of the first eastern coast in this row.
fn has_red_at_first_coast(tab: BrowserTab, y: grid.Row) -> Bool {
  bedrock = geography.bedrock()
  var coast = 116
  while bedrock[grid.cell_at(coast, y)] >= 0 { coast += 1 }
  any k in -5..=5 {
    color = map_color(tab, F64(coast) + F64(k) * 0.3, F64(y) + 0.5)
    color.r > color.g + 70
  }
}

test "a falling sea leaves its first shoreline in red, which can be hidden" {
  set_time_limit(600s)
  tab = open_world()
  tab.click("Fast")
  wait(3s)
  tab.click("Pause")
  look(tab)
  expect has_red_at_first_coast(tab, 57)
  expect tab.count(css(".shores span")) == 4

  tab.click("Old shorelines")
  look(tab)
  expect not has_red_at_first_coast(tab, 57) and tab.count(css(".shores span")) == 0
}
