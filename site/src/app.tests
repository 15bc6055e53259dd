// The page as a whole. The tests of its parts are in page_tests/, and the helpers that they all
// share are in viewer.tests.
import test_tabs { BoundingBox, BrowserTab, TestColor, css, wait }
import ./viewer {
  drag_pin, hold_at, ice_at, is_chosen, is_lake_green, look, look_back, look_of, map_color,
  number_in, on_show, open_page, open_paused_touch_screen, open_paused_world, open_world, parted,
  pause_in, point_to, seen_at, set_brush, slice_color, text_of, widest, words_at,
}

with test_tabs

// ## What it shows

test "the first screen has ice, woods, a dry basin, and a sea that's paler where it's shallow" {
  set_time_limit(600s)
  tab = open_world()
  expect seen_at(tab, 60.0, 32.0) == :ice
  expect seen_at(tab, 36.0, 92.0) == :plants
  expect seen_at(tab, 50.0, 81.0) == :bare
  expect seen_at(tab, 145.0, 57.0) == :water and seen_at(tab, 120.0, 5.0) == :water
  expect map_color(tab, 145.0, 57.0).g > map_color(tab, 120.0, 5.0).g + 50
}

test "the map names its places, says what's happening, and describes what's under the pointer" {
  set_time_limit(600s)
  tab = open_world()
  expect tab.is_visible("The Hollow") and tab.count(css("#probe")) == 0
  expect text_of(tab, "#news") == "The ice is growing, and drawing down the sea."

  point_to(tab, 50.0, 81.0)
  wait(250ms)
  expect text_of(tab, "#probe").contains("m below the sea but cut off from it")
  point_to(tab, 60.0, 32.0)
  wait(250ms)
  expect text_of(tab, "#probe").starts_with("Ice, ")
}

test "an ice age drains the strait and strands a lake, and its thaw floods the hollow" {
  set_time_limit(600s)
  tab = open_world()
  tab.click("Old shorelines")
  tab.click("Fast")
  wait(6s)
  look(tab)
  expect seen_at(tab, 70.0, 46.0) == :ice and seen_at(tab, 145.0, 53.0) == :plants
  expect is_lake_green(map_color(tab, 92.0, 73.0))

  // The last of the sheet floats, and breaks into floes with water between them.
  wait(3500ms)
  look(tab)
  floes = List.filled_by(30, k => map_color(tab, 58.0 + F64(k) * 0.5, 33.0))
  expect floes.any(color => color.r > 200) and floes.any(color => color.r < 170)

  wait(500ms)
  look(tab)
  expect seen_at(tab, 70.0, 46.0) == :water and seen_at(tab, 145.0, 53.0) == :water
}

fn is_soft_rock(color: TestColor) -> Bool { color.r > 130 and color.r > color.b + 50 }

test "the slice and the view of the deep rock show a hollow under the ice, and a bulge beside it" {
  set_time_limit(600s)
  tab = open_world()
  expect is_soft_rock(slice_color(tab, 0.3, 0.8))
  expect look_of(slice_color(tab, 0.65, 0.38)) == :water

  tab.click("Fast")
  wait(7s)
  tab.click("Deep rock")
  look(tab)
  expect look_of(slice_color(tab, 0.3, 0.2)) == :ice
    and look_of(slice_color(tab, 0.3, 0.42)) == :ice
  expect not is_soft_rock(slice_color(tab, 0.3, 0.8)) and is_soft_rock(slice_color(tab, 0.3, 0.94))
  expect look_of(slice_color(tab, 0.01, 0.52)) == :water

  // The bulge lifts the soft rock above where it lies under the eastern land.
  expect is_soft_rock(slice_color(tab, 0.46, 0.717))
    and not is_soft_rock(slice_color(tab, 0.82, 0.717))

  (hollow, bulge, far) =
    (map_color(tab, 66.0, 36.0), map_color(tab, 56.0, 72.0), map_color(tab, 190.0, 40.0))
  expect hollow.b > hollow.r + 80 and bulge.r > bulge.b + 60 and far.r + far.b < 200

  // Pale motes show the rock's flow, in both views.
  expect any k in 0..80 { map_color(tab, 40.0 + F64(k) * 0.4, 68.0).g > 140 }
  expect any k in 0..80 {
    slice_color(tab, 0.04 + F64(k % 20) * 0.01, 0.91 + F64(k / 20) * 0.02).b > 90
  }
}

test "the example in README.md goes as it says" {
  set_time_limit(900s)
  tab = open_paused_world()
  set_brush(tab, widest)
  hold_at(tab, 68.5, 41.5, 2s)
  look(tab)
  expect seen_at(tab, 68.0, 46.0) == :ice and -130 < number_in(tab, "#sea-level") < -90
  expect tab.has_text(css("#verdict"), "are joined") and is_chosen(tab, "Still")

  pause_in(tab, 10_000)
  expect number_in(tab, "#hollow") < -500 and number_in(tab, "#bulge") > 100

  tab.click("Warm")
  pause_in(tab, 14_000)
  expect text_of(tab, "#ice") == "0 km³" and text_of(tab, "#verdict") == parted
  expect words_at(tab, 68.5, 41.5).starts_with("Sea, ")

  pause_in(tab, 30_000)
  expect words_at(tab, 68.5, 41.5).starts_with("Land, ")
}

// ## The controls

test "time passes at the chosen pace, and a warm climate leaves a hollow but no ice" {
  set_time_limit(600s)
  tab = open_page()
  wait(4s)
  tab.click("Pause")
  wait(2s)
  expect text_of(tab, "#year") == "Year 3,000"

  tab.click("Warm")
  tab.click("Fast")
  wait(2s)
  expect text_of(tab, "#year") == "Year 6,000" and text_of(tab, "#ice") == "0 km³"
  expect number_in(tab, "#hollow") < -20 and number_in(tab, "#bulge") > 0
}

test "Still keeps ice that's painted in the east, while Cold melts it and snows in the west" {
  set_time_limit(600s)
  climate = each("Still", "Cold")
  tab = open_paused_world()
  hold_at(tab, 180.5, 45.5, 1s)
  tab.click(climate)
  pause_in(tab, 3000)
  if climate == "Still" {
    expect ice_at(tab, 180.5, 45.5) > 1200
  } else {
    expect ice_at(tab, 180.5, 45.5) == 0 and ice_at(tab, 60.5, 32.5) > 500
  }
}

test "going back to Cycle calls off the first thaw, and so keeps the bridge" {
  set_time_limit(600s)
  goes_back = each(false, true)
  tab = open_page()
  pause_in(tab, 15_000)
  if goes_back {
    for button in ["Still", "Cycle"] {
      tab.click(button)
      wait(250ms)
    }
  }

  pause_in(tab, 22_000)
  if goes_back {
    expect number_in(tab, "#ice") > 1_300_000
    expect text_of(tab, "#verdict").ends_with("and have been for at least 15,400 years")
  } else {
    expect text_of(tab, "#ice") == "0 km³" and text_of(tab, "#verdict") == parted
  }
}

test "the keys work the controls, and starting over forgets the past" {
  set_time_limit(600s)
  tab = open_page()
  for key in ["m", "w", "f", "r", "s"] { tab.press(key) }
  expect ["Melt", "Warm", "Fast"].all(button => is_chosen(tab, button))
  expect tab.is_checked("Deep rock") and not tab.is_checked("Old shorelines")
  tab.click("Keys")
  expect tab.is_visible("Pause or play")
  tab.click("Close")

  wait(2s)
  expect text_of(tab, "#ice") == "0 km³"
  tab.click("Start over")
  tab.press("p")
  wait(1s)
  expect text_of(tab, "#year") == "Year 1,000" and number_in(tab, "#ice") > 0
}

test "starting over plays the cycle in the present, and keeps the tool, the view and the pins" {
  set_time_limit(600s)
  tab = open_paused_world()
  for button in ["Melt", "Warm", "Deep rock"] { tab.click(button) }
  drag_pin(tab, "B", 76.5, 54.5)
  look_back(tab, 600)
  tab.click("Start over")

  // A world starts in year 1,000, and this one has played for a frame.
  expect on_show(tab) == (1100, false)
  expect ["Cycle", "Play", "Melt"].all(button => is_chosen(tab, button))
  expect tab.is_checked("Deep rock")
  expect text_of(tab, "#verdict").starts_with("A and B are joined by land, 600 km apart on foot")
}

// ## The GPU

test "a browser with no GPU is told so" {
  tab = open_page()
  expect tab.is_visible("This page needs WebGPU.")
}

test "the map comes back after the GPU is lost" {
  set_time_limit(600s)
  tab = open_world()
  tab.lose_gpu(missing_for: 1s)
  wait(1s)
  tab.set_gpu_drawing(true)
  wait(2s)
  expect seen_at(tab, 60.0, 32.0) == :ice and seen_at(tab, 145.0, 57.0) == :water
}

// The GPU is lost after 1 second, and the page has it again by 5 seconds.
test "the world outlasts a lost GPU, whichever frames the page misses" {
  set_time_limit(600s)
  (hidden_at, shown_at) = each((0, 2), (0, 8), (2, 8), (6, 8))
  tab = open_world()
  tab.click("Pause")
  hold_at(tab, 186.0, 40.0, 500ms)
  for second in 0..=8 {
    if second == hidden_at { tab.hide() }
    if second == 1 { tab.lose_gpu(missing_for: 3s) }
    if second == shown_at { tab.show() }
    wait(1s)
  }

  look(tab)
  expect seen_at(tab, 186.0, 40.0) == :ice and seen_at(tab, 120.0, 5.0) == :water

  tab.click("Play")
  wait(1s)
  expect text_of(tab, "#year") == "Year 1,700"
}

// ## The window

test "the page fits a phone, where a finger paints ice" {
  set_time_limit(600s)
  tab = open_paused_touch_screen(390, 800)
  expect not tab.overflows_horizontally(css("html"))

  ice = number_in(tab, "#ice")
  tab.finger_down(css(".sheet"), 325.0, 60.0)
  wait(1s)
  tab.finger_up()
  wait(250ms)
  expect number_in(tab, "#ice") > ice + 100_000
}

// Where the map and the timeline are. A phone's page scrolls, so they're measured from its top.
fn layout(tab: BrowserTab) -> List<BoundingBox> {
  top = tab.bounding_box(css("main")).y
  tab.bounding_boxes(css(".sheet, .timeline, .track"))
    .map(box => BoundingBox { ..box, y: box.y - top })
}

test "the map and the timeline stay put as the line changes, however wide the window is" {
  set_time_limit(600s)
  tab = open_paused_world()
  for width in [320, 390, 600, 761, 1000, 1100, 1280, 1600] {
    tab.resize(width, 800)
    drag_pin(tab, "B", 170.5, 64.5)
    expect text_of(tab, "#verdict") == parted
    before = layout(tab)

    drag_pin(tab, "B", 36.5, 92.5)
    expect text_of(tab, "#verdict").ends_with("at least 1,200 years") and layout(tab) == before
    for (year, ending) in [(900, "at least 900 years"), (0, "apart on foot")] {
      look_back(tab, year)
      expect text_of(tab, "#verdict").ends_with(ending) and layout(tab) == before
      expect not tab.overflows_horizontally(css("html")) and not tab.is_visible("Flood")
    }

    tab.click("Back to the present")
    expect tab.is_visible("Flood") == (width > 760)
  }
}
