// Lakes on the map and in the slice.
import test_tabs { BrowserTab, TestColor, css, wait }
import ../rules/grid
import ../viewer {
  Look, drag_pin, hold_at, is_lake_green, look, look_of, map_color, number_in, numbers_in,
  open_paused_world, open_world, pause_in, set_brush, slice_color, text_of, widest, words_at,
}

with test_tabs

// ## Lakes that the sea has left

// Holds the brush on The Hollow until the sea is at this level or below it.
fn draw_sea_down(tab: BrowserTab, meters: Int) {
  while number_in(tab, "#sea-level") > meters { hold_at(tab, 60.5, 40.5, 250ms) }
}

test "the gulf stays a lake of one depth as the sea falls, and is sea again when it comes back" {
  set_time_limit(600s)
  tab = open_paused_world()
  set_brush(tab, widest)
  for (level, salt_pan) in [(-70, "Dry land, "), (-120, "Land, "), (-181, "Land, ")] {
    draw_sea_down(tab, level)
    expect words_at(tab, 94.5, 76.5) == "A lake, 91 m deep."
    expect words_at(tab, 50.0, 81.0).starts_with(salt_pan)
    look(tab)
    expect is_lake_green(map_color(tab, 94.5, 76.5))
    expect tab.has_text(css("#verdict"), "A and B are joined")
  }

  drag_pin(tab, "B", 94.5, 76.5)
  expect text_of(tab, "#verdict") == "B is under a lake"

  tab.click("Melt")
  hold_at(tab, 60.5, 40.5, 4s)
  expect number_in(tab, "#sea-level").abs() <= 2

  // The lakes that the meltwater has filled keep the sea a little lower than it was.
  expect words_at(tab, 94.5, 76.5) == "Sea, 147 m deep."
}

test "the gulf's lake closes over a click of ice that's melted again, while time stands still" {
  set_time_limit(600s)
  tab = open_world()
  pause_in(tab, 11_000)
  set_brush(tab, 4)
  hold_at(tab, 94.5, 76.5, 0s)
  expect words_at(tab, 94.5, 76.5).starts_with("Ice, ")

  tab.click("Melt")
  hold_at(tab, 94.5, 76.5, 0s)
  words = words_at(tab, 94.5, 76.5)
  expect words.starts_with("A lake, ") and numbers_in(words)[0] > 15
  look(tab)
  expect is_lake_green(map_color(tab, 94.5, 76.5))

  drag_pin(tab, "A", 94.5, 76.5)
  expect text_of(tab, "#verdict") == "A is under a lake" and text_of(tab, "#year") == "Year 11,000"
}

// Puts the slice along the gulf's row. Both pins are at sea, so no route is drawn.
fn slice_through_gulf(tab: BrowserTab) {
  drag_pin(tab, "A", 3.5, 76.5)
  drag_pin(tab, "B", 220.5, 76.5)
}

fn is_slice_water(color: TestColor) -> Bool { color.g > 140 and color.b > color.r + 50 }

test "a lake far above the sea is full in the slice, and darker on the map where it's deep" {
  set_time_limit(600s)
  tab = open_paused_world()
  set_brush(tab, widest)
  slice_through_gulf(tab)
  draw_sea_down(tab, -181)
  look(tab)

  // These rows are at about -20 m and -100 m. The lake is at -58 m, and the sea is below them all.
  gulf = 92.5 / F64(grid.width)
  expect [0.379, 0.41].map(down => is_slice_water(slice_color(tab, gulf, down))) == [false, true]
  expect not is_slice_water(slice_color(tab, 0.01, 0.41))

  // The first is 91 m deep, and the second 8 m.
  expect map_color(tab, 94.5, 76.5).g < map_color(tab, 97.5, 76.5).g - 15
}

// Colors from all over the gulf in the slice, and from shore to shore on the map. Dry land is
// colored by its height above the sea, so on the map it's none.
fn picture_of_gulf(tab: BrowserTab) -> List<TestColor?> {
  look(tab)
  in_slice = List.filled_by(36, k => {
    some(slice_color(tab, (88.5 + F64(k % 12)) / F64(grid.width), 0.385 + F64(k / 12) * 0.016))
  })

  on_map = List.filled_by(52, k => {
    color = map_color(tab, 88.0 + F64(k) * 0.25, 76.5)
    if color.g > color.r + 25 { some(color) } else { none }
  })

  in_slice + on_map
}

// Waves move a color a little from one frame to the next.
fn are_alike(a: TestColor?, b: TestColor?) -> Bool {
  if (a, b) is (some(first), some(second)) { return (first.g - second.g).abs() <= 12 }
  a == b
}

test "the sea's level changes nothing in how a lake is drawn" {
  set_time_limit(600s)
  tab = open_paused_world()
  set_brush(tab, widest)
  tab.click("Old shorelines")
  slice_through_gulf(tab)
  draw_sea_down(tab, -70)
  before = picture_of_gulf(tab)
  draw_sea_down(tab, -215)
  after = picture_of_gulf(tab)
  expect List.filled_by(before.size, k => k).filter(k => not are_alike(before[k], after[k])) == []
}

// ## Lakes on the ice

test "the lake in the things to try can be made and burst, just as it says" {
  set_time_limit(600s)
  tab = open_paused_world()
  set_brush(tab, widest)
  hold_at(tab, 68.0, 41.0, 2s)
  set_brush(tab, 16)
  tab.click("Melt")
  hold_at(tab, 68.0, 41.0, 1s)
  wait(1s)
  expect text_of(tab, "#probe").starts_with("A lake, ") and number_in(tab, "#lakes") > 100_000
  expect not text_of(tab, "#news").contains("burst")

  for button in ["Warm", "Play"] { tab.click(button) }
  wait(3s)
  expect text_of(tab, "#news").starts_with("A lake has burst") and tab.count(css(".mark")) > 0
}

// The meters of water and of ice in a lake that has both, by the pointer's words.
fn water_and_ice(words: Str) -> (Int, Int)? {
  if not (words.starts_with("A lake, ") and words.contains(" m of it ice")) { return none }
  [depth, ice, ..] = numbers_in(words) else panic("it doesn't say how deep")
  (depth - ice, ice)
}

// What's at each hundredth of the slice's height in this column, from the top to above the ground.
fn looks_down(tab: BrowserTab, x: F64) -> List<Look> {
  List.filled_by(30, k => {
    color = slice_color(tab, x / F64(grid.width), F64(k) * 0.01)
    if is_slice_water(color) { :water } else if look_of(color) == :ice { :ice } else { :other }
  })
}

// Whether the slice has water on top, and ice all the way down from there.
fn shows_ice_under_water(looks: [Look]) -> Bool {
  top = looks.find(:ice) else return false
  looks[..top].has(:water) and looks[top..].count(look => look != :ice) <= 2
}

// Whether the map has a floe's white anywhere in the middle of a cell.
fn has_floe(tab: BrowserTab, x: F64, y: F64) -> Bool {
  any k in 0..9 {
    map_color(tab, x + F64(k % 3 - 1) * 0.3, y + F64(k / 3 - 1) * 0.3).r > 170
  }
}

test "a pond on an ice sheet is thin water on unbroken ice, and has no floes" {
  set_time_limit(600s)
  tab = open_world()
  pause_in(tab, 10_200)
  drag_pin(tab, "A", 60.5, 35.5)
  drag_pin(tab, "B", 120.5, 35.5)
  tab.click("Melt")
  hold_at(tab, 66.5, 35.5, 250ms)
  look(tab)
  (water, ice) = water_and_ice(text_of(tab, "#probe")) else panic("there's no pond")
  expect ice > 1000 and 0 < water < ice / 10

  looks = looks_down(tab, 66.5)
  expect shows_ice_under_water(looks) and looks.count(look => look == :water) <= 3
  expect look_of(slice_color(tab, 66.5 / F64(grid.width), 0.44)) == :ice
  for x in [65.5, 66.5, 67.5] {
    expect is_lake_green(map_color(tab, x, 36.5)) and not has_floe(tab, x, 36.5)
  }
}

test "right across a lake in the ice, only ice that floats is drawn as floes" {
  set_time_limit(600s)
  tab = open_paused_world()
  set_brush(tab, widest)
  drag_pin(tab, "A", 3.5, 41.5)
  drag_pin(tab, "B", 220.5, 41.5)
  hold_at(tab, 68.5, 41.5, 2s)
  set_brush(tab, 16)
  tab.click("Melt")
  hold_at(tab, 68.5, 41.5, 1s)
  wait(1s)
  look(tab)

  var afloat = 0, aground = 0
  for column in 50..86 {
    x = F64(column) + 0.5
    (water, ice) = water_and_ice(words_at(tab, x, 41.5)) else continue
    looks = looks_down(tab, x)
    expect shows_ice_under_water(looks) == (ice > water) and looks.has(:ice) == (ice > water)

    // The map's shores wobble by up to half a cell, so it's only judged away from the change.
    if water > ice * 3 / 2 {
      expect has_floe(tab, x, 41.5)
      afloat += 1
    } else if ice > water * 3 / 2 {
      expect is_lake_green(map_color(tab, x, 41.5))
      aground += 1
    }
  }

  expect afloat > 10 and aground > 3
}
