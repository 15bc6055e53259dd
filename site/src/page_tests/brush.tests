// Painting with the brush, by pointer, keys or finger.
import test_tabs { BoundingBox, BrowserTab, css, wait }
import ../rules/grid
import ../viewer {
  drag_pin, hold_at, ice_at, is_chosen, is_lake_green, look, look_back, map_color, number_in,
  open_paused_touch_screen, open_paused_world, open_world, parted, pause_in, point_to, seen_at,
  set_brush, slider, text_of, widest,
}

with test_tabs

// ## Painting

test "the brush piles ice where it's held, out of the sea, and melts it again" {
  set_time_limit(600s)
  tab = open_world()
  tab.click("Pause")
  wait(250ms)
  (level, ice) = (number_in(tab, "#sea-level"), number_in(tab, "#ice"))
  hold_at(tab, 186.0, 40.0, 2s)
  look(tab)
  expect seen_at(tab, 184.0, 50.0) == :ice and seen_at(tab, 180.0, 62.0) == :plants
  expect seen_at(tab, 185.0, 53.0) == :ice
  expect number_in(tab, "#sea-level") < level - 15 and number_in(tab, "#ice") > ice + 150_000
  expect is_chosen(tab, "Still")

  // The ring is round the pointer, and is as wide as the brush.
  (ring, sheet) = (tab.bounding_box(css(".ring")), tab.bounding_box(css(".sheet")))
  cell = sheet.width / F64(grid.width)
  expect (ring.width / cell - 32.0).abs() < 1.0 and ((ring.x - sheet.x) / cell - 170.0).abs() < 1.0

  tab.click("Melt")
  hold_at(tab, 186.0, 40.0, 2s)
  look(tab)
  expect seen_at(tab, 185.0, 53.0) == :plants and is_lake_green(map_color(tab, 179.5, 51.5))
  expect (number_in(tab, "#sea-level") - level).abs() <= 1
}

test "the right button melts ice, and leaves the chosen tool as it was" {
  set_time_limit(600s)
  tab = open_paused_world()

  // A click lands in the middle of the map, where A would be in its way.
  drag_pin(tab, "A", 62.5, 72.5)
  hold_at(tab, 112.0, 56.0, 1s)
  ice = ice_at(tab, 112.0, 56.0)
  tab.right_click(css(".sheet"))
  expect ice_at(tab, 112.0, 56.0) == ice - 208 and is_chosen(tab, "Add ice")
}

test "enough ice joins A to Farholm, and then the ocean has no more to give" {
  set_time_limit(600s)
  tab = open_paused_world()
  drag_pin(tab, "B", 175.5, 90.5)
  expect text_of(tab, "#verdict") == parted

  set_brush(tab, widest)
  hold_at(tab, 60.5, 40.5, 2s)
  line = text_of(tab, "#verdict")
  expect line.starts_with("A and B are joined by land, ") and line.ends_with(" km apart on foot")

  hold_at(tab, 60.5, 40.5, 4s)
  expect text_of(tab, "#news") == "The ocean has no more water to give."
  expect -221 <= number_in(tab, "#sea-level") <= -218
}

test "in a drag over each edge and back, the brush shows and paints just while it's on the map" {
  set_time_limit(600s)
  tab = open_paused_world()
  set_brush(tab, widest)
  point_to(tab, 112.0, 56.0)
  tab.pointer_down()
  wait(250ms)
  for (x, y) in [
    (112.0, -1.0), (112.0, 1.0), (-1.0, 56.0), (1.0, 56.0), (225.0, 56.0), (223.0, 56.0),
    (112.0, 113.0), (112.0, 111.0), (-60.0, 130.0), (180.0, 40.0),
  ] {
    // Only a wide window has room to the east of the map.
    if x > F64(grid.width) { tab.resize(1300, 600) }
    ice = number_in(tab, "#ice")
    point_to(tab, x, y)
    wait(250ms)
    is_on_map = 0.0 < x < F64(grid.width) and 0.0 < y < F64(grid.height)
    expect (number_in(tab, "#ice") > ice) == is_on_map
    expect [".ring", "#probe"].all(part => (tab.count(css(part)) > 0) == is_on_map)
  }
}

// How many pixels are lit up along a line of open ocean, north of the eastern land.
fn count_wisps(tab: BrowserTab) -> Int {
  List.filled_by(60, k => map_color(tab, 150.0 + F64(k) * 0.4, 8.0)).count(color => color.g > 90)
}

test "wisps cross the ocean while the brush is making ice" {
  set_time_limit(600s)
  tab = open_world()
  tab.click("Pause")
  expect count_wisps(tab) == 0

  point_to(tab, 180.0, 36.0)
  tab.pointer_down()
  look(tab)
  expect count_wisps(tab) > 0
}

// ## While looking back

test "a press while looking back only returns to the present, and the next one paints" {
  set_time_limit(600s)
  tab = open_world()
  pause_in(tab, 11_000)
  ice = number_in(tab, "#ice")
  look_back(tab, 3000)
  hold_at(tab, 170.5, 70.5, 1s)
  expect text_of(tab, "#year") == "Year 11,000" and number_in(tab, "#ice") == ice
  expect is_chosen(tab, "Cycle")

  hold_at(tab, 170.5, 70.5, 1s)
  expect number_in(tab, "#ice") > ice and is_chosen(tab, "Still")
}

type Grip = pointer | space

// Puts the brush down on the ice in The Hollow, where either tool has something to do.
fn put_down(tab: BrowserTab, grip: Grip) {
  if grip == :pointer {
    point_to(tab, 60.5, 36.5)
    tab.pointer_down()
  } else {
    tab.focus(css("#map"))
    tab.key_down("space")
  }
}

fn drag_on(tab: BrowserTab, grip: Grip) {
  wait(250ms)
  if grip == :pointer {
    point_to(tab, 64.5, 34.5)
  } else {
    tab.key_repeat("space")
    tab.press("up")
  }

  wait(250ms)
}

fn lift(tab: BrowserTab, grip: Grip) {
  if grip == :pointer { tab.pointer_up() } else { tab.key_up("space") }
  wait(250ms)
}

fn present(tab: BrowserTab) -> Text { text_of(tab, "#year, .figures dd, [aria-pressed=true]") }

test "however the brush is used, it changes only a map that's on show" {
  set_time_limit(600s)
  tab = open_world()
  tab.click("Pause")
  for grip in Grip.all {
    for (tool, is_dragged) in [
      ("Add ice", true), ("Melt", true), ("Add ice", false), ("Melt", false),
    ] {
      for button in [tool, "Cycle"] { tab.click(button) }
      before = present(tab)
      look_back(tab, 300)
      put_down(tab, grip)
      if is_dragged { drag_on(tab, grip) }
      lift(tab, grip)
      expect present(tab) == before

      // The next press paints, but only until the viewer looks back again.
      ice = number_in(tab, "#ice")
      put_down(tab, grip)
      wait(250ms)
      expect number_in(tab, "#ice") != ice
      painted = present(tab)
      look_back(tab, 300)
      drag_on(tab, grip)
      tab.type(slider, "1500")
      drag_on(tab, grip)
      lift(tab, grip)
      expect present(tab) == painted
    }
  }
}

// ## Fingers and keys

// Where the pins and the brush are, and whether ice is being made.
fn doings(tab: BrowserTab) -> (List<BoundingBox>, Bool) {
  wait(250ms)
  ice = number_in(tab, "#ice")
  wait(250ms)
  (tab.bounding_boxes(css(".pin, .ring")), number_in(tab, "#ice") > ice)
}

// Puts a finger on the map, in the middle of a pin or a name.
fn touch(tab: BrowserTab, target: Str, finger: Int) {
  (box, sheet) = (tab.bounding_box(target), tab.bounding_box(css(".sheet")))
  (x, y) = (box.x + box.width / 2.0 - sheet.x, box.y + box.height / 2.0 - sheet.y)
  tab.finger_down(css(".sheet"), x, y, finger: finger)
}

test "whatever one finger is doing on the map, a second changes nothing" {
  set_time_limit(600s)
  tab = open_paused_touch_screen(1000, 700)
  sheet = css(".sheet")
  for first in [css(".name", text: "Eastmark"), "Place A"] {
    for second in [css(".name", text: "Salt Pan"), "Place B"] {
      touch(tab, first, 1)
      before = doings(tab)
      expect before.1 == (first != "Place A")

      touch(tab, second, 2)
      expect doings(tab) == before
      tab.finger_move(sheet, 300.0, 250.0, finger: 2)
      expect doings(tab) == before
      tab.finger_up(finger: 2)
      expect doings(tab) == before

      // The first finger still has hold, until it lets go.
      tab.finger_move(sheet, if second == "Place B" { 350.0 } else { 400.0 }, 150.0)
      expect doings(tab).0 != before.0
      tab.finger_up()
      expect not doings(tab).1
    }
  }
}

test "the brush is put away when the focus leaves, unless a pointer has taken it" {
  set_time_limit(600s)
  tab = open_paused_world()
  set_brush(tab, widest)
  tab.focus(css("#map"))
  tab.key_down("space")
  expect doings(tab).1
  tab.press("tab")
  expect not doings(tab).1 and tab.count(css(".ring")) == 0
  tab.key_up("space")

  tab.focus(css("#map"))
  point_to(tab, 186.0, 40.0)
  tab.pointer_down()
  expect doings(tab).1
}

// What the page says of the world, and where its pins and its brush are.
fn outcome(tab: BrowserTab) -> (Text, List<BoundingBox>) {
  wait(250ms)
  (text_of(tab, "#probe, #verdict, .figures dd"), tab.bounding_boxes(css(".pin, .ring")))
}

test "the keys do to the map just what the pointer does" {
  set_time_limit(600s)
  tab = open_paused_world()
  set_brush(tab, widest)
  drag_pin(tab, "A", 113.5, 55.5)
  point_to(tab, 71.5, 46.5)
  looking = outcome(tab)
  tab.pointer_down()
  wait(500ms)
  point_to(tab, 71.5, 44.5)
  wait(500ms)
  tab.pointer_up()
  frozen = outcome(tab)
  tab.key_down("shift")
  hold_at(tab, 71.5, 44.5, 250ms)
  tab.key_up("shift")
  melted = outcome(tab)
  expect looking.0 != frozen.0 and frozen.0 != melted.0
  tab.close()

  // A starts at column 116, row 54, and the brush at column 68, row 42.
  keys = open_paused_world()
  set_brush(keys, widest)
  for key in ["left", "shift+left", "shift+down"] { keys.press_in("Place A", key) }
  keys.press("shift+tab")
  for key in ["right", "shift+right", "down", "down"] { keys.press(key) }
  expect outcome(keys) == looking

  keys.key_down("space")
  wait(250ms)
  keys.key_repeat("space")
  wait(250ms)
  keys.press("up")
  wait(500ms)
  keys.key_up("space")
  expect outcome(keys) == frozen
  for key in ["shift", "space"] { keys.key_down(key) }
  wait(250ms)
  for key in ["space", "shift"] { keys.key_up(key) }
  expect outcome(keys) == melted
}
