// The pins, the line that says whether they're joined, and the herd that walks between them.
import test_tabs { BrowserTab, css, wait }
import ../viewer {
  drag_pin, hold_at, is_chosen, look, look_back, map_color, on_canvas, on_show, open_paused_world,
  open_world, parted, pause_in, set_brush, text_of, widest, words_at,
}

with test_tabs

// ## The pins and the line

test "the pins can be moved anywhere, and a dry path between them is drawn in gold" {
  set_time_limit(600s)
  tab = open_world()
  tab.click("Pause")
  expect text_of(tab, "#verdict") == "There's no dry path from A to B"

  drag_pin(tab, "B", 76.5, 54.5)
  look(tab)
  expect text_of(tab, "#verdict")
    == "A and B are joined by land, 600 km apart on foot, and have been for at least 1,200 years"
  (pin, map) = (tab.bounding_box("Place B"), tab.bounding_box(css("#map")))
  (left, top) = on_canvas(tab, 76.5, 54.5)
  expect (pin.x + pin.width / 2.0 - map.x - left).abs() < 1.0
  expect (pin.y + pin.height / 2.0 - map.y - top).abs() < 1.0
  dot = map_color(tab, 96.5, 54.5)
  expect dot.r > 230 and dot.g > 180 and dot.b < 120
  expect is_chosen(tab, "Cycle")

  drag_pin(tab, "B", 60.5, 32.5)
  expect text_of(tab, "#verdict") == "B is under the ice"
  for _ in 0..9 { tab.press_in("Place A", "right") }
  wait(250ms)
  expect text_of(tab, "#verdict") == "A is under the sea"
}

test "two pins on one cell are joined, and have been all along" {
  set_time_limit(600s)
  tab = open_paused_world()
  drag_pin(tab, "B", 116.5, 54.5)
  expect text_of(tab, "#verdict")
    == "A and B are joined by land, 0 km apart on foot, and have been for at least 1,200 years"
}

test "a pin can be dragged over the past, which stays on show" {
  set_time_limit(600s)
  tab = open_paused_world()
  look_back(tab, 300)
  drag_pin(tab, "B", 100.5, 58.5)
  expect text_of(tab, "#year") == "Year 300" and tab.has_text(css("#verdict"), "are joined")
}

test "thin ice is less than 1 m thick, and still covers a pin" {
  set_time_limit(600s)
  tab = open_paused_world()
  expect words_at(tab, 91.5, 33.5) == "Ice, less than 1 m thick."
  drag_pin(tab, "B", 91.5, 33.5)
  expect text_of(tab, "#verdict") == "B is under the ice"
}

const joined = "A and B are joined by land, 820 km apart on foot"

test "the line gives the bridge's age, for the pins as they are now and the year on show" {
  set_time_limit(600s)
  tab = open_world()
  pause_in(tab, 11_000)
  expect text_of(tab, "#verdict") == "{joined}, and have been for at least 4,400 years"

  drag_pin(tab, "B", 110.5, 62.5)
  wait(1s)
  expect text_of(tab, "#verdict").ends_with(" on foot, and have been for at least 11,000 years")
  drag_pin(tab, "B", 175.5, 90.5)
  expect text_of(tab, "#verdict") == parted
  drag_pin(tab, "B", 170.5, 64.5)
  expect text_of(tab, "#verdict") == "{joined}, and have been for at least 4,400 years"

  tab.click("Fast")
  wait(6s)
  tab.click("Pause")
  expect text_of(tab, "#year") == "Year 20,000" and text_of(tab, "#verdict") == parted
  for (year, ending) in [
    (9000, "apart on foot, and have been for at least 2,400 years"),
    (15_300, "apart on foot, and have been for at least 8,700 years"),
    (6600, "apart on foot"),
  ] {
    look_back(tab, year)
    expect text_of(tab, "#verdict").ends_with(ending)
  }
}

// ## The herd

// Whether there's a mammoth's brown anywhere in a patch of the map, 16 cells by 12.
fn has_mammoth_around(tab: BrowserTab, x: F64, y: F64) -> Bool {
  any k in 0..48 {
    color = map_color(tab, x - 7.0 + F64(k % 8) * 2.0, y - 6.0 + F64(k / 8) * 2.0)
    color.g < 100 and color.r > color.g + 25 and color.r < 170 and color.g > color.b
  }
}

test "the mammoths cross from A to B once there's a bridge" {
  set_time_limit(600s)
  tab = open_world()
  tab.click("Old shorelines")
  look(tab)
  expect has_mammoth_around(tab, 116.0, 54.0) and not has_mammoth_around(tab, 170.0, 64.0)

  tab.click("Fast")
  wait(7500ms)
  look(tab)
  expect has_mammoth_around(tab, 170.0, 64.0) and not has_mammoth_around(tab, 116.0, 54.0)
}

test "the past has no mammoths, and stays on show under Pause but not under Play" {
  set_time_limit(600s)
  tab = open_paused_world()
  tab.click("Old shorelines")
  look(tab)
  expect has_mammoth_around(tab, 116.0, 54.0)

  look_back(tab, 600)
  look(tab)
  expect not has_mammoth_around(tab, 116.0, 54.0) and not has_mammoth_around(tab, 170.0, 64.0)

  tab.click("Pause")
  expect on_show(tab) == (600, true)
  tab.click("Play")
  wait(1s)
  expect text_of(tab, "#year") == "Year 1,700" and not tab.is_visible("Back to the present")
}

test "a herd that's buried with A isn't seen at B, and comes back wherever A is dry" {
  set_time_limit(600s)
  tab = open_world()
  tab.click("Old shorelines")
  hold_at(tab, 112.5, 50.5, 500ms)
  wait(3s)
  look(tab)
  expect text_of(tab, "#verdict") == "A is under the ice"
  expect not has_mammoth_around(tab, 170.0, 64.0) and not has_mammoth_around(tab, 116.0, 54.0)

  for button in ["Pause", "Melt"] { tab.click(button) }
  set_brush(tab, widest)
  hold_at(tab, 112.5, 50.5, 500ms)
  drag_pin(tab, "A", 62.5, 72.5)
  tab.click("Play")
  wait(3s)
  look(tab)
  expect has_mammoth_around(tab, 62.0, 72.0) and not has_mammoth_around(tab, 170.0, 64.0)
}
