// Helpers for the tests that open the page.
import test_tabs { BrowserTab, TestColor, css, open_blank_tab, wait }
import ./rules/grid

// The tests' GPU is slow, so the page gets few frames, and draws only when a test looks.
pub fn open_world() -> BrowserTab {
  tab = open_blank_tab()
  tab.add_gpu()
  tab.resize(1000, 700)
  tab.set_frame_rate(4)
  tab.visit("/")
  look(tab)
  tab
}

pub fn look(tab: BrowserTab) {
  tab.set_gpu_drawing(true)
  wait(500ms)
  tab.set_gpu_drawing(false)
}

// Where a place on the map, in cells, is on its canvas.
pub fn on_canvas(tab: BrowserTab, x: F64, y: F64) -> (F64, F64) {
  box = tab.bounding_box(css("#map"))
  scale = min(box.width / F64(grid.width), box.height / F64(grid.height))
  (
    box.width / 2.0 + (x - F64(grid.width) / 2.0) * scale,
    box.height / 2.0 + (y - F64(grid.height) / 2.0) * scale,
  )
}

pub fn map_color(tab: BrowserTab, x: F64, y: F64) -> TestColor {
  (left, top) = on_canvas(tab, x, y)
  tab.color_at(css("#map"), left, top)
}

pub fn point_to(tab: BrowserTab, x: F64, y: F64) {
  scale = tab.bounding_box(css(".sheet")).width / F64(grid.width)
  tab.point_at(css(".sheet"), x * scale, y * scale)
}

pub fn hold_at(tab: BrowserTab, x: F64, y: F64, time: Duration) {
  point_to(tab, x, y)
  tab.pointer_down()
  wait(time)
  tab.pointer_up()
}

pub fn drag_pin(tab: BrowserTab, letter: Str, x: F64, y: F64) {
  tab.hover("Place {letter}")
  tab.pointer_down()
  point_to(tab, x, y)
  tab.pointer_up()
  wait(250ms)
}

pub fn text_of(tab: BrowserTab, selector: Str) -> Text { tab.texts(css(selector)).join(" | ") }

// The number in a figure such as "−1,200 m".
pub fn number_in(tab: BrowserTab, selector: Str) -> Int {
  plain = text_of(tab, selector).replace("−", "-").replace(",", "")
  plain.cut(' ').0.to_int() else panic("it's no number")
}

pub type Look = ice | water | plants | bare | other

// What a person would take a color on the map for.
pub fn look_of(color: TestColor) -> Look {
  if color.b > 205 and color.g > 180 and color.b >= color.r > 150 { return :ice }
  if color.b > color.r + 30 and color.b >= color.g { return :water }
  if color.g >= color.r - 8 and color.g > color.b + 10 { return :plants }
  if color.r > color.g > color.b { :bare } else { :other }
}

pub fn seen_at(tab: BrowserTab, x: F64, y: F64) -> Look { look_of(map_color(tab, x, y)) }
