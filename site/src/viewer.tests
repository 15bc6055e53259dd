// What a viewer can do to the page and see on it, for the tests that open it. A place on the map is
// in cells from its northwest corner, so the middle of the cell at 94,76 is (94.5, 76.5).
import test_tabs { BrowserTab, TestColor, css, open_blank_tab, wait }
import ./rules/grid

// ## Opening the page

// The page gets only four frames a second, since each one takes long. Without a GPU the world still
// runs and its figures show, but a notice keeps the pointer off the map.
pub fn open_page(
  width: Int = 1280,
  height: Int = 800,
  has_gpu: Bool = false,
  has_touch_screen: Bool = false,
) -> BrowserTab {
  tab = open_blank_tab()
  if has_gpu { tab.add_gpu() }
  if has_touch_screen { tab.add_touch_screen() }
  tab.resize(width, height)
  tab.set_frame_rate(4)
  tab.visit("/")
  tab
}

// The tests' GPU is slow, so the page draws once now, and then only when a test calls `look`.
pub fn open_world() -> BrowserTab {
  tab = open_page(width: 1000, height: 700, has_gpu: true)
  look(tab)
  tab
}

pub fn open_paused_world() -> BrowserTab {
  tab = open_world()
  tab.click("Pause")
  expect text_of(tab, "#year") == "Year 1,200"
  tab
}

// Nothing is drawn on this one.
pub fn open_paused_touch_screen(width: Int, height: Int) -> BrowserTab {
  tab = open_page(width: width, height: height, has_gpu: true, has_touch_screen: true)
  tab.set_gpu_drawing(false)
  tab.click("Pause")
  wait(500ms)
  tab
}

// ## Time

// Runs to the very start of a century, with the last steps one to a frame.
pub fn pause_in(tab: BrowserTab, year: Size) {
  tab.click("Fast")
  while year_of(tab) + 500 < year { wait(250ms) }
  tab.click("Play")
  tab.set_frame_rate(25)
  while year_of(tab) < year { wait(20ms) }
  tab.click("Pause")
  tab.set_frame_rate(4)
  expect year_of(tab) == year
}

pub const slider = "Year to look back at"

pub fn look_back(tab: BrowserTab, year: Int) {
  tab.type(slider, "{year}")
  wait(250ms)
  expect text_of(tab, "#year") == "Year {year.with_commas()}"
}

// The year on show, and whether it's the past.
pub fn on_show(tab: BrowserTab) -> (Int, Bool) {
  wait(250ms)
  (year_of(tab), tab.is_visible("Back to the present"))
}

// ## The brush and the pins

pub const widest = 32

pub fn set_brush(tab: BrowserTab, radius: Int) { tab.type("Brush", "{radius}") }

pub fn point_to(tab: BrowserTab, x: F64, y: F64) {
  scale = tab.bounding_box(css(".sheet")).width / F64(grid.width)
  tab.point_at(css(".sheet"), x * scale, y * scale)
}

pub fn hold_at(tab: BrowserTab, x: F64, y: F64, time: Duration) {
  point_to(tab, x, y)
  tab.pointer_down()
  wait(time)
  tab.pointer_up()
}

pub fn drag_pin(tab: BrowserTab, letter: Str, x: F64, y: F64) {
  tab.hover("Place {letter}")
  tab.pointer_down()
  point_to(tab, x, y)
  tab.pointer_up()
  wait(250ms)
}

// ## Reading the page

pub fn text_of(tab: BrowserTab, selector: Str) -> Text { tab.texts(css(selector)).join(" | ") }

pub fn is_chosen(tab: BrowserTab, button: Str) -> Bool {
  tab.attribute(button, "aria-pressed") == "true"
}

// How thick the pointer says that the ice is at this place, or 0 if it says that there's none.
pub fn ice_at(tab: BrowserTab, x: F64, y: F64) -> Int {
  words = words_at(tab, x, y)
  if words.starts_with("Ice, ") { return numbers_in(words)[0] }
  expect words.starts_with("Land, ")
    or (words.starts_with("A lake, ") and not words.contains("ice"))
  0
}

pub const parted = "There's no dry path from A to B"

// What the page says is under the pointer, once that's at this place.
pub fn words_at(tab: BrowserTab, x: F64, y: F64) -> Text {
  point_to(tab, x, y)
  wait(250ms)
  text_of(tab, "#probe")
}

// The whole numbers among these words, such as the one in "−1,200 m".
pub fn numbers_in(words: Str) -> List<Int> {
  words.replace("−", "-").replace(",", "").split(' ').list().filter_map(word => word.to_int())
}

pub fn number_in(tab: BrowserTab, selector: Str) -> Int {
  [number] = numbers_in(text_of(tab, selector)) else panic("there isn't just one number")
  number
}

pub fn year_of(tab: BrowserTab) -> Int { number_in(tab, "#year") }

// ## Looking at the pictures

// Lets the page draw, which brings its pictures up to date.
pub fn look(tab: BrowserTab) {
  tab.set_gpu_drawing(true)
  wait(500ms)
  tab.set_gpu_drawing(false)
}

// Where a place on the map, in cells, is on its canvas.
pub fn on_canvas(tab: BrowserTab, x: F64, y: F64) -> (F64, F64) {
  box = tab.bounding_box(css("#map"))
  scale = min(box.width / F64(grid.width), box.height / F64(grid.height))
  (
    box.width / 2.0 + (x - F64(grid.width) / 2.0) * scale,
    box.height / 2.0 + (y - F64(grid.height) / 2.0) * scale,
  )
}

pub fn map_color(tab: BrowserTab, x: F64, y: F64) -> TestColor {
  (left, top) = on_canvas(tab, x, y)
  tab.color_at(css("#map"), left, top)
}

// The color in the slice, at a share of the way across it and down it.
pub fn slice_color(tab: BrowserTab, across: F64, down: F64) -> TestColor {
  box = tab.bounding_box(css("#slice"))
  tab.color_at(css("#slice"), across * box.width, down * box.height)
}

pub type Look = ice | water | plants | bare | other

// What a person would take a color on the map for.
pub fn look_of(color: TestColor) -> Look {
  if color.b > 205 and color.g > 180 and color.b >= color.r > 150 { return :ice }
  if color.b > color.r + 30 and color.b >= color.g { return :water }
  if color.g >= color.r - 8 and color.g > color.b + 10 { return :plants }
  if color.r > color.g > color.b { :bare } else { :other }
}

pub fn seen_at(tab: BrowserTab, x: F64, y: F64) -> Look { look_of(map_color(tab, x, y)) }

pub fn is_lake_green(color: TestColor) -> Bool {
  color.g > color.r + 50 and color.g > color.b + 10 and color.b > color.r + 30
}
