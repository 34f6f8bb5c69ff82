// What the page's tests share. An `x` and a `y` are in the window's pixels, and a Vec2 is a place
// on the chart.
import math { tau }
import shading { Vec2, direction, vec2 }
import test_tabs { BoundingBox, BrowserTab, css, open_blank_tab, wait }
import ./lens { Lens }

pub const canvas = css("canvas")

// ## Opening the page

// Without a GPU, as in a tab from `open_tab`, the world stands still and the chart isn't fitted to
// the window. Drawing is slow in a test, so it's off unless the test reads the picture.
fn tab_with_gpu(width: Int, height: Int, is_drawn: Bool) -> BrowserTab {
  tab = open_blank_tab()
  tab.add_gpu()
  tab.set_gpu_drawing(is_drawn)
  if width < 900 { tab.add_touch_screen() }
  tab.resize(width, height)
  tab
}

pub fn open_playing(width: Int, height: Int, is_drawn: Bool = false) -> BrowserTab {
  tab = tab_with_gpu(width, height, is_drawn)
  tab.visit("/")
  wait(50ms)
  tab
}

// It has four frames a second, so that a test can afford to play for a while.
pub fn open_paused(width: Int = 1280, height: Int = 800) -> BrowserTab {
  tab = tab_with_gpu(width, height, false)
  tab.set_frame_rate(4)
  tab.visit("/")
  tab.click("Pause")
  wait(500ms)
  tab
}

// The opening fleet is recalled, so the next instrument is the fifth.
pub fn open_empty() -> BrowserTab {
  tab = open_paused()
  for station in [vec2(640, 160), vec2(385, 385), vec2(610, 610), vec2(960, 150)] {
    tap_place(tab, station)
    tab.click("Recall")
  }

  for name in ["Minnow", "Limpet"] {
    pick(tab, name)
    tab.click("Recall")
  }

  play(tab, 30s)
  pick(tab, "Pipit")
  tab.click("Recall")
  play(tab, 30s)
  expect fleet(tab) == []
  tab
}

// Lets that much of the expedition's time pass, and leaves it paused.
pub fn play(tab: BrowserTab, time: Duration) {
  tab.click("8×")
  wait(time / 8)
  tab.click("Pause")
}

// ## Steps in the window

// These steps use the mouse. A tap fails unless it lands on the target.
pub fn tap(tab: BrowserTab, x: F64, y: F64, target: Str = canvas) {
  tab.point_at(target, x, y)
  tab.pointer_down()
  tab.pointer_up()
}

// The mouse is left pressed.
pub fn begin_drag(tab: BrowserTab, pixels: [(F64, F64)]) {
  for k, (x, y) in pixels {
    tab.point_at(canvas, x, y)
    if k == 0 { tab.pointer_down() }
  }
}

pub fn drag(tab: BrowserTab, pixels: [(F64, F64)]) {
  begin_drag(tab, pixels)
  tab.pointer_up()
}

// The crosshair starts in the middle of the window. At 1280 × 800, it moves 20 pixels at a time.
pub fn press_all(tab: BrowserTab, keys: Str) {
  for key in keys.words() { tab.press(key) }
}

// ## Steps on the chart

// These steps take it that the whole trench is in view.
fn lens_of(tab: BrowserTab) -> Lens {
  window = tab.bounding_box(canvas)
  Lens { window: vec2(F32(window.width), F32(window.height)) }
}

fn pixels_of(tab: BrowserTab, places: [Vec2]) -> List<(F64, F64)> {
  sight = lens_of(tab)
  places.map(place => sight.to_window(place).to_f64()).map(pixel => (pixel.x, pixel.y))
}

pub fn point_at_place(tab: BrowserTab, place: Vec2) {
  (x, y) = pixels_of(tab, [place])[0]
  tab.point_at(canvas, x, y)
}

pub fn tap_place(tab: BrowserTab, place: Vec2) { drag(tab, pixels_of(tab, [place])) }

pub fn begin_loop(tab: BrowserTab, stroke: [Vec2]) { begin_drag(tab, pixels_of(tab, stroke)) }

pub fn draw_loop(tab: BrowserTab, stroke: [Vec2]) { drag(tab, pixels_of(tab, stroke)) }

// A ring above the bottom of the trench, or an oval if it's given another height.
pub fn ring_stroke(y: F32, half_height: F32 = 80) -> List<Vec2> {
  List.filled_by(48, k => vec2(830, y) + direction(F32(k) / 48 * tau) * vec2(80, half_height))
}

// A craft's name is drawn 30 below it, unless another is in the way.
pub fn place_of_craft(tab: BrowserTab, name: Str) -> Vec2 {
  (x, y) = middle_of(box_of_name(tab, name))
  lens_of(tab).to_trench(x, y) - vec2(0, 30)
}

pub fn pick(tab: BrowserTab, name: Str) {
  tap_place(tab, place_of_craft(tab, name))
  expect is_picked(tab, name)
}

// ## Reading the page

// The names on the chart, where an instrument goes by its number.
pub fn fleet(tab: BrowserTab) -> List<Text> { tab.texts(css(".name")) }

pub fn box_of_name(tab: BrowserTab, name: Str) -> BoundingBox {
  tab.bounding_boxes(css(".name"))[fleet(tab).find(name) else panic("it's in the water")]
}

pub fn middle_of(box: BoundingBox) -> (F64, F64) {
  (box.x + box.width / 2.0, box.y + box.height / 2.0)
}

pub fn is_picked(tab: BrowserTab, name: Str) -> Bool {
  tab.has_text(css(".inspector h2"), "{name} holds")
}

pub fn totals(tab: BrowserTab) -> Text { tab.texts(css(".totals"))[0] }

// What the page says of how a loop or an instrument would be linked, if it says anything.
pub fn forecast(tab: BrowserTab) -> List<Text> { tab.texts(css(".forecast")) }
