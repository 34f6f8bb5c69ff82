import shading { Vec2 }
import test_tabs { BrowserTab, css, open_blank_tab, wait }
import ./page/lens
import ./sea/opening

with test_tabs

const test_lens = lens.Lens { window: Vec2 { x: 960, y: 600 } }

fn open_trench() -> BrowserTab {
  tab = open_blank_tab()
  tab.add_gpu()
  tab.resize(960, 600)
  tab.visit("/")
  wait(50ms)
  tab
}

fn color_at(tab: BrowserTab, place: Vec2) -> (Int, Int, Int) {
  at = test_lens.to_window(place).to_f64()
  color = tab.color_at(css("canvas"), at.x, at.y)
  (Int(color.r), Int(color.g), Int(color.b))
}

fn is_gray(tab: BrowserTab, place: Vec2) -> Bool {
  (red, green, blue) = color_at(tab, place)
  (red - blue).abs() < 10 and 10 < green < 80
}

test "the first screen has a partly colored chart, the buoy, instruments and submersibles" {
  set_time_limit(120s)
  tab = open_trench()
  expect is_gray(tab, vec2(1300, 300))
  water = color_at(tab, vec2(570, 130))
  expect water.2 > water.0 + 60
  buoy = color_at(tab, vec2(810, 3))
  expect buoy.0 > 200
  lamp = color_at(tab, vec2(610, 610))
  expect lamp.1 > 240 and lamp.2 < 170

  var sea = opening.fleet()
  _ = sea.advance(100)
  hull = color_at(tab, sea.place_of(5))
  expect hull.0 > 240 and hull.1 > 190 and hull.2 < 130
}
