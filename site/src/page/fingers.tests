// A finger's tap ends with a click, which the browser aims at whatever is there by then.
import test_tabs { BrowserTab, css, wait }
import ./panels { open_sized }

with test_tabs

fn touch(tab: BrowserTab, x: F64, y: F64) {
  tab.finger_down(css("canvas"), x, y)
  tab.finger_up()
}

test "a tap on an instrument opens its panel under the finger, and only the next tap presses it" {
  set_time_limit(480s)
  (x, y) = each((455.0, 210.0), (400.0, 215.0))
  tab = open_sized(667, 375)
  tab.set_frame_rate(4)
  tab.tap("Hide the panels")
  touch(tab, x, y)
  wait(8s)
  touch(tab, x, y)
  expect tab.has_text(css(".inspector h2"), "Instrument 5 holds")
  expect tab.count(css(".route")) == 1 and tab.is_enabled("Undo")
  expect not tab.has_text(css("body"), "Waiting for")

  tab.tap("Recall")
  expect tab.is_visible("Taking its copies home to the buoy.")
}
