// A finger's tap ends with a click, which the browser aims at whatever is there by then.
import test_tabs { BrowserTab, css, wait }
import ./helpers { box_of_name, canvas, middle_of, open_playing, tap }

with test_tabs

fn tap_with_finger(tab: BrowserTab, x: F64, y: F64) {
  tab.finger_down(canvas, x, y)
  tab.finger_up()
}

test "a tap on an instrument opens its panel under the finger, and only the next tap presses it" {
  set_time_limit(480s)
  (x, y) = each((455.0, 210.0), (400.0, 215.0))
  tab = open_playing(667, 375)
  tab.set_frame_rate(4)
  tab.tap("Hide the panels")
  tap_with_finger(tab, x, y)
  wait(8s)
  tap_with_finger(tab, x, y)
  expect tab.has_text(css(".inspector h2"), "Instrument 5 holds")
  expect tab.count(css(".route")) == 1 and tab.is_enabled("Undo")
  expect not tab.has_text(css("body"), "Waiting for")

  tab.tap("Recall")
  expect tab.is_visible("Taking its copies home to the buoy.")
}

// Puts the panels away, and pans until the name is at that place in the window.
fn bring_name_to(tab: BrowserTab, name: Str, x: F64, y: F64) {
  tab.click("Hide the panels")
  (name_x, name_y) = middle_of(box_of_name(tab, name))
  tab.key_down("shift")
  for _ in 0..4 {
    tab.point_at(canvas, 200.0, 200.0)
    tab.pointer_down()
    tab.point_at(canvas, 220.0, 200.0)
    tab.point_at(canvas, 200.0 + (x - name_x) / 4.0, 200.0 + (y - name_y) / 4.0)
    tab.pointer_up()
  }

  tab.key_up("shift")
}

// The mouse is then moved off the chart, as a finger would be.
fn tap_and_leave(tab: BrowserTab, x: F64, y: F64) {
  tap(tab, x, y)
  tab.hover("Pause")
}

test "whichever button comes under it, a finger's tap does just what a mouse's click does" {
  set_time_limit(480s)
  (width, height, name) = each((667, 375, "Limpet"), (390, 750, "3"))
  tab = open_playing(width, height)
  tab.click("Pause")
  for _ in 0..3 { tab.click("Zoom in") }
  bring_name_to(tab, name, 200.0, 200.0)
  tap_and_leave(tab, 200.0, 200.0)
  buttons = tab.bounding_boxes(css(".orders button, .memory button:first-child"))
  expect buttons.size == 4
  for (x, y) in buttons.map(middle_of) {
    bring_name_to(tab, name, x, y)
    tap_and_leave(tab, x, y)
    clicked = tab.screen()
    expect clicked.contains("{name} holds")
    tab.click("Close")
    tab.click("Hide the panels")
    tap_with_finger(tab, x, y)
    expect tab.screen() == clicked
  }
}

test "a finger's tap gives the chart the keyboard's focus" {
  set_time_limit(480s)
  tab = open_playing(667, 375)
  tab.tap("Hide the panels")
  tap_with_finger(tab, 455.0, 210.0)
  expect tab.is_focused(canvas)
}
