// These need no GPU, since the lettering on the chart shows where the view has gone.
import test_tabs { BrowserTab, css, open_tab }
import ./helpers {
  begin_drag, box_of_name, canvas, drag, fleet, forecast, middle_of, open_paused, press_all, tap,
}

with test_tabs

const window_middle = vec2(640, 400)

// The question marks over the squid and the angler, in the window's pixels, before any zoom.
const squid = vec2(788.7, 403.5)
const angler = vec2(675.4, 509.7)

fn middles(tab: BrowserTab, target: Str) -> List<Vec2> {
  tab.bounding_boxes(target).map(middle_of).map(((x, y)) => vec2(F32(x), F32(y)))
}

// Two marks are enough to say both where the view is and how far it's zoomed.
fn expect_view(tab: BrowserTab, squid_at: Vec2, zoom: F32) {
  marks = middles(tab, css(".rumor"))
  expect (marks[3] - squid_at).length() < 1.5
  expect (marks[4] - squid_at - (angler - squid) * zoom).length() < 1.5
}

fn zoomed(zoom: F32) -> Vec2 { window_middle + (squid - window_middle) * zoom }

// A test can only turn the wheel over the middle of the canvas.
test "the wheel zooms from the whole trench to six times closer" {
  tab = open_tab("/")
  expect_view(tab, squid, 1)
  tab.scroll_by(canvas, 0.0, -100.0)
  marks = middles(tab, css(".rumor"))
  zoom = (marks[4] - marks[3]).length() / (angler - squid).length()
  expect 1.1 < zoom < 2
  expect_view(tab, zoomed(zoom), zoom)

  for _ in 0..20 { tab.scroll_by(canvas, 0.0, -100.0) }
  expect_view(tab, zoomed(6), 6)
  expect tab.is_disabled("Zoom in")
  for _ in 0..20 { tab.scroll_by(canvas, 0.0, 100.0) }
  expect_view(tab, squid, 1)
  expect tab.is_disabled("Zoom out")
}

test "two fingers pinch and pan, and neither drop an instrument nor draw a loop" {
  tab = open_tab("/")

  // This takes the view away from the chart's edges, which would stop it.
  tab.click("Zoom in")
  tab.finger_down(canvas, 600.0, 250.0, finger: 1)
  tab.finger_down(canvas, 800.0, 250.0, finger: 2)
  tab.finger_move(canvas, 500.0, 250.0, finger: 1)
  tab.finger_move(canvas, 900.0, 250.0, finger: 2)
  pinched = zoomed(2) * 2 - vec2(700, 250)
  expect_view(tab, pinched, 4)

  tab.finger_move(canvas, 530.0, 200.0, finger: 1)
  tab.finger_move(canvas, 930.0, 200.0, finger: 2)
  tab.finger_up(finger: 1)
  tab.finger_up(finger: 2)
  expect_view(tab, pinched + vec2(30, -50), 4)
  expect fleet(tab).size == 7
}

test "one finger draws a loop, unless the touch is interrupted" {
  tab = open_tab("/")
  tab.finger_down(canvas, 900.0, 200.0)
  tab.finger_move(canvas, 1100.0, 200.0)
  tab.cancel_touch()

  // A press that begins on a button and ends on the canvas mustn't finish that stroke.
  tab.hover("3×")
  tab.pointer_down()
  tab.point_at(canvas, 1100.0, 200.0)
  tab.pointer_up()
  expect fleet(tab).size == 7

  tab.finger_down(canvas, 900.0, 200.0)
  tab.finger_move(canvas, 1100.0, 200.0)
  tab.finger_up()
  expect tab.texts(css(".name")).last() == "Sprat"
  expect_view(tab, squid, 1)
}

test "a second finger ends the first one's loop, even if it's lifted again" {
  set_time_limit(240s)
  tab = open_paused()
  tab.finger_down(canvas, 900.0, 200.0, finger: 1)
  tab.finger_move(canvas, 1100.0, 200.0, finger: 1)
  expect forecast(tab) == ["Would be cut off"]
  tab.finger_down(canvas, 1100.0, 400.0, finger: 2)
  tab.finger_up(finger: 2)
  tab.finger_move(canvas, 1100.0, 300.0, finger: 1)
  tab.finger_up(finger: 1)
  expect fleet(tab).size == 7 and tab.is_disabled("Undo")
}

test "the keys zoom about the middle, and pan as far as the edge of the chart" {
  tab = open_tab("/")
  tab.press_in(canvas, "+")
  closer = zoomed(2)
  expect_view(tab, closer, 2)
  for (key, shift) in [
    ("right", vec2(-128, 0)),
    ("down", vec2(-128, -80)),
    ("left", vec2(0, -80)),
    ("up", vec2(0, 0)),
  ] {
    tab.press(key)
    expect_view(tab, closer + shift, 2)
  }

  for _ in 0..9 { tab.press("down") }
  expect_view(tab, closer - vec2(0, 400), 2)
  tab.press("-")
  expect_view(tab, squid, 1)
  tab.press("+")
  tab.press("0")
  expect_view(tab, squid, 1)
}

test "the buttons zoom, and a drag with Shift pans instead of drawing" {
  tab = open_tab("/")
  tab.click("Zoom in")
  closer = zoomed(2)
  expect_view(tab, closer, 2)
  tab.key_down("shift")
  drag(tab, [(900.0, 200.0), (1100.0, 260.0)])
  tab.key_up("shift")
  expect_view(tab, closer + vec2(200, 60), 2)
  expect fleet(tab).size == 7
  tab.click("Show all")
  expect_view(tab, squid, 1)
}

test "once zoomed, a tap picks the craft that's under it" {
  tab = open_tab("/")
  tab.click("Zoom in")

  // The third instrument is now behind the headlines.
  tab.click("Hide the panels")
  tap(tab, 371.0, 648.0)
  expect tab.is_visible("Instrument 3 holds 10 of 10 copies")
}

test "a tap that wobbles lands where it began" {
  set_time_limit(240s)
  tab = open_paused()
  drag(tab, [(1000.0, 200.0), (1003.0, 200.0)])
  expect fleet(tab)[7..] == ["5"] and (middle_of(box_of_name(tab, "5")).0 - 1000.0).abs() < 0.5
  expect not tab.has_text(css("body"), "too small") and not tab.has_text(css("body"), "Too small")
}

test "a click with Shift held drops nothing" {
  set_time_limit(240s)
  tab = open_paused()
  tab.key_down("shift")
  tap(tab, 1000.0, 200.0)
  expect fleet(tab).size == 7
}

test "a right click drops nothing" {
  tab = open_tab("/")
  tab.point_at(canvas, 900.0, 200.0)
  tab.right_click(canvas)
  expect fleet(tab).size == 7
}

test "the depths are marked where they are, and a craft's name is just below it" {
  tab = open_tab("/")
  expect (middles(tab, css(".name", text: "3"))[0] - vec2(505.5, 545)).length() < 1.5
  expect tab.texts(css(".depth")) == ["2 km", "4 km", "6 km", "8 km", "10 km"]

  // The squid is 5,280 m down, and 2 km is 118 pixels.
  expect (middles(tab, css(".depth"))[2].y - squid.y - 118 * 0.36).abs() < 1.5
}

test "a seventeenth instrument and a thirteenth submersible are refused, with a reason" {
  tab = open_tab("/")
  for k in 5..=17 {
    expect not tab.has_text(css("body"), "Every instrument")
    tap(tab, F64(k * 60), 250.0)
  }

  expect tab.is_visible("Every instrument is in the water. Tap one to recall it.")
  for _ in 4..=13 {
    expect not tab.has_text(css("body"), "Every submersible")
    drag(tab, [(900.0, 200.0), (1100.0, 200.0)])
  }

  expect tab.is_visible("Every submersible is in the water. Tap one to recall it.")
  expect fleet(tab).size == 28
}

test "the keys alone drop an instrument, draw a loop, and pick and recall a craft" {
  tab = open_tab("/")
  press_all(tab, "tab d d d d d enter")
  expect fleet(tab).size == 8
  expect (middles(tab, css(".name", text: "5"))[0].x - 740).abs() < 1.5

  press_all(tab, "space w w w w w space a a a a a enter")
  expect tab.texts(css(".name")).last() == "Sprat"

  press_all(tab, "a a a a a a a s s s s s s s s s s s enter")
  expect tab.is_visible("Instrument 3 holds 10 of 10 copies")
  for _ in 0..20 {
    if not tab.is_focused("Recall") { tab.press("tab") }
  }

  tab.press("enter")
  expect tab.is_visible("Taking its copies home to the buoy.")
}

test "a finger that's down says how an instrument would be linked, until it's lifted" {
  tab = open_tab("/")
  tab.finger_down(canvas, 1000.0, 200.0)
  expect forecast(tab) == ["Would be cut off"]
  tab.finger_up()
  expect tab.count(css(".forecast")) == 0 and tab.has_text(css(".totals"), "1 cut off")
}

// ## Keys during a drag

const square = [(850.0, 200.0), (980.0, 200.0), (980.0, 320.0), (850.0, 320.0)]

test "Escape abandons the loop that's being dragged, and the rest of the drag does nothing" {
  tab = open_tab("/")
  tab.click("Pause")
  is_zoomed = each(false, true)
  if is_zoomed { tab.click("Zoom in") }
  begin_drag(tab, square)
  expect forecast(tab).size == 1
  tab.press("escape")
  expect tab.count(css(".crosshair")) == 0 and forecast(tab) == []
  tab.point_at(canvas, 830.0, 300.0)
  expect forecast(tab) == []
  tab.pointer_up()
  expect tab.count(css(".crosshair")) == 0 and fleet(tab).size == 7 and tab.is_disabled("Undo")
  if is_zoomed { expect_view(tab, zoomed(2), 2) } else { expect_view(tab, squid, 1) }

  begin_drag(tab, square)
  tab.pointer_up()
  expect tab.texts(css(".name"))[7..] == ["Sprat"]
}

// The crosshair would be linked where it starts, and the pointer's tap and loop are both cut off.
test "whatever keys are pressed during a tap or a drag, letting go does just what the page says" {
  set_time_limit(240s)
  is_drag = each(false, true)
  tab = open_tab("/")
  for keys in [
    "w", "enter enter", "space space d", "tab shift+tab", "escape escape", "escape enter enter",
  ] {
    if is_drag {
      begin_drag(tab, square)
    } else {
      tab.point_at(canvas, 980.0, 320.0)
      tab.pointer_down()
    }

    press_all(tab, keys)
    has_escape = keys.contains("escape")
    expect forecast(tab) == if has_escape { [] } else { ["Would be cut off"] }
    expect tab.count(css(".crosshair")) == 0 and fleet(tab).size == 7
    tab.pointer_up()
    added = if has_escape { 0 } else { 1 }
    expect fleet(tab).size == 7 + added and tab.count(css(".name.cut_off")) == added
    tab.press("ctrl+z")
  }

  // The keys work again once the pointer is up.
  tab.press("w")
  expect forecast(tab) == ["Would be linked"]
}

test "Escape abandons a finger's loop too, and shows no crosshair if it's held past the end" {
  tab = open_tab("/")
  tab.focus(each(canvas, "Pause"))
  tab.finger_down(canvas, 900.0, 200.0)
  tab.finger_move(canvas, 1100.0, 200.0)
  tab.key_down("escape")
  tab.finger_move(canvas, 1100.0, 300.0)
  tab.finger_up()
  tab.key_repeat("escape")
  expect fleet(tab).size == 7 and tab.count(css(".crosshair")) == 0
}

test "Ctrl+Z during a drag takes back the latest drop, and the drag goes on" {
  set_time_limit(240s)
  tab = open_paused()
  tap(tab, 1000.0, 200.0)
  begin_drag(tab, square[..3])
  tab.press("ctrl+z")
  expect tab.is_visible("Took back Instrument 5.") and forecast(tab) == ["Would be cut off"]
  tab.point_at(canvas, 850.0, 320.0)
  tab.pointer_up()
  expect fleet(tab)[7..] == ["Sprat"]
}
