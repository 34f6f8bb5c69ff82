// The wait for a craft's new order. These use the opening fleet, which is kept still.
import shading { vec2 }
import test_tabs { BrowserTab, css, open_tab }
import ./helpers {
  begin_drag, canvas, fleet, forecast, open_paused, pick, press_all, tap, tap_place,
}

with test_tabs

// It's waiting for the third instrument's station, or else for Pipit's loop.
fn open_waiting(button: Str) -> BrowserTab {
  tab = open_tab("/")
  if button == "Move" { tap(tab, 505.0, 524.0) } else { tap(tab, 352.0, 335.0) }
  tab.click(button)
  expect is_waiting(tab)
  tab
}

fn is_waiting(tab: BrowserTab) -> Bool { tab.has_text(css(".waiting"), "Waiting for") }

test "Cancel, Escape, closing the panel and a recall each end the wait" {
  tab = open_waiting(each("New loop", "Move"))
  match each("Cancel", "Escape", "Close", "Recall", "Follow") {
    "Escape" => tab.press_in("Pause", "escape")
    "Follow" => tab.click(css(".memory button:first-child"))
    button => tab.click(button)
  }

  expect not is_waiting(tab)
  tap(tab, 1000.0, 200.0)
  expect fleet(tab).size == 8
}

test "Escape closes the key to the chart, and leaves the wait alone" {
  set_time_limit(240s)
  tab = open_paused()
  tap_place(tab, vec2(393, 343))
  tab.click("New loop")
  tab.click("Key")
  expect tab.count(css("dialog")) == 1
  tab.press("escape")
  expect tab.count(css("dialog")) == 0 and tab.is_visible("Waiting for Pipit's new loop.")
}

test "while the page waits for a station, a drag is said to do nothing, and does nothing" {
  set_time_limit(240s)
  tab = open_paused()
  pick(tab, "3")
  tab.click("Move")
  tab.point_at(canvas, 850.0, 200.0)
  expect forecast(tab) == ["Would be cut off"]
  begin_drag(tab, [(850.0, 200.0), (980.0, 200.0), (980.0, 320.0)])
  expect forecast(tab) == []
  tab.pointer_up()
  expect fleet(tab).size == 7 and tab.is_visible("Waiting for Instrument 3's new station.")
}

test "the wait goes on while the panels are put away, and a tap on the headlines is no order" {
  tab = open_waiting("Move")
  tap(tab, 200.0, 700.0)
  tab.click("Hide the panels")
  expect is_waiting(tab)
  tap(tab, 200.0, 700.0)
  expect not is_waiting(tab) and fleet(tab).size == 7
  expect tab.has_text(css(".totals"), "1 cut off")
}

test "a tap that just misses Cancel is no order" {
  tab = open_waiting("Move")
  cancel = tab.bounding_box("Cancel")
  tap(tab, cancel.x - 4.0, cancel.y + 10.0, target: css("main"))
  expect is_waiting(tab)
}

test "a tap on another craft is the instrument's order, and picks nothing" {
  tab = open_waiting("Move")
  tap(tab, 753.0, 198.0)
  expect tab.has_text(css(".inspector h2"), "Instrument 3 holds")
  expect tab.is_visible("Linked through Minnow.") and not is_waiting(tab)
}

test "a stroke that's half drawn at Escape launches nothing" {
  tab = open_waiting("New loop")
  tab.point_at(canvas, 900.0, 200.0)
  tab.pointer_down()
  tab.point_at(canvas, 1100.0, 200.0)
  tab.press("escape")
  tab.point_at(canvas, 1100.0, 300.0)
  tab.pointer_up()
  expect fleet(tab).size == 7 and tab.is_visible("Linked through Minnow.")
  expect not is_waiting(tab) and tab.count(css(".crosshair")) == 0
}

test "the keys alone give a submersible a new loop" {
  tab = open_tab("/")
  press_all(tab, "tab w w enter")
  tab.press_in("New loop", "enter")
  expect tab.is_visible("W A S D aim. Space starts the loop.")
  press_all(tab, "enter d d d d d d d d d d enter")
  expect fleet(tab).size == 7 and is_waiting(tab)

  press_all(tab, "space d d d d d d")
  expect tab.is_visible("Space lays a corner. Enter finishes. Esc cancels.")
  tab.press("enter")
  expect fleet(tab).size == 7 and not is_waiting(tab)
  expect tab.has_text(css(".inspector h2"), "Limpet holds")
    and tab.has_text(css(".route"), "Cut off")
}

test "the keys alone move an instrument, and Space starts no loop meanwhile" {
  tab = open_tab("/")
  press_all(tab, "tab a a a a a a a s s s s s s enter")
  tab.press_in("Move", "enter")
  press_all(tab, "space d d d d d d d d d d")
  expect tab.is_visible("W A S D aim. Enter sends it there.")
  tab.press("enter")
  expect fleet(tab).size == 7 and not is_waiting(tab)
  expect tab.has_text(css(".inspector h2"), "Instrument 3")
    and tab.has_text(css(".route"), "Cut off")
}

test "a loop that's half laid by keys goes with the wait that it was for" {
  tab = open_waiting("New loop")
  press_all(tab, "d space d d d d d d d d d d")
  tab.click(each("Cancel", "Close", "Recall"))
  for _ in 0..2 { tab.press_in(canvas, "enter") }
  expect not tab.texts(css(".name")).has("Sprat")
}
