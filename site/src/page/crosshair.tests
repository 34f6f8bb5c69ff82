import random
import shading { Vec2, vec2 }
import test_tabs { BrowserTab, css, open_tab, wait }
import ./helpers { canvas, drag, forecast, open_paused, press_all }

with test_tabs

// A place is counted in steps of 15 pixels from the middle of the window.
data Place { across: Int, down: Int }

// One place is a tap, and more are the corners of a loop.
type Gesture = List<Place>

fn point(tab: BrowserTab, gesture: Gesture) {
  drag(tab, gesture.map(place => (F64(480 + place.across * 15), F64(300 + place.down * 15))))
}

fn type_in(tab: BrowserTab, gesture: Gesture, edit at: Place) {
  for k, place in gesture {
    if k > 0 { tab.press("space") }
    for _ in at.across..place.across { tab.press("d") }
    for _ in place.across..at.across { tab.press("a") }
    for _ in at.down..place.down { tab.press("s") }
    for _ in place.down..at.down { tab.press("w") }
    at = place
  }

  tab.press("enter")
}

fn fleet_on(tab: BrowserTab) -> List<Vec2> {
  tab.bounding_boxes(css(".name")).map(box => vec2(F32(box.x), F32(box.y)))
}

test "whatever a pointer does to the fleet, the keys can do too" {
  set_time_limit(480s)
  is_zoomed = each(false, true)
  (pointed, typed) = (open_paused(width: 960, height: 600), open_paused(width: 960, height: 600))
  for tab in [pointed, typed] {
    if is_zoomed { tab.click("Zoom in") }
  }

  var rng = random.new(if is_zoomed { 1 } else { 2 })
  var gestures = List.filled_by(4, k => List.filled_by(k + 1, _ => Place {
    across: rng.below(17) - 8,
    down: rng.below(17) - 8,
  }))

  // The first instrument is here.
  gestures.push([
    if is_zoomed { Place { across: -11, down: -19 } } else { Place { across: -6, down: -10 } },
  ])

  var at = Place { across: 0, down: 0 }
  typed.focus("Pause")
  typed.press("shift+tab")
  for gesture in gestures {
    point(pointed, gesture)
    type_in(typed, gesture, edit at)
    expect typed.texts(css(".name")) == pointed.texts(css(".name"))
    expect typed.texts(css(".inspector h2")) == pointed.texts(css(".inspector h2"))
  }

  // When zoomed, one of the three loops is too small to patrol.
  expect typed.has_text(css("body"), "That loop is too small") == is_zoomed
  expect typed.count(css(".name")) == if is_zoomed { 10 } else { 11 }
  expect typed.is_visible("Instrument 1 holds 10 of 10 copies")
  for tab in [pointed, typed] { tab.click("8×") }
  for _ in 0..4 {
    wait(1s)
    (expected, actual) = (fleet_on(pointed), fleet_on(typed))
    for k, place in expected { expect (actual[k] - place).length() < 1 }
  }
}

const aiming_hint = "W A S D aim. Enter drops or picks. Space starts a loop."

test "the crosshair shows for the keyboard alone, and no key acts while it's hidden" {
  tab = open_tab("/")
  expect tab.count(css(".crosshair")) == 0
  tab.press("tab")
  expect tab.count(css(".crosshair")) == 1 and tab.is_visible(aiming_hint)
  tab.press("tab")
  expect tab.count(css(".crosshair")) == 0 and not tab.is_visible(aiming_hint)

  tab.press("shift+tab")
  point(tab, [Place { across: 30, down: 0 }])
  expect tab.count(css(".crosshair")) == 0 and tab.count(css(".name")) == 8
  tab.press("enter")
  expect tab.count(css(".crosshair")) == 1 and tab.count(css(".name")) == 8
}

test "a loop that's half drawn outlasts a visit to the buttons, but not Escape" {
  tab = open_tab("/")
  press_all(tab, "tab space w w w w w w tab shift+tab")
  expect tab.is_visible("Space lays a corner. Enter launches. Esc cancels.")
  tab.press("escape")
  expect tab.is_visible(aiming_hint)
  tab.press("enter")
  expect tab.texts(css(".name")).last() == "5"
}

test "the crosshair stops at the edge of the window" {
  tab = open_tab("/")
  tab.press("tab")
  for _ in 0..40 {
    tab.press("w")
    tab.press("d")
  }

  tab.press("s")
  tab.press("a")
  box = tab.bounding_box(css(".crosshair"))
  expect (box.x + box.width / 2.0 - 1260.0).abs() < 1.0
    and (box.y + box.height / 2.0 - 20.0).abs() < 1.0
}

test "the crosshair says how an instrument or its loop would be linked" {
  tab = open_tab("/")
  for key in ["tab"] + List.filled(10, "d") { tab.press(key) }
  expect forecast(tab) == ["Would be cut off"]

  // The line stops about 550 m short of Limpet's loop, and then crosses it.
  for key in ["space"] + List.filled(10, "a") { tab.press(key) }
  expect forecast(tab) == ["Would be weakly linked"]
  for _ in 0..3 { tab.press("a") }
  expect forecast(tab) == ["Would be linked"]
}

test "a mouse that moves takes over from the crosshair, but not from a loop that's half laid" {
  tab = open_tab("/")
  is_laying = each(false, true)
  tab.press("tab")
  if is_laying { tab.press("space") }
  tab.point_at(canvas, 1000.0, 200.0)
  expect tab.count(css(".crosshair")) == if is_laying { 1 } else { 0 }
  expect forecast(tab) == [if is_laying { "Too small so far" } else { "Would be cut off" }]
}
