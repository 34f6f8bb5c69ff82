// A tap on a name. Each is aimed by where the browser has really put that name.
import test_tabs { BoundingBox, css, open_tab, wait }
import ./helpers {
  box_of_name, canvas, drag, fleet, forecast, is_picked, middle_of, open_paused, open_playing, tap,
}

with test_tabs

// Just inside its left end, its right end, its bottom and its top.
fn edges(box: BoundingBox) -> List<(F64, F64)> {
  (x, y) = middle_of(box)
  [(box.x + 1.0, y), (box.x + box.width - 1.0, y), (x, box.y + box.height - 1.0), (x, box.y + 1.0)]
}

test "a tap just inside any edge of a name picks that craft, even if the name was pushed aside" {
  set_time_limit(480s)
  (width, height) = each((1280, 800), (390, 750))
  tab = open_playing(width, height)
  tab.click("Pause")
  for name in ["Minnow", "Pipit"] {
    for (x, y) in edges(box_of_name(tab, name)) {
      tab.point_at(canvas, x, y)
      expect tab.count(css(".forecast")) == 0
      tap(tab, x, y)
      expect is_picked(tab, name) and fleet(tab).size == 7
      tab.click("Close")
    }
  }
}

test "just beyond a name, the page says how an instrument would be linked, and a tap drops it" {
  tab = open_tab("/")
  box = box_of_name(tab, "Minnow")
  (x, y) = each((box.x - 2.0, middle_of(box).1), (middle_of(box).0, box.y + box.height + 2.0))
  tab.point_at(canvas, x, y)
  expect forecast(tab) == ["Would be linked"]
  tap(tab, x, y)
  expect fleet(tab).size == 8
}

// New craft wait at the surface while there's no GPU, and their names spread over those nearby.
test "in a crowd, each name picks its own craft, whichever craft it covers" {
  set_time_limit(480s)
  tab = open_tab("/")
  for k in 0..12 { tap(tab, F64(560 + k * 15), 470.0) }
  for _ in 0..9 { drag(tab, [(900.0, 300.0), (1100.0, 300.0)]) }

  names = fleet(tab)
  expect names.size == 28
  for k, box in tab.bounding_boxes(css(".name")) {
    (x, y) = edges(box)[k % 4]
    tap(tab, x, y)
    title = if names[k].to_int() is none { copy names[k] } else { "Instrument {names[k]}" }
    expect tab.texts(css(".inspector h2"))[0].starts_with("{title} holds")
  }
}

test "Enter on the far end of a name picks that craft" {
  tab = open_tab("/")
  for key in ["tab"] + List.filled(12, "a") + List.filled(2, "w") { tab.press(key) }
  (x, y) = middle_of(tab.bounding_box(css(".crosshair")))
  box = box_of_name(tab, "Pipit")
  expect middle_of(box).0 < x < box.x + box.width and box.y < y < box.y + box.height
  expect tab.count(css(".forecast")) == 0
  tab.press("enter")
  expect is_picked(tab, "Pipit") and fleet(tab).size == 7
}

test "a drag that starts on a name draws a loop" {
  tab = open_tab("/")
  (x, y) = middle_of(box_of_name(tab, "Minnow"))
  drag(tab, [(x, y), (x + 200.0, y)])
  expect fleet(tab)[7..] == ["Sprat"] and not is_picked(tab, "Minnow")
}

test "after Move, a tap on another craft's name is the instrument's order, and picks nothing" {
  tab = open_tab("/")
  for name in ["4", "Minnow"] {
    (x, y) = edges(box_of_name(tab, name))[0]
    tap(tab, x, y)
    if name == "4" { tab.click("Move") }
  }

  expect is_picked(tab, "Instrument 4") and tab.is_visible("Hasn't met the buoy since it moved.")
  expect fleet(tab).size == 7 and not tab.has_text(css("body"), "Waiting for")
}

fn is_in_window(box: BoundingBox, width: F64, height: F64) -> Bool {
  -box.width < box.x < width and -box.height < box.y < height
}

test "two names that meet outside the window stay out of it, and a tap there drops an instrument" {
  set_time_limit(480s)
  tab = open_paused()
  for _ in 0..2 { tap(tab, 1100.0, 230.0) }
  tab.click("1×")
  wait(3s)
  tab.click("Pause")
  expect ["5", "6"].all(name => is_in_window(box_of_name(tab, name), 1280.0, 800.0))
  tab.click("Zoom in")
  expect not ["5", "6"].any(name => is_in_window(box_of_name(tab, name), 1280.0, 800.0))
  tap(tab, 891.0, 102.0)
  expect fleet(tab)[7..] == ["5", "6", "7"]
}

test "on a phone, a zoom that leaves Pipit out of the window leaves its name out too" {
  set_time_limit(480s)
  tab = open_playing(360, 640)
  tab.click("Pause")
  tab.click("Zoom in")
  expect not is_in_window(box_of_name(tab, "Pipit"), 360.0, 640.0)
}
