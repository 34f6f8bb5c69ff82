// A tap on a name. Each is aimed by where the browser has really put that name.
import test_tabs { BoundingBox, BrowserTab, css, open_tab, wait }
import ./panels { open_sized, tap }
import ./plans { fleet, open_paused }

with test_tabs

fn box_of(tab: BrowserTab, name: Str) -> BoundingBox { tab.bounding_box(css(".name", text: name)) }

fn middle(box: BoundingBox) -> (F64, F64) { (box.x + box.width / 2.0, box.y + box.height / 2.0) }

// Just inside its left end, its right end, its bottom and its top.
fn edges(box: BoundingBox) -> List<(F64, F64)> {
  (x, y) = middle(box)
  [(box.x + 1.0, y), (box.x + box.width - 1.0, y), (x, box.y + box.height - 1.0), (x, box.y + 1.0)]
}

fn is_picked(tab: BrowserTab, name: Str) -> Bool {
  tab.has_text(css(".inspector h2"), "{name} holds")
}

test "a tap just inside any edge of a name picks that craft, even if the name was pushed aside" {
  set_time_limit(480s)
  (width, height) = each((1280, 800), (390, 750))
  tab = open_sized(width, height)
  tab.click("Pause")
  for name in ["Minnow", "Pipit"] {
    for (x, y) in edges(box_of(tab, name)) {
      tab.point_at(css("canvas"), x, y)
      expect tab.count(css(".forecast")) == 0
      tap(tab, x, y)
      expect is_picked(tab, name) and fleet(tab).size == 7
      tab.click("Close")
    }
  }
}

test "just beyond a name, the page says how an instrument would be linked, and a tap drops it" {
  tab = open_tab("/")
  box = box_of(tab, "Minnow")
  (x, y) = each((box.x - 2.0, middle(box).1), (middle(box).0, box.y + box.height + 2.0))
  tab.point_at(css("canvas"), x, y)
  expect tab.texts(css(".forecast")) == ["Would be linked"]
  tap(tab, x, y)
  expect fleet(tab).size == 8
}

// New craft wait at the surface while there's no GPU, and their names spread over those nearby.
test "in a crowd, each name picks its own craft, whichever craft it covers" {
  set_time_limit(480s)
  tab = open_tab("/")
  for k in 0..12 { tap(tab, F64(560 + k * 15), 470.0) }
  for _ in 0..9 {
    tab.point_at(css("canvas"), 900.0, 300.0)
    tab.pointer_down()
    tab.point_at(css("canvas"), 1100.0, 300.0)
    tab.pointer_up()
  }

  names = fleet(tab)
  expect names.size == 28
  for k, box in tab.bounding_boxes(css(".name")) {
    (x, y) = edges(box)[k % 4]
    tap(tab, x, y)
    title = if names[k].to_int() is none { copy names[k] } else { "Instrument {names[k]}" }
    expect tab.texts(css(".inspector h2"))[0].starts_with("{title} holds")
  }
}

// The crosshair starts in the middle of the window, and moves 20 pixels at a time.
test "Enter on the far end of a name picks that craft" {
  tab = open_tab("/")
  for key in ["tab"] + List.filled(12, "a") + List.filled(2, "w") { tab.press(key) }
  (x, y) = middle(tab.bounding_box(css(".crosshair")))
  box = box_of(tab, "Pipit")
  expect middle(box).0 < x < box.x + box.width and box.y < y < box.y + box.height
  expect tab.count(css(".forecast")) == 0
  tab.press("enter")
  expect is_picked(tab, "Pipit") and fleet(tab).size == 7
}

test "a drag that starts on a name draws a loop" {
  tab = open_tab("/")
  (x, y) = middle(box_of(tab, "Minnow"))
  tab.point_at(css("canvas"), x, y)
  tab.pointer_down()
  tab.point_at(css("canvas"), x + 200.0, y)
  tab.pointer_up()
  expect fleet(tab)[7..] == ["Sprat"] and not is_picked(tab, "Minnow")
}

test "after Move, a tap on another craft's name is the instrument's order, and picks nothing" {
  tab = open_tab("/")
  for name in ["4", "Minnow"] {
    (x, y) = edges(box_of(tab, name))[0]
    tap(tab, x, y)
    if name == "4" { tab.click("Move") }
  }

  expect is_picked(tab, "Instrument 4") and tab.is_visible("Hasn't met the buoy since it moved.")
  expect fleet(tab).size == 7 and not tab.has_text(css("body"), "Waiting for")
}

fn is_in_window(box: BoundingBox, width: F64, height: F64) -> Bool {
  -box.width < box.x < width and -box.height < box.y < height
}

test "two names that meet outside the window stay out of it, and a tap there drops an instrument" {
  set_time_limit(480s)
  tab = open_paused()
  for _ in 0..2 { tap(tab, 1100.0, 230.0) }
  tab.click("1×")
  wait(3s)
  tab.click("Pause")
  expect ["5", "6"].all(name => is_in_window(box_of(tab, name), 1280.0, 800.0))
  tab.click("Zoom in")
  expect not ["5", "6"].any(name => is_in_window(box_of(tab, name), 1280.0, 800.0))
  tap(tab, 891.0, 102.0)
  expect fleet(tab)[7..] == ["5", "6", "7"]
}

test "on a phone, a zoom that leaves Pipit out of the window leaves its name out too" {
  set_time_limit(480s)
  tab = open_sized(360, 640)
  tab.click("Pause")
  tab.click("Zoom in")
  expect not is_in_window(box_of(tab, "Pipit"), 360.0, 640.0)
}
