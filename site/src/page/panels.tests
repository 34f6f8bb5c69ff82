import test_tabs { BoundingBox, BrowserTab, css }
import ./helpers { box_of_name, canvas, fleet, open_playing, tap }

with test_tabs

fn overlap(a: BoundingBox, b: BoundingBox) -> Bool {
  a.x < b.x + b.width and b.x < a.x + a.width and a.y < b.y + b.height and b.y < a.y + a.height
}

fn count_under_panels(tab: BrowserTab, target: Str) -> Int {
  if tab.count(css(".panel")) == 0 { return 0 }
  panels = tab.bounding_boxes(css(".panel"))
  tab.bounding_boxes(target).count(box => panels.any(panel => overlap(panel, box)))
}

// Minnow has room for 24 copies, and its name is just below it.
fn pick_minnow(tab: BrowserTab) {
  name = box_of_name(tab, "Minnow")
  tap(tab, name.x + name.width / 2.0, name.y)
  expect tab.has_text(css(".inspector h2"), "Minnow holds")
}

test "in a small window, the wreck's question mark can be got out from under the inspector" {
  set_time_limit(480s)
  tab = open_playing(960, 600)
  tab.click("Hide the panels")
  expect count_under_panels(tab, css(".rumor")) == 0
}

test "on a phone held sideways, a craft's memory doesn't cover the speed buttons" {
  set_time_limit(480s)
  tab = open_playing(844, 340)
  pick_minnow(tab)
  expect count_under_panels(tab, css(".masthead button")) == 0
}

test "in any window, no panel covers a button, and the whole chart can be uncovered" {
  set_time_limit(480s)
  (width, height) = each((320, 560), (390, 750), (640, 320), (844, 340), (960, 600), (1920, 1000))
  tab = open_playing(width, height)
  controls = css("button:not(.panel button)")
  expect count_under_panels(tab, controls) == 0
  pick_minnow(tab)
  expect count_under_panels(tab, controls) == 0
  expect tab.bounding_boxes(css(".panel")).all(panel => panel.y >= 0.0)
  buttons = tab.bounding_boxes(controls)
  expect buttons.all(a => buttons.count(b => overlap(a, b)) == 1)

  tab.click("Hide the panels")
  expect tab.count(css(".panel")) == 0
  tab.click("Show the panels")
  expect tab.count(css(".panel")) == 2

  // A craft that's picked has to be seen.
  tab.click("Hide the panels")
  pick_minnow(tab)
  tab.click("Recall")
  expect tab.is_visible("Taking its copies home to the buoy.")
}

test "a tap on a headline drops nothing, but one on the rock just above them does" {
  set_time_limit(480s)
  tab = open_playing(1280, 800)
  before = fleet(tab)
  headline = tab.bounding_boxes(css(".news li"))[0]
  x = headline.x + headline.width / 2.0
  tap(tab, x, headline.y + headline.height / 2.0)
  expect fleet(tab) == before
  tap(tab, x, tab.bounding_box(css(".news")).y - 3.0)
  expect fleet(tab) == before + ["5"]
}

// Zoomed in, there's water behind the panels. Minnow is picked, which a tap on the chart would
// undo.
test "in any window, a tap anywhere on a panel leaves the fleet and the picked craft alone" {
  set_time_limit(480s)
  (width, height) = each((390, 750), (844, 340), (1280, 800))
  tab = open_playing(width, height)
  pick_minnow(tab)
  tab.click("Zoom in")
  before = fleet(tab)
  for panel in tab.bounding_boxes(css(".panel")) {
    for (across, down) in [(0.02, 0.5), (0.98, 0.5), (0.5, 0.02), (0.5, 0.98), (0.5, 0.2)] {
      tap(tab, panel.x + panel.width * across, panel.y + panel.height * down, target: css("main"))
      expect fleet(tab) == before
      expect tab.has_text(css(".inspector h2"), "Minnow holds")
    }
  }
}

test "Enter on the headlines does nothing either, until they're put away" {
  set_time_limit(480s)
  tab = open_playing(1280, 800)
  for key in ["tab"] + List.filled(16, "a") + List.filled(14, "s") { tab.press(key) }
  expect count_under_panels(tab, css(".crosshair")) == 1
  tab.press("enter")
  expect tab.count(css(".name")) == 7

  tab.click("Hide the panels")
  for _ in 0..2 { tab.press_in(canvas, "enter") }
  expect tab.count(css(".name")) == 8
}

test "a loop that's begun in the water can be drawn across the headlines, and end on them" {
  set_time_limit(480s)
  tab = open_playing(1280, 800)
  news = tab.bounding_box(css(".news"))
  tab.point_at(canvas, 900.0, 200.0)
  tab.pointer_down()
  tab.point_at(canvas, news.x + 10.0, news.y + 10.0)
  tab.point_at(canvas, news.x + news.width - 10.0, news.y + 50.0)
  tab.pointer_up()
  expect tab.texts(css(".name"))[7..] == ["Sprat"]
}

test "each name fits its tag, and none covers another, even with the whole fleet at the buoy" {
  set_time_limit(480s)
  (width, height) = each((390, 750), (1280, 800))
  tab = open_playing(width, height)
  tab.click("Pause")
  (x, y) = (F64(width) / 2.0, F64(height) / 2.0 + 60.0)
  for _ in 0..12 { tap(tab, x, y) }
  for _ in 0..9 {
    tab.pointer_down()
    tab.point_at(canvas, x + 150.0, y)
    tab.pointer_up()
    tab.point_at(canvas, x, y)
  }

  names = tab.bounding_boxes(css(".name"))
  expect names.size == 28
  for k, name in names {
    expect names.count(other => overlap(name, other)) == 1
    expect not tab.overflows_horizontally(css(".name:nth-child({k + 1})"))
  }
}

fn is_inside(box: BoundingBox, width: Int, height: Int) -> Bool {
  box.x >= 0.0
    and box.y >= 0.0
    and box.x + box.width <= F64(width)
    and box.y + box.height <= F64(height)
}

test "the key explains permits, gold and the three states, and all of it fits any window" {
  set_time_limit(480s)
  (width, height) = each((320, 560), (390, 750), (640, 320), (844, 340), (1280, 800))
  tab = open_playing(width, height)
  expect tab.count(css("dialog")) == 0
  tab.click("Key")
  expect tab.texts(css("dialog dt")) == ["Permits", "Gold", "Linked", "Weakly linked", "Cut off"]
  frame = tab.bounding_box(css("dialog"))
  expect is_inside(frame, width, height) and not tab.overflows_horizontally(css("dialog"))
  last = tab.bounding_box("Close the key")
  expect last.y + last.height <= frame.y + frame.height

  // A tap beside it only puts it away.
  if each(false, true) {
    tab.click("Close the key")
  } else {
    tap(tab, -4.0, 100.0, target: css("dialog"))
  }

  expect tab.count(css("dialog")) == 0 and tab.count(css(".name")) == 7
}

test "in any window, a craft's buttons are in sight, and so is Cancel while the page waits" {
  set_time_limit(480s)
  (width, height) = each((320, 560), (390, 750), (640, 320), (844, 340), (960, 600))
  tab = open_playing(width, height)
  pick_minnow(tab)
  panel = tab.bounding_box(css(".inspector"))
  expect tab.bounding_boxes(css(".orders button"))
    .all(button => button.y + button.height <= panel.y + panel.height)
  tab.click("New loop")
  expect is_inside(tab.bounding_box("Cancel"), width, height)
  expect count_under_panels(tab, css("button:not(.panel button)")) == 0
}

test "in any window, Undo is in reach, and a tap on it never goes through to the water" {
  set_time_limit(480s)
  (width, height) = each((320, 560), (360, 640), (390, 750), (640, 320), (844, 340), (1280, 800))
  tab = open_playing(width, height)
  tab.click("Pause")
  undo = tab.bounding_box("Undo")
  expect is_inside(undo, width, height) and tab.bounding_box(css(".controls")).height < 80.0
  for _ in 0..4 { tap(tab, F64(width) / 2.0 - 10.0, F64(height) / 2.0 + 30.0) }

  // The notices pile up meanwhile, and by the last tap the button is disabled.
  for left in [10, 9, 8, 7, 7] {
    tap(tab, undo.x + undo.width / 2.0, undo.y + undo.height / 2.0, target: css("main"))
    expect tab.count(css(".name")) == left
  }
}
