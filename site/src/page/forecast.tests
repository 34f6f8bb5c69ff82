// What the page says of an aim or a loop, as the view changes under a pointer that's at rest.
import test_tabs { BrowserTab, css, open_tab }

with test_tabs

const canvas = css("canvas")

// Returns what the page says, once it has checked that the words are just above that place.
fn words_above(tab: BrowserTab, x: F64, y: F64) -> Text {
  box = tab.bounding_box(css(".forecast"))
  expect (box.x + box.width / 2.0 - x).abs() < 1.0
  expect (box.y + box.height / 2.0 - (y - 48.0)).abs() < 1.0
  tab.texts(css(".forecast")).join("")
}

test "after a pan by the arrow keys, the page says how a click would be linked" {
  tab = open_tab("/")
  tab.click("Pause")
  for _ in 0..2 { tab.click("Zoom in") }
  tab.focus("Pause")
  if each(false, true) { tab.press("shift+tab") } else { tab.focus(canvas) }
  tab.point_at(canvas, 800.0, 250.0)
  expect words_above(tab, 800.0, 250.0) == "Would be linked"
  for _ in 0..10 { tab.press("right") }
  expect words_above(tab, 800.0, 250.0) == "Would be cut off"
  tab.pointer_down()
  tab.pointer_up()
  expect tab.texts(css(".name.cut_off")) == ["5"]
}
