// What the page says of an aim or a loop, as the view changes under a pointer that's at rest.
import test_tabs { BrowserTab, css, open_tab, wait }
import ./helpers { begin_drag, box_of_name, canvas, fleet, forecast, middle_of, open_paused }

with test_tabs

// Returns what the page says, once it has checked that the words are just above that place.
fn words_above(tab: BrowserTab, x: F64, y: F64) -> Text {
  box = tab.bounding_box(css(".forecast"))
  expect (box.x + box.width / 2.0 - x).abs() < 1.0
  expect (box.y + box.height / 2.0 - (y - 48.0)).abs() < 1.0
  forecast(tab).join("")
}

test "after a pan by the arrow keys, the page says how a click would be linked" {
  tab = open_tab("/")
  tab.click("Pause")
  for _ in 0..2 { tab.click("Zoom in") }
  tab.focus("Pause")
  if each(false, true) { tab.press("shift+tab") } else { tab.focus(canvas) }
  tab.point_at(canvas, 800.0, 250.0)
  expect words_above(tab, 800.0, 250.0) == "Would be linked"
  for _ in 0..10 { tab.press("right") }
  expect words_above(tab, 800.0, 250.0) == "Would be cut off"
  tab.pointer_down()
  tab.pointer_up()
  expect tab.texts(css(".name.cut_off")) == ["5"]
}

type Pointer = resting | pressed | dragging
type Change = keys(Text) | zoom_button | resize(Int, Int)

const changes: List<Change> = [
  :zoom_button, :keys("right"), :keys("up up"), :keys("+"), :keys("left down"), :keys("-"),
  :resize(1100, 700), :keys("0"),
]

test "however the view changes, the words stay above the pointer, and letting go bears them out" {
  set_time_limit(480s)
  pointer = each(Pointer.all)
  tab = open_paused()
  var said = Set<Text>()
  for change in changes {
    if pointer == :dragging {
      tab.point_at(canvas, 1000.0, 150.0)
      tab.pointer_down()
    }

    tab.point_at(canvas, 740.0, 290.0)
    if pointer == :pressed { tab.pointer_down() }
    match change {
      :keys(keys) => for key in keys.words() { tab.press_in(canvas, key) }
      :zoom_button => tab.press_in("Zoom in", "enter")
      :resize(width, height) => tab.resize(width, height)
    }

    wait(500ms)
    words = words_above(tab, 740.0, 290.0)
    said.add(words)
    if pointer == :resting { tab.pointer_down() }
    tab.pointer_up()
    state = match words {
      "Would be linked" => "linked"
      "Would be weakly linked" => "weak"
      else => "cut_off"
    }

    expect fleet(tab).size == 8 and tab.count(css(".name.{state}:last-child")) == 1
    tab.press("ctrl+z")
  }

  expect said.size > 1
}

test "while a press is held, the page goes on showing what it will do, as craft come and go" {
  set_time_limit(480s)
  tab = open_paused()
  begin_drag(tab, [middle_of(box_of_name(tab, "Limpet"))])
  tab.press_in("1×", "enter")
  wait(4s)
  expect tab.count(css(".forecast")) == 0
  tab.pointer_up()
  expect tab.has_text(css(".inspector h2"), "Limpet holds")
}
