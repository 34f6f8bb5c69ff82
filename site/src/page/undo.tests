// The Undo button and its keys.
import shading { Vec2, vec2 }
import test_tabs { BrowserTab, css }
import ./helpers {
  draw_loop, fleet, open_empty, open_paused, pick, play, ring_stroke, tap, tap_place, totals,
}

with test_tabs

const opening_fleet: List<Text> = ["1", "2", "3", "4", "Minnow", "Pipit", "Limpet"]
const far_east = vec2(1150, 200)
const pipit = vec2(393, 343)

// It's round, and reaches from Minnow's loop to a station in the far east.
fn bridge() -> List<Vec2> { ring_stroke(200).map(at => at + vec2(1015 - 830, 0)) }

fn heading(tab: BrowserTab) -> Text { tab.texts(css(".inspector h2")).join("") }

test "the button or the keys take back a drop, but never the opening fleet" {
  set_time_limit(240s)
  tab = open_paused()
  before = totals(tab)
  expect tab.is_disabled("Undo")
  tab.press("ctrl+z")
  expect fleet(tab) == opening_fleet and not tab.has_text(css("body"), "Took back")

  tap_place(tab, far_east)
  expect totals(tab) == "{before} · 1 cut off"
  match each("Undo", "ctrl+z", "meta+z") {
    "Undo" => tab.click("Undo")
    keys => tab.press(keys)
  }

  expect tab.is_visible("Took back Instrument 5.") and tab.is_disabled("Undo")
  expect fleet(tab) == opening_fleet and totals(tab) == before
}

test "links are true at once after an undo, and a name is used again but not a number" {
  set_time_limit(240s)
  tab = open_paused()
  tap_place(tab, far_east)
  draw_loop(tab, bridge())
  pick(tab, "5")
  expect tab.is_visible("Linked through Sprat, Minnow.") and totals(tab).ends_with("on the way")

  tab.click("Undo")
  expect tab.is_visible("Took back Sprat.")
  expect tab.texts(css(".route")) == ["Cut off, 2,600 m from Minnow's loop."]
  expect tab.texts(css(".name.cut_off")) == ["5"] and totals(tab).ends_with(" · 1 cut off")
  tab.click("Undo")
  expect tab.is_visible("Took back Instrument 5.") and fleet(tab) == opening_fleet

  draw_loop(tab, bridge())
  tap_place(tab, far_east)
  expect fleet(tab)[7..] == ["Sprat", "6"]
}

test "a drop that was refused doesn't count, and the instrument that's taken back is free at once" {
  set_time_limit(240s)
  tab = open_paused()
  for k in 0..13 { tap_place(tab, vec2(F32(1050 + k * 10), 250)) }
  expect tab.is_visible("Every instrument is in the water. Tap one to recall it.")
  tab.click("Undo")
  expect tab.is_visible("Took back Instrument 16.")
  tap_place(tab, far_east)
  expect fleet(tab)[17..] == ["15", "17"]
}

test "a submersible that has patrolled an empty sea for a minute is gone at once" {
  set_time_limit(240s)
  tab = open_empty()
  draw_loop(tab, ring_stroke(600))
  play(tab, 60s)
  expect fleet(tab) == ["Minnow"]
  tab.click("Undo")
  expect tab.is_visible("Took back Minnow.") and fleet(tab) == []
}

test "nothing from before a recall or a new loop can be taken back" {
  set_time_limit(240s)
  tab = open_paused()
  for x in [F32(1150), 1250] { tap_place(tab, vec2(x, 200)) }
  tap_place(tab, pipit)
  expect not tab.is_disabled("Undo")
  order = each("Recall", "New loop")
  tab.click(order)
  if order == "New loop" { draw_loop(tab, ring_stroke(400)) }
  expect tab.is_disabled("Undo")

  tap_place(tab, vec2(1350, 200))
  tab.click("Undo")
  expect tab.is_visible("Took back Instrument 7.") and tab.is_disabled("Undo")
  tab.press("ctrl+z")
  expect fleet(tab) == opening_fleet + ["5", "6"]
}

test "the craft's panel closes, which ends the wait for its order" {
  set_time_limit(240s)
  tab = open_paused()
  draw_loop(tab, bridge())
  pick(tab, "Sprat")
  tab.click("New loop")
  expect tab.is_visible("Waiting for Sprat's new loop.")
  tab.press("ctrl+z")
  expect tab.is_visible("Took back Sprat.") and heading(tab).starts_with("Following reading")
  expect not tab.has_text(css("body"), "Waiting for")
  tap_place(tab, far_east)
  expect fleet(tab) == opening_fleet + ["5"]
}

test "a wait for another craft's order goes on" {
  set_time_limit(240s)
  tab = open_paused()
  tap_place(tab, far_east)
  tap_place(tab, pipit)
  tab.click("New loop")
  tab.click("Undo")
  expect fleet(tab) == opening_fleet and tab.is_visible("Waiting for Pipit's new loop.")

  // The button was disabled while it had the focus, but Escape is still heard.
  if each(false, true) { tab.press("escape") } else { draw_loop(tab, ring_stroke(400)) }
  expect fleet(tab) == opening_fleet and heading(tab).starts_with("Pipit holds")
  expect not tab.has_text(css("body"), "Waiting for")
}

test "a craft with undelivered copies takes them to the buoy, and the page says so" {
  set_time_limit(240s)
  tab = open_empty()
  tap_place(tab, vec2(830, 600))
  play(tab, 40s)
  pick(tab, "5")
  tab.click("Move")
  expect totals(tab).ends_with(" · 10 on the way · 1 cut off")
  tab.click("Undo")
  expect tab.is_visible("Took back Instrument 5. It's taking its copies to the buoy first.")
  expect totals(tab).ends_with(" · 10 on the way") and fleet(tab) == ["5"]
  expect heading(tab).starts_with("Following reading") and tab.count(css(".permit")) == 8
  expect tab.is_disabled("Undo") and not tab.has_text(css("body"), "Waiting for")

  play(tab, 16s)
  expect totals(tab).ends_with(" · 0 on the way") and fleet(tab) == []
}

test "keys that are held down take back one craft, and other keys with Z take back none" {
  set_time_limit(240s)
  tab = open_paused()
  for _ in 0..2 { tap_place(tab, far_east) }
  for keys in ["z", "ctrl+shift+z", "ctrl+alt+z"] { tab.press(keys) }
  expect fleet(tab)[7..] == ["5", "6"]
  for key in ["ctrl", "z"] { tab.key_down(key) }
  tab.key_repeat("z")
  expect fleet(tab)[7..] == ["5"]
}

test "the keys take nothing back while the key to the chart is open" {
  set_time_limit(240s)
  tab = open_paused()
  tap(tab, 1000.0, 200.0)
  tab.click("Key")
  tab.press("ctrl+z")
  expect fleet(tab) == opening_fleet + ["5"]
  tab.click("Close the key")
  tab.press("ctrl+z")
  expect fleet(tab) == opening_fleet and tab.is_visible("Took back Instrument 5.")
}
