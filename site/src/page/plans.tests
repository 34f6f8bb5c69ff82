// What the page says of links, starting from an empty sea.
import shading { vec2 }
import test_tabs { BrowserTab, css }
import ./helpers {
  begin_loop, draw_loop, fleet, forecast, open_empty, pick, place_of_craft, play, point_at_place,
  ring_stroke, tap_place, totals,
}

with test_tabs

fn link_of(tab: BrowserTab, name: Str) -> Text {
  pick(tab, name)
  tab.texts(css(".route")).join("")
}

// No time passes after the drop.
fn open_two_rings(pipit_y: F32) -> BrowserTab {
  tab = open_empty()
  for y in [140, pipit_y] {
    draw_loop(tab, ring_stroke(y))
    play(tab, 4s)
  }

  tap_place(tab, vec2(830, pipit_y + 130))
  tab
}

fn links(tab: BrowserTab) -> List<Text> { fleet(tab).map(name => link_of(tab, name)) }

test "each panel says how its craft is linked, until a recall cuts the chain" {
  set_time_limit(240s)
  tab = open_two_rings(310)
  expect links(tab)
    == ["Linked directly.", "Linked through Minnow.", "Linked through Pipit, Minnow."]
  expect totals(tab).ends_with("on the way")

  pick(tab, "Minnow")
  tab.click("Recall")
  expect links(tab) == ["", "Cut off, 2,410 m from the buoy.", "Cut off, 4,890 m from the buoy."]
  expect totals(tab).ends_with("on the way · 1 cut off")
}

test "a weak join is named, and isn't counted as cut off" {
  set_time_limit(240s)
  tab = open_two_rings(355)
  expect links(tab)[1..]
    == ["Weakly linked through Minnow.", "Weakly linked through Pipit, Minnow."]
  expect totals(tab).ends_with("on the way")
}

test "the totals count the instruments that are cut off, and no submersibles" {
  set_time_limit(240s)
  tab = open_two_rings(395)
  tap_place(tab, vec2(830, 267))
  expect totals(tab).ends_with(" · 1 cut off")
  tap_place(tab, vec2(1200, 267))
  expect totals(tab).ends_with(" · 2 cut off")
  play(tab, 6s)
  expect link_of(tab, "5") == "Cut off, 3,700 m from Minnow's loop."
  expect link_of(tab, "6") == "Linked through Minnow."
}

test "a name is marked if its craft is weakly linked or cut off" {
  set_time_limit(240s)
  tab = open_two_rings(355)
  tap_place(tab, vec2(1200, 267))
  marked = ["linked", "weak", "cut_off"].map(state => tab.texts(css(".name.{state}")))
  expect marked == [["Minnow"], ["Pipit", "5"], ["6"]]
  expect tab.count(css(".name svg")) == 3 and tab.count(css(".name.linked svg")) == 0
}

// ## New orders

const waiting_for_pipit = "Waiting for Pipit's new loop."

fn permits(tab: BrowserTab) -> List<Text> { tab.texts(css(".memory button")) }

test "a new loop links its submersible at once, and nothing moves until the world does" {
  set_time_limit(240s)
  tab = open_two_rings(395)
  play(tab, 60s)
  pick(tab, "Pipit")
  expect tab.is_visible("Pipit holds 10 of 24 copies") and tab.count(css(".orders button")) == 3
  (held, at) = (permits(tab), place_of_craft(tab, "Pipit"))

  tab.click("New loop")
  expect tab.is_visible(waiting_for_pipit) and tab.is_visible("Drag to draw the loop.")
  draw_loop(tab, ring_stroke(350, half_height: 130))
  expect not tab.is_visible(waiting_for_pipit)
  expect tab.is_visible("Hasn't met the buoy since it moved.")
  expect permits(tab) == held and (place_of_craft(tab, "Pipit") - at).length() < 0.1
  expect links(tab)
    == ["Linked directly.", "Linked through Minnow.", "Linked through Pipit, Minnow."]
  expect totals(tab).ends_with("10 on the way")

  pick(tab, "Minnow")
  tab.click("Recall")
  expect tab.is_disabled("New loop")
}

test "with the whole fleet in the water, an instrument can be moved and a loop redrawn" {
  set_time_limit(240s)
  tab = open_empty()
  tap_place(tab, vec2(830, 700))

  // These tap the sky, since the names of those just dropped hang below the surface.
  for k in 0..15 { tap_place(tab, vec2(F32(200 + k * 10), -20)) }

  play(tab, 30s)
  pick(tab, "5")
  expect fleet(tab).size == 16 and tab.is_visible("Instrument 5 holds 10 of 10 copies")
  tab.click("Move")
  expect tab.is_visible("Waiting for Instrument 5's new station.")
  draw_loop(tab, [vec2(1000, 100), vec2(1300, 100)])
  expect fleet(tab).size == 16 and tab.is_visible("Waiting for Instrument 5's new station.")
  tap_place(tab, vec2(830, 60))
  expect tab.is_visible("Linked directly.") and totals(tab).ends_with(" · 15 cut off")

  draw_loop(tab, [vec2(1300, 300), vec2(1000, 300)])
  play(tab, 6s)
  for _ in 0..11 { draw_loop(tab, [vec2(1000, 100), vec2(1300, 100)]) }
  pick(tab, "Minnow")
  tab.click("New loop")
  draw_loop(tab, ring_stroke(140))
  expect fleet(tab).size == 28 and tab.is_visible("Linked directly.")
  expect not tab.has_text(css("body"), "is in the water")
}

test "while the page waits for a loop, nothing is dropped or picked, until Escape" {
  set_time_limit(240s)
  tab = open_two_rings(310)
  pick(tab, "Pipit")
  tab.click("New loop")
  tap_place(tab, vec2(1200, 200))
  tap_place(tab, place_of_craft(tab, "Minnow"))
  draw_loop(tab, [vec2(1200, 200), vec2(1230, 200)])
  expect tab.is_visible("That loop is too small to patrol.") and tab.is_visible(waiting_for_pipit)
  expect fleet(tab).size == 3 and tab.has_text(css(".inspector h2"), "Pipit holds")

  tab.press("escape")
  expect not tab.is_visible(waiting_for_pipit)
  draw_loop(tab, ring_stroke(700))
  expect fleet(tab) == ["Minnow", "Pipit", "5", "Limpet"]
  expect tab.is_visible("Linked through Minnow.") and tab.is_visible("Has never met the buoy.")

  play(tab, 10s)
  tab.click("Close")
  expect tab.has_text(css(".inspector h2"), "Following reading")
  expect fleet(tab) == ["Minnow", "Pipit", "5", "Limpet"]
}

// ## What a loop or a station would be

test "a loop that's being drawn would be linked, but not in place of the loop that links it" {
  set_time_limit(240s)
  tab = open_two_rings(310)
  begin_loop(tab, ring_stroke(480)[..3])
  expect forecast(tab) == ["Too small so far"]
  for place in ring_stroke(480)[3..] { point_at_place(tab, place) }
  expect forecast(tab) == ["Would be linked"]
  tab.pointer_up()

  pick(tab, "Minnow")
  tab.click("New loop")
  point_at_place(tab, vec2(830, 300))
  expect forecast(tab) == []
  begin_loop(tab, ring_stroke(480))
  expect forecast(tab) == ["Would be cut off"]
  expect tab.is_visible("Linked directly.") and tab.count(css(".name.cut_off")) == 0
  tab.pointer_up()
  expect tab.count(css(".name.cut_off")) == 4
}

test "an instrument that's aimed says what it would be, unless a tap would pick or do nothing" {
  set_time_limit(240s)
  tab = open_two_rings(355)
  aims = [
    vec2(830, 140),
    vec2(700, 355),
    vec2(830, 650),
    place_of_craft(tab, "Pipit"),
    vec2(200, 900),
  ]
  expect aims.map(aim => {
    point_at_place(tab, aim)
    forecast(tab).join("")
  }) == ["Would be linked", "Would be weakly linked", "Would be cut off", "", ""]

  pick(tab, "5")
  tab.click("Move")
  expect forecast(tab) == []
  point_at_place(tab, place_of_craft(tab, "Minnow"))
  expect forecast(tab) == ["Would be linked"]
}

// ## Easier to read

test "the inspector leaves a stranded reading after a minute, unless it was picked" {
  set_time_limit(240s)
  tab = open_two_rings(395)
  play(tab, 30s)
  first = tab.texts(css(".inspector h2"))
  play(tab, 50s)
  expect tab.has_text(css(".inspector h2"), "Following")
    and tab.texts(css(".inspector h2")) != first

  tap_place(tab, vec2(830, 525))
  tab.click(css(".memory button:first-child"))
  play(tab, 130s)
  expect tab.texts(css(".inspector h2")) == first
}
