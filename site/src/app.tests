import math { tau }
import shading { Vec2, direction, srgb, vec2 }
import test_tabs { BrowserTab, css, open_blank_tab, wait }
import ./page/helpers {
  canvas, draw_loop, fleet, middle_of, open_playing, place_of_craft, point_at_place, tap, tap_place,
  totals,
}
import ./page/lens
import ./picture/plankton { Plankton }
import ./picture/sketch { is_like }
import ./picture/wildlife { look_of, places_on }
import ./sea/expedition { Expedition }
import ./sea/opening
import ./sea/wonders { Wonder }

with test_tabs

const test_lens = lens.Lens { window: vec2(960, 600) }

const third_instrument = 3
const minnow = 5
const limpet = 7

// The opening is always the same, so a twin of the page's expedition says where to look.
fn twin() -> Expedition {
  var sea = opening.fleet()
  _ = sea.advance(100)
  sea
}

fn open_drawn() -> BrowserTab { open_playing(960, 600, is_drawn: true) }

fn color_at(tab: BrowserTab, place: Vec2, through: lens.Lens = test_lens) -> (Int, Int, Int) {
  at = through.to_window(place).to_f64()
  color = tab.color_at(canvas, at.x, at.y)
  (Int(color.r), Int(color.g), Int(color.b))
}

fn is_gray(tab: BrowserTab, place: Vec2) -> Bool {
  (red, green, blue) = color_at(tab, place)
  (red - blue).abs() < 10 and 10 < green < 80
}

test "the first screen has a partly colored chart, the buoy, instruments and submersibles" {
  set_time_limit(480s)
  tab = open_drawn()
  expect is_gray(tab, vec2(1300, 300))
  water = color_at(tab, vec2(730, 170))
  expect water.2 > water.0 + 60
  buoy = color_at(tab, vec2(810, 3))
  expect buoy.0 > 200
  lamp = color_at(tab, vec2(610, 610))
  expect lamp.1 > 240 and lamp.2 < 170

  hull = color_at(tab, twin().place_of(minnow))
  expect hull.0 > 240 and hull.1 > 190 and hull.2 < 130
}

// Drawing is slow in a test, so only the last frame is drawn.
fn let_pass(tab: BrowserTab, time: Duration) {
  tab.set_gpu_drawing(false)
  tab.set_frame_rate(4)
  wait(time)
  tab.set_gpu_drawing(true)
  wait(500ms)
}

test "a tap drops an instrument, whose patch stays gray until a drawn loop fetches its readings" {
  set_time_limit(480s)
  tab = open_drawn()
  (station, beside) = (vec2(1280, 420), vec2(1350, 385))
  tap_place(tab, station)
  tab.click("8×")
  let_pass(tab, 4s)
  expect color_at(tab, station).1 > 240
  expect is_gray(tab, beside)

  draw_loop(tab, [vec2(1250, 400), vec2(1000, 300), vec2(800, 60), vec2(1100, 150)])
  let_pass(tab, 12s)
  expect not is_gray(tab, beside)
}

test "README.md's first discovery works as it's written" {
  set_time_limit(480s)
  (width, height) = each((960, 600), (1920, 1000))
  tab = open_playing(width, height)
  tab.set_frame_rate(4)
  (x, y) = tab.bounding_boxes(css(".rumor")).map(middle_of).max() else panic("there are eight")
  tap(tab, x, y)
  expect totals(tab).ends_with(" · 1 cut off")
  wait(4s)

  draw_loop(tab, [vec2(800, 0), place_of_craft(tab, "5")])
  expect fleet(tab)[7..] == ["5", "Sprat"] and totals(tab).ends_with("on the way")
  expect not tab.has_text(css(".news"), "Jellyfish")
  wait(30s)
  expect tab.has_text(css(".news"), "Jellyfish bloom off the east shelf")
}

test "a loop that's too small is explained, and pausing stops the news" {
  set_time_limit(480s)
  tab = open_drawn()
  draw_loop(tab, [vec2(1200, 200), vec2(1230, 200)])
  expect tab.is_visible("That loop is too small to patrol.")
  tab.click("Pause")
  before = totals(tab)
  let_pass(tab, 15s)
  expect totals(tab) == before
  tab.click("8×")
  let_pass(tab, 5s)
  expect totals(tab) != before
}

test "a browser with no GPU is told so" {
  tab = open_blank_tab()
  tab.visit("/")
  expect tab.is_visible("This page needs WebGPU.")
}

test "before the first frame, the inspector agrees that readings are on the way" {
  tab = open_blank_tab()
  tab.visit("/")
  expect tab.has_text(css(".totals"), "29 on the way")
  expect tab.has_text(css(".inspector"), "Following reading")
}

test "a wonder is hidden until it's charted, and then it's drawn and makes the news" {
  set_time_limit(480s)
  tab = open_drawn()
  mantle = vec2(1040, 440)
  expect is_gray(tab, mantle)
  expect tab.is_visible("3 of 11 discoveries") and tab.count(css(".rumor")) == 8
  expect tab.texts(css(".news p")) == [
    "Each ? hides another. Drop an instrument there, and link it to the buoy with loops that touch.",
  ]

  tap_place(tab, vec2(1000, 380))
  draw_loop(tab, [vec2(980, 330), vec2(800, 50)])
  tab.click("8×")
  let_pass(tab, 10s)
  (red, green, _) = color_at(tab, mantle)
  expect red > 200 and red > green + 40
  expect tab.texts(css(".news li")).has("Giant squid is real, and looking at us 5,280 m")
}

// Looks at enough places that eight of them should be on its body, and asks for three.
fn shows(tab: BrowserTab, wonder: Wonder) -> Bool {
  look = look_of(wonder)
  places_on(wonder, 800 / look.percent).count(place => {
    (red, green, blue) = color_at(tab, place)
    is_like(srgb(u32(red * 65536 + green * 256 + blue)), look.body)
  }) >= 3
}

test "all eleven discoveries can be found, and each is then in the picture" {
  set_time_limit(480s)
  tab = open_drawn()
  expect Wonder.all.filter(wonder => shows(tab, wonder)) == [:sardines, :whale, :corals]

  // These are by the question marks, but clear of the panels and of the opening fleet.
  stations: List<Vec2> = [
    vec2(190, 95),
    vec2(1340, 160),
    vec2(1285, 440),
    vec2(1010, 440),
    vec2(850, 590),
    vec2(570, 620),
    vec2(1060, 660),
    vec2(835, 860),
  ]
  tab.set_gpu_drawing(false)
  tab.set_frame_rate(4)
  tab.click("8×")
  for station in stations { tap_place(tab, station) }
  wait(4s)

  // Each takes its readings up. So does the third instrument, whose glow would hide the tube worms.
  for station in stations + [vec2(610, 610)] {
    tap_place(tab, station)
    tab.click("Recall")
  }

  let_pass(tab, 3s)
  expect tab.is_visible("11 of 11 discoveries") and tab.count(css(".rumor")) == 0
  expect tab.is_visible("Everything is found. Can you color in the rest?")
  expect Wonder.all.filter(wonder => not shows(tab, wonder)) == []
}

test "a craft's copy can be followed, with eight permits on show, and the craft recalled" {
  set_time_limit(480s)
  tab = open_drawn()
  expect tab.count(css(".permit")) == 8
  tap_place(tab, vec2(610, 610))
  expect tab.is_visible("Instrument 3 holds 10 of 10 copies")
  tab.click(css(".memory button:first-child"))
  expect tab.has_text(css(".inspector ul"), "Instrument 3") and tab.count(css(".permit")) == 8

  tap_place(tab, vec2(610, 610))
  tab.click("Recall")
  expect tab.is_visible("Taking its copies home to the buoy.")
  expect tab.texts(css(".name")).has("3")
  let_pass(tab, 12s)
  expect not tab.texts(css(".name")).has("3")
  expect tab.is_visible("Delivered. These copies are waiting for word of it.")
  expect tab.count(css(".permit")) == 8 and tab.count(css(".retired .permit")) >= 4
}

test "copies glow around their carrier, loops are drawn, and the totals are right" {
  set_time_limit(480s)
  tab = open_drawn()
  sea = twin()
  var motes = Plankton()
  motes.advance(sea, [], 0)
  for reading, _ in sea.network.carriers[third_instrument].copies {
    at = motes.place_of(third_instrument, reading, sea)
    expect 20 < (at - vec2(610, 610)).length() < 50
    expect color_at(tab, at).1 > 140
  }

  :patrol(patrol) = sea.fleet[limpet - 1].job else panic("Limpet is a submersible")
  expect patrol.points[30..36].all(dot => color_at(tab, dot).0 > 60)
  expect tab.texts(css(".totals")) == ["18% charted · 76 delivered · 29 on the way"]
}

test "a paused chart draws the gap to a station that's cut off at once" {
  set_time_limit(480s)
  tab = open_drawn()
  tab.click("Pause")
  in_the_gap = vec2(1216, 230.8)
  expect is_gray(tab, in_the_gap)

  // Without Minnow no loop is linked, so the gap runs from the new station to the buoy.
  tap_place(tab, twin().place_of(minnow))
  tab.click("Recall")
  tap_place(tab, vec2(1320, 280))
  wait(50ms)
  (red, _, blue) = color_at(tab, in_the_gap)
  expect red > blue + 40
}

test "after an undo, a paused chart at once loses the loop and draws the gap that it left" {
  set_time_limit(480s)
  tab = open_drawn()
  tab.click("Pause")
  (on_the_loop, in_the_gap) = (vec2(1200, 90), vec2(1230, 138.6))
  tap_place(tab, vec2(1300, 140))
  draw_loop(tab, [vec2(900, 90), vec2(1330, 90)])
  wait(50ms)
  expect not is_gray(tab, on_the_loop) and is_gray(tab, in_the_gap)

  tab.click("Undo")
  wait(50ms)
  (red, _, blue) = color_at(tab, in_the_gap)
  expect is_gray(tab, on_the_loop) and red > blue + 40
}

test "word of a delivery flashes gold where it's heard" {
  set_time_limit(480s)
  var sea = twin(), delay = 0ms
  while not sea.advance(0.125).any(event => event is :told(_, listener) and listener == limpet) {
    delay += 125ms
  }

  // This catches the spark as it comes in from Minnow, since Limpet's pale hull would outshine it.
  tab = open_drawn()
  let_pass(tab, delay - 250ms)
  tab.click("Pause")
  (red, _, blue) = color_at(tab, sea.place_of(limpet).mix(sea.place_of(minnow), 0.25))
  expect red > 180 and red > blue + 40
}

test "a loop shows while it's being drawn, and the expedition outlives its GPU" {
  set_time_limit(480s)
  tab = open_drawn()
  point_at_place(tab, vec2(1200, 80))
  tab.pointer_down()
  point_at_place(tab, vec2(1500, 80))
  wait(50ms)
  expect color_at(tab, vec2(1400, 80)).0 > 180
  tab.pointer_up()

  tab.lose_gpu(missing_for: 5s)
  let_pass(tab, 7s)
  expect is_gray(tab, vec2(1300, 300)) and tab.texts(css(".name")).has("Sprat")
}

test "a zoom enlarges the fleet and the ink together, and a phone starts closer" {
  set_time_limit(480s)
  tab = open_drawn()
  tab.click("Zoom in")
  wait(50ms)
  closer = lens.Lens { ..test_lens, zoom: 2 }
  expect color_at(tab, vec2(610, 610), through: closer).1 > 240
  water = color_at(tab, vec2(730, 170), through: closer)
  expect water.2 > water.0 + 60

  // Before the zoom, this pixel was in the water that's been charted.
  dry = color_at(tab, vec2(870, 340), through: closer)
  expect (dry.0 - dry.2).abs() < 10

  tab.click("Show all")
  tab.resize(300, 600)
  wait(50ms)
  lamp = color_at(tab, vec2(610, 610), through: lens.Lens { window: vec2(300, 600), zoom: 2 })
  expect lamp.1 > 200 and lamp.2 < 170
}

// How much brighter the picture is on a circle than just outside it.
fn ring_strength(tab: BrowserTab, center: Vec2, radius: F32) -> Int {
  edge = center + vec2(0.6, -0.8) * radius
  brightest = [-1, 0, 1].map(k => color_at(tab, edge + vec2(F32(k), 0)).2).max() else 0
  brightest - color_at(tab, edge + vec2(8, 0)).2
}

test "the pointer shows an instrument's reach, or the range of the craft that's under it" {
  set_time_limit(480s)
  tab = open_drawn()
  (open_water, instrument) = (vec2(1200, 250), vec2(610, 610))
  point_at_place(tab, open_water)
  wait(20ms)
  expect ring_strength(tab, open_water, 150) > 15 and ring_strength(tab, instrument, 80) < 10
  point_at_place(tab, instrument)
  wait(20ms)
  expect ring_strength(tab, open_water, 150) < 10 and ring_strength(tab, instrument, 80) > 15

  // Only a craft that's been picked keeps its ring once the pointer has left.
  tab.hover("3×")
  wait(20ms)
  expect ring_strength(tab, instrument, 80) < 10
  tap_place(tab, instrument)
  tab.hover("3×")
  wait(20ms)
  expect ring_strength(tab, instrument, 80) > 15
}

test "after a pan, the ring is round the place that's under the pointer now" {
  set_time_limit(480s)
  tab = open_drawn()
  tab.set_gpu_drawing(false)
  tab.click("Zoom in")
  tab.point_at(canvas, 600.0, 200.0)
  for _ in 0..3 { tab.press_in(canvas, "right") }
  tab.set_gpu_drawing(true)
  wait(50ms)

  // The ring's radius is 159 pixels at this zoom.
  blue = List.filled_by(12, k => Int(tab.color_at(canvas, F64(757 + k), 200.0).b))
  expect blue[..5].any(on_the_ring => on_the_ring > blue[11] + 15)
}

test "the crosshair shows an instrument's reach, and then the loop that it's laying" {
  set_time_limit(480s)
  tab = open_drawn()
  for key in ["tab"] + List.filled(10, "d") { tab.press(key) }
  wait(20ms)
  expect ring_strength(tab, test_lens.to_trench(630.0, 300.0), 150) > 15

  for key in ["space"] + List.filled(8, "w") { tab.press(key) }
  wait(20ms)
  expect color_at(tab, test_lens.to_trench(630.0, 260.0)).0 > 180
}

test "a craft's memory lists each copy's permits, and 3× runs three times as fast" {
  set_time_limit(480s)
  tab = open_drawn()
  tab.set_gpu_drawing(false)
  sea = twin()
  tap_place(tab, sea.place_of(limpet))
  copies = sea.network.carriers[limpet].copies
  expect tab.texts(css(".memory button")) == copies.keys().sorted().map(id => "{copies[id]}")
  expect tab.count(css(".memory > *")) == 24

  // Limpet's loop doesn't reach the buoy, but Minnow's does.
  expect tab.is_visible("Has never met the buoy.")
  tap_place(tab, sea.place_of(minnow))
  expect tab.is_visible("Met the buoy 8 s ago.")
  tab.set_frame_rate(4)
  tab.click("3×")
  wait(1s)
  expect tab.is_visible("Met the buoy 11 s ago.")
}

test "the copy that's picked is followed in the panel, and ringed in the picture" {
  set_time_limit(480s)
  tab = open_drawn()
  tab.click("Pause")
  sea = twin()
  reading = sea.network.carriers[third_instrument].copies.keys().min() else panic("it's full")
  var motes = Plankton()
  motes.advance(sea, [], 0)
  mote = motes.place_of(third_instrument, reading, sea)
  around = List.filled_by(24, k => mote + direction(F32(k) * tau / 24) * 11)
  expect around.count(at => color_at(tab, at).0 > 150) < 6

  tap_place(tab, vec2(610, 610))
  tab.click("Follow reading {reading}")
  wait(50ms)
  expect around.count(at => color_at(tab, at).0 > 150) > 18
  expect tab.has_text(css(".inspector h2"), "Following reading {reading},")
  holders = sea.fleet.filter(craft => sea.network.carriers[craft.id].copies.has(reading))
  expect tab.texts(css(".inspector li span")) == holders.map(craft => copy craft.name) + ["Retired"]
  expect tab.texts(css(".inspector li b")).sum(figure => figure.to_int() else 0) == 8
}

test "the latest headline comes first, and a hidden tab's expedition waits" {
  set_time_limit(480s)
  tab = open_drawn()
  tab.set_gpu_drawing(false)
  expect tab.texts(css(".news li")) == [
    "Sardines wheel in the last of the light 1,260 m",
    "Sperm whale passes, declines to comment 840 m",
    "A garden grows without the sun 4,800 m",
  ]

  tap_place(tab, twin().place_of(minnow))
  tab.hide()
  wait(60s)
  tab.show()
  wait(500ms)
  expect tab.is_visible("Met the buoy 8 s ago.")
}

fn hold_down(tab: BrowserTab, place: Vec2, time: Duration) {
  point_at_place(tab, place)
  tab.pointer_down()
  wait(time)
  tab.pointer_up()
}

test "an ordinary click on a submersible picks it at 8×" {
  set_time_limit(480s)
  tab = open_playing(960, 600)
  tab.click("8×")
  hold_down(tab, twin().place_of(minnow), 150ms)
  expect tab.count(css(".name")) == 7
  expect tab.has_text(css(".inspector h2"), "Minnow holds")
}

test "a tap is on whatever was there when it began, at any speed and however long it's held" {
  set_time_limit(480s)
  speed = each(1, 3, 8)
  tab = open_playing(960, 600)
  tab.click("{speed}×")
  var later = twin()
  _ = later.advance(2)
  hold_down(tab, later.place_of(limpet), 2s / speed)
  expect tab.count(css(".name")) == 8

  for time in [0ms, 100ms, 700ms] {
    for name in ["Minnow", "Pipit", "Limpet"] {
      hold_down(tab, place_of_craft(tab, name), time)
      expect tab.has_text(css(".inspector h2"), "{name} holds") and tab.count(css(".name")) == 8
    }
  }
}
