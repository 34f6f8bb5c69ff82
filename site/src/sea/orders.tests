// A craft that's given a new loop or station.
import shading { Vec2, vec2 }
import ../rules/carrier { CarrierId }
import ./chart
import ./expedition { Expedition }
import ./helpers { ring, sentences, two_rings }
import ./opening
import ./tracking

const minnow = 1
const pipit = 2
const limpet = 3

const since_it_moved = "Hasn't met the buoy since it moved."

fn status(sea: Expedition, id: CarrierId) -> Text {
  tracking.craft_status(sea, sea.craft(id) else panic("it's in the water"))
}

fn patches_delivered(edit sea: Expedition, seconds: F32) -> List<Vec2> {
  sea.advance(seconds)
    .filter_map(event => if event is :delivered(_, _, patch) { chart.patches[patch] } else { none })
}

test "a new loop links a submersible at once, and it brings up the ten copies that it held" {
  var sea = two_rings(395)
  _ = sea.advance(10 * 60)
  before = copy sea
  held = before.network.carriers[pipit].copies.keys()
  expect held.size == 10

  sea.give_loop(pipit, opening.oval(vec2(830, 350), vec2(80, 130), 0))
  expect sea.network.carriers[pipit].copies == before.network.carriers[pipit].copies
  expect sea.fleet.map(craft => (copy craft.name, craft.at))
    == before.fleet.map(craft => (copy craft.name, craft.at))
  expect sentences(sea)[2] == "Linked through Pipit, Minnow."

  events = sea.advance(5 * 60)
  expect held.all(id => events.any(event => event is :delivered(_, reading, _) and reading == id))
}

test "when the top and the middle of a chain swap loops, the bottom is still heard" {
  set_time_limit(120s)
  var sea = Expedition()
  loops = [(120, 70), (280, 90), (445, 75), (615, 95), (770, 60)].map(
    ((y, radius)) => opening.oval(vec2(830, F32(y)), vec2(60, F32(radius)), 0)
  )
  for patrol in loops {
    _ = sea.launch(patrol)
    _ = sea.advance(4)
  }

  _ = sea.drop_instrument(vec2(830, 880))
  _ = sea.advance(5 * 60)
  expect status(sea, minnow).starts_with("Met the buoy")
  sea.give_loop(minnow, loops[2])
  sea.give_loop(limpet, loops[0])
  var heard_at = 0
  for second in 1..=30 * 60 {
    expect status(sea, minnow) == since_it_moved and second - heard_at < 10 * 60
    if not patches_delivered(edit sea, 1).is_empty() { heard_at = second }
  }

  expect status(sea, limpet).starts_with("Met the buoy")
}

test "a moved instrument's old readings keep their patches, and its new ones are of its station" {
  var sea = Expedition()
  (deep, shallow) = (vec2(830, 700), vec2(830, 60))
  id = sea.drop_instrument(deep) else panic("none were out")
  for k in 0..15 { _ = sea.drop_instrument(vec2(F32(200 + k * 10), 60)) }
  _ = sea.advance(60)
  expect sea.network.carriers[id].copies.size == 10

  sea.move_instrument(id, shallow)
  expect sentences(sea)[0] == "Linked directly."
  patches = patches_delivered(edit sea, 120)
  expect patches.size > 50
  expect patches[..10].all(at => (at - deep).length() <= 150)
  expect patches[10..].all(at => (at - shallow).length() <= 150)
}

// The two stations share patches, and the instrument colors some of those as it arrives.
test "a moved instrument first reads the patches that are still gray once it has arrived" {
  var sea = Expedition()
  id = sea.drop_instrument(vec2(800, 130)) else panic("none were out")
  _ = sea.advance(60)
  sea.move_instrument(id, vec2(1400, 100))
  _ = sea.advance(4)
  sea.move_instrument(id, vec2(800, 60))
  var patches = List<Int>(), gray = List<Int>()
  while patches.size < 20 {
    if patches.is_empty() {
      gray = sea.chart.plan_survey(vec2(800, 60)).filter(near => not sea.chart.entries.has(near))
    }

    for event in sea.advance(0.125) {
      :recorded(_, _, patch) = event else continue
      expect (sea.place_of(id) - vec2(800, 60)).length() < 0.01
      patches.push(patch)
    }
  }

  expect 0 < gray.size < sea.chart.plan_survey(vec2(800, 60)).size
  expect patches[..gray.size] == gray
}

test "an instrument with room to spare takes no reading until it has arrived" {
  var sea = Expedition()
  id = sea.drop_instrument(vec2(800, 60)) else panic("none were out")
  _ = sea.advance(10)
  sea.move_instrument(id, vec2(830, 860))
  expect not sea.advance(6.5).any(event => event is :recorded(_, _, _))
  expect sea.advance(3).any(event => event is :recorded(_, _, _))
}

test "after an order, no meeting with the buoy counts until the craft arrives or is recalled" {
  var sea = Expedition()
  id = sea.drop_instrument(vec2(740, 40)) else panic("none were out")
  _ = sea.advance(10)
  expect status(sea, id) == "Met the buoy 0 s ago."

  // Its whole way is in range of the buoy.
  sea.move_instrument(id, vec2(860, 40))
  for _ in 0..6 {
    expect status(sea, id) == since_it_moved
    _ = sea.advance(0.125)
  }

  var recalled = copy sea
  recalled.recall(id)
  _ = recalled.advance(0.125)
  expect recalled.network.carriers[id].met_buoy_at == recalled.network.now
  _ = sea.advance(1)
  expect status(sea, id) == "Met the buoy 0 s ago."
}

test "a submersible trades on its way to a new loop" {
  var sea = two_rings(700)
  _ = sea.drop_instrument(vec2(830, 420))
  _ = sea.advance(60)
  sea.give_loop(minnow, ring(600))
  var taken = 0
  while sea.craft(minnow)?.stage == :outbound {
    taken += sea.advance(0.125).count(event => event is :handed(4, taker, _) and taker == minnow)
  }

  expect taken == 10
}

test "a recalled craft takes no order, and a craft takes none that's for the other kind" {
  var sea = two_rings(310)
  _ = sea.advance(30)
  sea.recall(minnow)
  before = copy sea
  sea.give_loop(minnow, ring(500))
  sea.give_loop(3, ring(500))
  sea.move_instrument(pipit, vec2(800, 500))
  expect sea == before
}
