import random
import shading { vec2 }
import ./expedition { Expedition }
import ./helpers { drop, launch, launched_anyhow, loop_through, ring, zigzag }
import ./linkage
import ./opening

const minnow = 1
const pipit = 2

test "a submersible stops for half a second where it grazes a station, in range of it" {
  var sea = Expedition()
  launch(edit sea, ring(400))
  instrument = drop(edit sea, vec2(830, 557))
  while sea.fleet[0].stops.pause is not some(:at_graze(_)) { _ = sea.advance(0.125) }
  stop = sea.place_of(minnow)
  for _ in 0..3 {
    _ = sea.advance(0.125)
    expect sea.place_of(minnow) == stop and sea.network.are_in_range(minnow, instrument)
  }

  _ = sea.advance(0.125)
  expect sea.place_of(minnow) != stop
}

// The lower submersible has just stopped, and the upper is out of range.
fn waiting_pair() -> Expedition {
  var sea = Expedition()
  launch(edit sea, loop_through(zigzag))
  launch(edit sea, loop_through(zigzag.map(corner => corner + vec2(0, 210))))
  while sea.fleet[1].stops.pause is not some(:at_join(_, _)) { _ = sea.advance(0.125) }
  sea
}

test "a submersible waits on its loop, with no news until the other comes, and then goes on" {
  var sea = waiting_pair()
  (stop, sighting) = (sea.place_of(pipit), sea.network.carriers[pipit].sighting)
  expect (stop - vec2(830, 260)).length() < 50 and not sea.network.are_in_range(minnow, pipit)
  while not sea.network.are_in_range(minnow, pipit) {
    expect sea.place_of(pipit) == stop and sea.network.carriers[pipit].sighting == sighting
    expect sea.time < 200.0
    _ = sea.advance(0.125)
  }

  _ = sea.advance(2.875)
  expect sea.place_of(pipit) == stop and sea.network.carriers[pipit].sighting != sighting
  _ = sea.advance(1)
  expect (sea.place_of(pipit) - stop).length() > 20
}

type Change = recall_upper | reroute_upper | recall_lower | reroute_lower

test "a wait ends if either submersible is recalled or given a new loop" {
  var sea = waiting_pair()
  stop = sea.place_of(pipit)

  // This joins both zigzags, far from where they join each other.
  elsewhere = loop_through([vec2(800, 60), vec2(1150, 60), vec2(1150, 330)])
  match each(Change.all) {
    :recall_upper => sea.recall(minnow)
    :reroute_upper => sea.give_loop(minnow, elsewhere)
    :recall_lower => sea.recall(pipit)
    :reroute_lower => sea.give_loop(pipit, elsewhere)
  }

  _ = sea.advance(1)
  expect (sea.place_of(pipit) - stop).length() > 20
}

test "a wait goes on through the drops, launches and undos of other craft" {
  var sea = waiting_pair()
  stop = sea.place_of(pipit)
  _ = sea.drop_instrument(vec2(830, 500))
  launch(edit sea, opening.oval(vec2(830, 500), vec2(60, 60), 0), then_wait: 1)
  _ = sea.undo()
  _ = sea.advance(1)
  expect sea.place_of(pipit) == stop
}

test "a wait ends when the other submersible is taken back" {
  var sea = Expedition()
  for y in [F32(600), 400] {
    launch(edit sea, opening.oval(vec2(830, y), vec2(50, 110), 0))
  }

  while sea.fleet[0].stops.pause is not some(:at_join(_, _)) { _ = sea.advance(0.125) }
  stop = sea.place_of(1)
  _ = sea.undo()
  _ = sea.advance(1)
  expect sea.fleet.size == 1 and (sea.place_of(1) - stop).length() > 20
}

// Nothing but a meeting could tell the lower two that the first loop has gone.
test "a submersible's joins are the same whether or not it's linked" {
  var sea = Expedition()
  for y in [F32(120), 280, 440, 600] {
    launch(edit sea, opening.oval(vec2(830, y), vec2(60, 80), 0))
  }

  linked = sea.fleet[2..].map(craft => copy craft.stops.places.joins)
  sea.recall(1)
  expect linkage.links_of(sea.layout).all((_, link) => link.state() == :cut_off)
  expect sea.fleet[2..].map(craft => copy craft.stops.places.joins) == linked
    and linked[0].size == 2
}

// Each of the three joins the other two, so each could wait for the next at once.
test "submersibles in a ring of loops never wait for each other for good" (seed: u8) {
  var rng = random.new(seed)
  centers = [vec2(830, 300), vec2(730, 470), vec2(930, 470)]
  var sea = launched_anyhow(edit rng, centers.map(center => opening.oval(center, vec2(90, 90), 0)))
  expect sea.fleet.all(craft => craft.stops.places.joins.size == 2)
  for _ in 0..10 {
    var moved = Set<Int>()
    for _ in 0..130 {
      before = sea.fleet.map(craft => craft.at)
      _ = sea.advance(1)
      for k, craft in sea.fleet {
        if craft.at != before[k] { moved.add(k) }
      }
    }

    expect moved.size == 3
  }
}
