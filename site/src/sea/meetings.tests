import ../rules/carrier { Kind, Spot }
import ../rules/network { travel }

fn beat(edit network: Network) -> List<Event> {
  var events = List<Event>()
  network.tick()
  hold(edit network, edit events)
  events
}

test "a reading is relayed up, and word of it is relayed back down" {
  (top, middle, bottom) = (Spot { x: 0, y: 0 }, Spot { x: 0, y: 300 }, Spot { x: 0, y: 600 })
  var network = Network(top)
  instrument = network.join(:instrument, bottom)
  lower = network.join(:submersible, bottom)
  upper = network.join(:submersible, middle)
  id = network.record(instrument, 7) else panic("there's room")

  expect beat(edit network) == [:handed(instrument, lower, id)]
  expect beat(edit network) == []
  travel(edit network, lower, middle)
  expect beat(edit network) == [:handed(lower, upper, id)]
  travel(edit network, upper, top)
  expect beat(edit network) == [:delivered(upper, id, 7)]
  expect beat(edit network) == [:told(buoy, upper), :discarded(upper, id)]
  expect beat(edit network) == []
  expect network.readings[id].retired == 2

  travel(edit network, upper, middle)
  expect beat(edit network) == [:told(upper, lower), :discarded(lower, id)]
  travel(edit network, lower, bottom)
  expect beat(edit network) == [:told(lower, instrument), :discarded(instrument, id)]
  expect network.readings.size == 0
}

test "the oldest reading goes first, and one goes on each beat" {
  var network = Network(Spot { x: 0, y: 0 })
  instrument = network.join(:instrument, Spot { x: 0, y: 600 })
  sub = network.join(:submersible, Spot { x: 0, y: 600 })
  for patch in 0..3 { _ = network.record(instrument, patch) }
  for id in 1..=3 { expect beat(edit network) == [:handed(instrument, sub, id)] }
}

test "the oldest reading goes first, even if it came aboard later" {
  var network = Network(Spot { x: 0, y: 0 })
  near = network.join(:instrument, Spot { x: 0, y: 300 })
  far = network.join(:instrument, Spot { x: 0, y: 600 })
  sub = network.join(:submersible, Spot { x: 0, y: 300 })
  _ = network.record(far, 5)
  _ = network.record(near, 6)
  expect beat(edit network) == [:handed(near, sub, 2)]
  travel(edit network, sub, Spot { x: 0, y: 600 })
  expect beat(edit network) == [:handed(far, sub, 1)]
  travel(edit network, sub, Spot { x: 0, y: 0 })
  expect beat(edit network) == [:delivered(sub, 1, 5)]
}

const surface = Spot { x: 0, y: 0 }

fn on_its_loop(edit network: Network, kind: Kind, at: Spot) -> CarrierId {
  id = network.join(kind, at)
  network.end_outbound_leg(id)
  id
}

// Each submersible is in range of its neighbors alone, and the first of the buoy.
fn gets_through_a_chain_of(submersibles: Int) -> Bool {
  var network = Network(Spot { x: 0, y: 0 })
  for k in 1..=submersibles {
    _ = on_its_loop(edit network, :submersible, Spot { x: 0, y: k * 80 })
  }

  instrument = network.join(:instrument, Spot { x: 0, y: submersibles * 80 + 80 })
  _ = network.record(instrument, 0)
  for _ in 0..100 { _ = beat(edit network) }
  network.carriers[buoy].heard == 1
}

// Three halvings leave a last permit, which has to find its way up from the fifth onward.
test gets_through_a_chain_of {
  1  => true
  4  => true
  5  => true
  12 => true
}

// Goes there, and meets whoever is in range for one beat.
fn call_at(edit network: Network, id: CarrierId, at: Spot) {
  travel(edit network, id, at)
  _ = beat(edit network)
}

// Says whether the holder of a last permit hands it to the other, once they've been brought
// together and have talked. Three strangers take the other seven permits away.
fn hands_last_permit(take network: Network, holder: CarrierId, other: CarrierId) -> Bool {
  aside = Spot { x: 2000, y: 2000 }
  travel(edit network, holder, aside)
  id = network.record(holder, 0) else panic("there's room")
  for share in [4, 2, 1] {
    stranger = network.join(:submersible, aside)
    expect network.hand_over(holder, stranger, id) == share
  }

  travel(edit network, holder, network.carriers[other].at)
  beat(edit network).has(:handed(holder, other, id))
}

test "between two that have never met the buoy, a last permit goes to the better informed" {
  var network = Network(surface)
  (b_at, c_at, away) = (Spot { x: 0, y: 300 }, Spot { x: 0, y: 600 }, Spot { x: 900, y: 0 })
  a = on_its_loop(edit network, :submersible, surface)
  b = on_its_loop(edit network, :submersible, b_at)
  c = on_its_loop(edit network, :submersible, c_at)
  expect not hands_last_permit(network, b, c) and not hands_last_permit(network, c, b)

  for at in [surface, b_at, away] { call_at(edit network, a, at) }
  expect hands_last_permit(network, c, b) and not hands_last_permit(network, b, c)

  d = on_its_loop(edit network, :submersible, surface)
  for at in [surface, c_at, Spot { x: -900, y: 0 }] { call_at(edit network, d, at) }
  expect hands_last_permit(network, b, c) and not hands_last_permit(network, c, b)

  // A has met the buoy itself, so it keeps one even from C, who knows a later time.
  for other in [b, c] {
    expect not hands_last_permit(network, a, other) and hands_last_permit(network, other, a)
  }
}

test "a last permit stays between two that know the same time through as many hands" {
  var network = Network(surface)
  deep = Spot { x: 0, y: 300 }
  a = on_its_loop(edit network, :submersible, surface)
  b = on_its_loop(edit network, :submersible, deep)
  c = on_its_loop(edit network, :submersible, deep)
  for at in [surface, deep, Spot { x: 900, y: 0 }] { call_at(edit network, a, at) }
  expect not hands_last_permit(network, b, c) and not hands_last_permit(network, c, b)

  // An instrument knows no time, and any time beats none.
  instrument = on_its_loop(edit network, :instrument, deep)
  expect hands_last_permit(network, instrument, b)
}

test "an instrument passes on word of deliveries, but no time at which the buoy was met" {
  var network = Network(surface)
  (station, west, east) = (Spot { x: 0, y: 600 }, Spot { x: -70, y: 600 }, Spot { x: 70, y: 600 })
  courier = on_its_loop(edit network, :submersible, surface)
  first = on_its_loop(edit network, :submersible, Spot { x: 0, y: 300 })
  second = on_its_loop(edit network, :submersible, east)
  instrument = on_its_loop(edit network, :instrument, station)
  _ = network.record(courier, 0)
  for at in [surface, surface, Spot { x: 0, y: 300 }] { call_at(edit network, courier, at) }

  for _ in 0..3 { call_at(edit network, first, west) }
  expect network.carriers[first].sighting?.hands == 1
  expect network.carriers[second].heard == 1
  expect network.carriers[instrument].sighting is none and network.carriers[second].sighting is none
}
