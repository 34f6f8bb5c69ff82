import ../rules/carrier { Spot }
import ../rules/network { travel }

fn beat(edit network: Network) -> List<Event> {
  var events = List<Event>()
  network.tick()
  hold(edit network, edit events)
  events
}

test "a reading is relayed up, and word of it is relayed back down" {
  (top, middle, bottom) = (Spot { x: 0, y: 0 }, Spot { x: 0, y: 300 }, Spot { x: 0, y: 600 })
  var network = Network(top)
  instrument = network.join(:instrument, bottom)
  lower = network.join(:submersible, bottom)
  upper = network.join(:submersible, middle)
  id = network.record(instrument, 7) else panic("there's room")

  expect beat(edit network) == [:handed(instrument, lower, id)]
  expect beat(edit network) == []
  travel(edit network, lower, middle)
  expect beat(edit network) == [:handed(lower, upper, id)]
  travel(edit network, upper, top)
  expect beat(edit network) == [:delivered(upper, id, 7)]
  expect beat(edit network) == [:told(buoy, upper), :discarded(upper, id)]
  expect beat(edit network) == []
  expect network.readings[id].retired == 2

  travel(edit network, upper, middle)
  expect beat(edit network) == [:told(upper, lower), :discarded(lower, id)]
  travel(edit network, lower, bottom)
  expect beat(edit network) == [:told(lower, instrument), :discarded(instrument, id)]
  expect network.readings.size == 0
}

test "the oldest reading goes first, and one goes on each beat" {
  var network = Network(Spot { x: 0, y: 0 })
  instrument = network.join(:instrument, Spot { x: 0, y: 600 })
  sub = network.join(:submersible, Spot { x: 0, y: 600 })
  for patch in 0..3 { _ = network.record(instrument, patch) }
  for id in 1..=3 { expect beat(edit network) == [:handed(instrument, sub, id)] }
}

test "the oldest reading goes first, even if it came aboard later" {
  var network = Network(Spot { x: 0, y: 0 })
  near = network.join(:instrument, Spot { x: 0, y: 300 })
  far = network.join(:instrument, Spot { x: 0, y: 600 })
  sub = network.join(:submersible, Spot { x: 0, y: 300 })
  _ = network.record(far, 5)
  _ = network.record(near, 6)
  expect beat(edit network) == [:handed(near, sub, 2)]
  travel(edit network, sub, Spot { x: 0, y: 600 })
  expect beat(edit network) == [:handed(far, sub, 1)]
  travel(edit network, sub, Spot { x: 0, y: 0 })
  expect beat(edit network) == [:delivered(sub, 1, 5)]
}

// Each submersible is in range of its neighbors alone, and the first of the buoy.
fn gets_through_a_chain_of(submersibles: Int) -> Bool {
  var network = Network(Spot { x: 0, y: 0 })
  for k in 1..=submersibles {
    sub = network.join(:submersible, Spot { x: 0, y: k * 80 })
    network.end_outbound_leg(sub)
  }

  instrument = network.join(:instrument, Spot { x: 0, y: submersibles * 80 + 80 })
  _ = network.record(instrument, 0)
  for _ in 0..100 { _ = beat(edit network) }
  network.carriers[buoy].heard == 1
}

// Three halvings leave a last permit, which only a visitor of the buoy can then take. README.md has
// this as an open question.
test gets_through_a_chain_of {
  1 => true
  4 => true
  5 => false
}
