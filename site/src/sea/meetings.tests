import ../rules/carrier { Spot }
import ../rules/network { travel }

fn beat(edit network: Network) -> List<Event> {
  var events = List<Event>()
  network.tick()
  hold(edit network, edit events)
  events
}

test "a reading is relayed up, and word of it is relayed back down" {
  (top, middle, bottom) = (Spot { x: 0, y: 0 }, Spot { x: 0, y: 300 }, Spot { x: 0, y: 600 })
  var network = Network(top)
  instrument = network.join(:instrument, bottom)
  lower = network.join(:submersible, bottom)
  upper = network.join(:submersible, middle)
  id = network.record(instrument, 7) else panic("there's room")

  expect beat(edit network) == [:handed(instrument, lower, id)]
  expect beat(edit network) == []
  travel(edit network, lower, middle)
  expect beat(edit network) == [:handed(lower, upper, id)]
  travel(edit network, upper, top)
  expect beat(edit network) == [:delivered(upper, id, 7)]
  expect beat(edit network) == [:told(buoy, upper), :discarded(upper, id)]
  expect beat(edit network) == []
  expect network.readings[id].retired == 2

  travel(edit network, upper, middle)
  expect beat(edit network) == [:told(upper, lower), :discarded(lower, id)]
  travel(edit network, lower, bottom)
  expect beat(edit network) == [:told(lower, instrument), :discarded(instrument, id)]
  expect network.readings.size == 0
}

test "the oldest reading goes first, and one goes on each beat" {
  var network = Network(Spot { x: 0, y: 0 })
  instrument = network.join(:instrument, Spot { x: 0, y: 600 })
  sub = network.join(:submersible, Spot { x: 0, y: 600 })
  for patch in 0..3 { _ = network.record(instrument, patch) }
  for id in 1..=3 { expect beat(edit network) == [:handed(instrument, sub, id)] }
}
