const deep = Spot { x: 0, y: 500 }

// An instrument far below the buoy, with one reading.
fn one_reading() -> (Network, CarrierId, ReadingId) {
  var network = Network(Spot { x: 0, y: 0 })
  instrument = network.join(:instrument, deep)
  reading = network.record(instrument, 7) else panic("a new instrument has room")
  (network, instrument, reading)
}

// Takes as many beats as the journey needs, and meets nobody on the way.
pub fn travel(edit network: Network, id: CarrierId, to: Spot) {
  while network.carriers[id].at != to {
    at = network.carriers[id].at
    network.tick()
    network.move(id, Spot {
      x: to.x.clamp(at.x - 15, at.x + 15),
      y: to.y.clamp(at.y - 15, at.y + 15),
    })
  }
}

test "eight permits are halved down to one, which stays put in a tie" {
  var (network, instrument, reading) = one_reading()
  for expected in [4, 2, 1, 0] {
    sub = network.join(:submersible, deep)
    expect network.hand_over(instrument, sub, reading) == expected
  }

  expect network.carriers[instrument].permits(reading) == 1
}

test "range is a circle that includes its edge" {
  var (network, instrument, reading) = one_reading()
  sub = network.join(:submersible, Spot { x: 49, y: 564 })
  expect network.hand_over(instrument, sub, reading) == 0
  travel(edit network, sub, Spot { x: 48, y: 564 })
  expect network.hand_over(instrument, sub, reading) == 4
}

test "a carrier that has a copy takes no second one, and an instrument takes none" {
  var (network, instrument, reading) = one_reading()
  sub = network.join(:submersible, deep)
  neighbor = network.join(:instrument, deep)
  expect network.hand_over(instrument, sub, reading) == 4
  expect network.hand_over(instrument, sub, reading) == 0
  expect network.hand_over(sub, sub, reading) == 0
  expect network.hand_over(sub, neighbor, reading) == 0
}

test "an instrument fills up at 10 copies, and a submersible at 24" {
  var network = Network(Spot { x: 0, y: 0 })
  sub = network.join(:submersible, deep)
  for _ in 0..3 {
    instrument = network.join(:instrument, deep)
    while network.record(instrument, 0) is some(reading) {
      _ = network.hand_over(instrument, sub, reading)
    }

    expect network.carriers[instrument].copies.size == 10
  }

  expect network.carriers[sub].copies.size == 24
}

// Fills an instrument's memory, and returns how many of its readings the submersible then takes.
fn offer_ten(edit network: Network, instrument: CarrierId, sub: CarrierId) -> Int {
  var taken = 0
  while network.record(instrument, 0) is some(reading) {
    if network.hand_over(instrument, sub, reading) > 0 { taken += 1 }
  }

  taken
}

test "a submersible keeps a place for each instrument whose readings it holds none of" {
  var network = Network(Spot { x: 0, y: 0 })
  sub = network.join(:submersible, deep)
  instruments = List.filled_by(16, _ => network.join(:instrument, deep))
  for k, instrument in instruments {
    expect offer_ten(edit network, instrument, sub) == if k == 0 { 9 } else { 1 }
  }
}

test "a copy's source is the instrument that took the reading, whoever hands it over" {
  var network = Network(Spot { x: 0, y: 0 })
  sub = network.join(:submersible, deep)
  relay = network.join(:submersible, deep)
  instruments = List.filled_by(16, _ => network.join(:instrument, deep))
  expect offer_ten(edit network, instruments[0], sub) == 9
  expect offer_ten(edit network, instruments[1], relay) == 9

  // The relay has nine readings of one source, and the submersible a place for just one.
  readings = network.carriers[relay].copies.keys()
  expect readings.map(id => network.hand_over(relay, sub, id)) == [2] + List.filled(8, 0)
}

test "nothing is pushed out for an instrument that's dropped later, which gets what room is left" {
  var network = Network(Spot { x: 0, y: 0 })
  sub = network.join(:submersible, deep)
  for expected in [10, 10] {
    instrument = network.join(:instrument, deep)
    expect offer_ten(edit network, instrument, sub) == expected
  }

  latecomers = List.filled_by(6, _ => network.join(:instrument, deep))
  for k, instrument in latecomers {
    expect offer_ten(edit network, instrument, sub) == if k < 4 { 1 } else { 0 }
  }

  expect network.carriers[sub].copies.keys()[..20] == List.filled_by(20, k => k + 1)
}

fn visit_buoy(edit network: Network, sub: CarrierId) {
  network.end_outbound_leg(sub)
  travel(edit network, sub, Spot { x: 0, y: 10 })
  for id in network.carriers[sub].copies.keys() { _ = network.deliver(sub, id) }
  network.meet_buoy(sub)
  _ = network.tell(buoy, sub)
}

test "a last permit goes to whichever has met the buoy more recently, and not back" {
  var (network, instrument, reading) = one_reading()
  subs = List.filled_by(4, _ => network.join(:submersible, deep))
  (earlier, later) = (subs[2], subs[3])
  for sub in [earlier, later] {
    visit_buoy(edit network, sub)
    travel(edit network, sub, deep)
  }

  for sub in subs[..3] { _ = network.hand_over(instrument, sub, reading) }
  expect network.hand_over(earlier, later, reading) == 1
  expect not network.carriers[earlier].copies.has(reading)
  expect network.hand_over(later, earlier, reading) == 0
}

test "an instrument keeps a delivered reading until word is carried down to it" {
  var (network, instrument, reading) = one_reading()
  sub = network.join(:submersible, deep)
  _ = network.hand_over(instrument, sub, reading)
  expect not network.deliver(sub, reading)
  expect not network.discard(sub, reading)

  visit_buoy(edit network, sub)
  expect network.discard(sub, reading)
  expect not network.tell(sub, instrument)
  expect not network.discard(instrument, reading)
  network.forget(reading)
  expect network.readings[reading].retired == 4

  travel(edit network, sub, deep)
  expect network.tell(sub, instrument)
  expect network.carriers[instrument].met_buoy_at == 0
  expect network.discard(instrument, reading)
  network.forget(reading)
  expect network.readings.size == 0
}

test "a carrier can't leave with a copy, or away from the buoy" {
  var (network, instrument, reading) = one_reading()
  sub = network.join(:submersible, deep)
  expect not network.leave(sub)
  _ = network.hand_over(instrument, sub, reading)
  visit_buoy(edit network, sub)
  expect not network.leave(sub)
  expect network.discard(sub, reading)
  expect network.leave(sub)
  expect not network.leave(buoy)
}

test "a carrier can be lifted out in the deep, but not with a copy" {
  var (network, instrument, reading) = one_reading()
  subs = List.filled_by(2, _ => network.join(:submersible, deep))
  _ = network.hand_over(instrument, subs[0], reading)
  expect not network.lift_out(instrument) and not network.lift_out(subs[0])
  expect network.lift_out(subs[1])
  expect network.carriers.keys() == [buoy, instrument, subs[0]]
}
