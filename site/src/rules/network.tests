const deep = Spot { x: 0, y: 500 }

// An instrument far below the buoy, with one reading.
fn one_reading() -> (Network, CarrierId, ReadingId) {
  var network = Network(Spot { x: 0, y: 0 })
  instrument = network.join(:instrument, deep)
  reading = network.record(instrument, 7) else panic("a new instrument has room")
  (network, instrument, reading)
}

test "eight permits are halved down to one, which stays put in a tie" {
  var (network, instrument, reading) = one_reading()
  for expected in [4, 2, 1, 0] {
    sub = network.join(:submersible, deep)
    expect network.hand_over(instrument, sub, reading) == expected
  }

  expect network.carriers[instrument].permits(reading) == 1
}

test "range is a circle that includes its edge" {
  var (network, instrument, reading) = one_reading()
  sub = network.join(:submersible, Spot { x: 49, y: 564 })
  expect network.hand_over(instrument, sub, reading) == 0
  network.move(sub, Spot { x: 48, y: 564 })
  expect network.hand_over(instrument, sub, reading) == 4
}

test "a carrier that has a copy takes no second one, and an instrument takes none" {
  var (network, instrument, reading) = one_reading()
  sub = network.join(:submersible, deep)
  neighbor = network.join(:instrument, deep)
  expect network.hand_over(instrument, sub, reading) == 4
  expect network.hand_over(instrument, sub, reading) == 0
  expect network.hand_over(sub, sub, reading) == 0
  expect network.hand_over(sub, neighbor, reading) == 0
}

test "an instrument fills up at 10 copies, and a submersible at 24" {
  var network = Network(Spot { x: 0, y: 0 })
  sub = network.join(:submersible, deep)
  for _ in 0..3 {
    instrument = network.join(:instrument, deep)
    while network.record(instrument, 0) is some(reading) {
      _ = network.hand_over(instrument, sub, reading)
    }

    expect network.carriers[instrument].copies.size == 10
  }

  expect network.carriers[sub].copies.size == 24
}
