import shading { vec2 }
import ./helpers { ring, two_rings }

test "a loop or a station is in service from the order, and no longer once it's recalled" {
  var sea = two_rings(310)
  expect sea.layout.loops.map(patrol => (patrol.id, patrol.reaches_the_buoy))
    == [(1, true), (2, false)]
  expect sea.layout.stations == [Station { id: 3, at: vec2(830, 440) }]

  sea.give_loop(2, ring(130))
  sea.recall(1)
  sea.move_instrument(3, vec2(830, 600))
  expect sea.layout.loops.map(patrol => (patrol.id, patrol.reaches_the_buoy)) == [(2, true)]
  expect sea.layout.stations == [Station { id: 3, at: vec2(830, 600) }]

  sea.recall(3)
  expect sea.layout.stations == []
}

type Order = drop(u8) | launch(u8) | send(u8, u8) | recall(u8) | undo | wait(u8)

test "whatever the orders, the Expedition's layout is that of its fleet" (orders: [Order; 10]) {
  var sea = two_rings(310)
  for order in orders {
    match order {
      :drop(y) => _ = sea.drop_instrument(vec2(830, F32(y) * 3))
      :launch(y) => _ = sea.launch(ring(F32(y) * 3))
      :send(id, y) => {
        sea.give_loop(id % 6, ring(F32(y) * 3))
        sea.move_instrument(id % 6, vec2(830, F32(y) * 3))
      }
      :recall(id) => sea.recall(id % 6)
      :undo => _ = sea.undo()
      :wait(seconds) => _ = sea.advance(F32(seconds % 20))
    }

    expect sea.layout == of_fleet(sea.fleet)
  }
}
