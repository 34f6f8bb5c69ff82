import shading { vec2 }
import ./opening

test "a reading that one submersible has picked up is shared four and four" {
  var sea = Expedition()
  expect worth_following(sea) is none
  _ = sea.drop_instrument(vec2(700, 500))
  _ = sea.launch(opening.oval(vec2(700, 500), vec2(50, 50), 0))
  _ = sea.advance(60)
  expect worth_following(sea) == 10
  expect shares(sea, 1).map(share => "{share.name}: {share.permits}")
    == ["Instrument 1: 4", "Minnow: 4"]
  expect reading_status(sea, 1) == "Taken 54 s ago, and not yet delivered."
  expect sea.fleet.map(craft => craft_status(sea, craft))
    == ["Has never met the buoy.", "Has never met the buoy."]
}

test "a submersible that's cut off leaves a place for each instrument that it hasn't met" {
  (others, copies) = each((15, 9), (14, 10))
  var sea = Expedition()
  for k in 0..others { _ = sea.drop_instrument(vec2(F32(200 + k * 10), 60)) }

  _ = sea.drop_instrument(vec2(830, 700))
  id = sea.launch(opening.oval(vec2(830, 620), vec2(50, 60), 0)) else panic("none were out")
  _ = sea.advance(5 * 60)
  expect sea.network.carriers[id].copies.size == copies
  expect sea.craft(id).map(craft => craft_status(sea, craft)) == "Has never met the buoy."
}

test "every reading shows eight permits, and the one to follow is on its way if any is" {
  var sea = opening.fleet()
  for second in 0..120 {
    _ = sea.advance(1)
    if second == 100 {
      for id in 1..=7 { sea.recall(id) }
    }

    var on_the_way = List<ReadingId>()
    for id, reading in sea.network.readings {
      expect shares(sea, id).sum(share => share.permits) + reading.retired == 8
      if reading.delivery is none and shares(sea, id).size > 1 { on_the_way.push(id) }
    }

    if not on_the_way.is_empty() { expect worth_following(sea) == on_the_way.max() }
  }
}
