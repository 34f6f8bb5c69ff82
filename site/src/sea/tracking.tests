import shading { vec2 }
import ./opening

test "a reading that one submersible has picked up is shared four and four" {
  var sea = Expedition()
  expect worth_following(sea) is none
  _ = sea.drop_instrument(vec2(700, 500))
  _ = sea.launch(opening.oval(vec2(700, 500), vec2(50, 50), 0))
  _ = sea.advance(60)
  expect worth_following(sea) == 10
  expect shares(sea, 1).map(share => "{share.name}: {share.permits}")
    == ["Instrument 1: 4", "Minnow: 4"]
  expect reading_status(sea, 1) == "Taken 54 s ago, and not yet delivered."
  expect sea.fleet.map(craft => craft_status(sea, craft))
    == ["Has never met the buoy.", "Has never met the buoy."]
}

test "a submersible that's cut off leaves a place for each instrument that it hasn't met" {
  (others, copies) = each((15, 9), (14, 10))
  var sea = Expedition()
  for k in 0..others { _ = sea.drop_instrument(vec2(F32(200 + k * 10), 60)) }

  _ = sea.drop_instrument(vec2(830, 700))
  id = sea.launch(opening.oval(vec2(830, 620), vec2(50, 60), 0)) else panic("none were out")
  _ = sea.advance(5 * 60)
  expect sea.network.carriers[id].copies.size == copies
  expect sea.craft(id).map(craft => craft_status(sea, craft)) == "Has never met the buoy."
}

test "every reading shows eight permits, and the one to follow is on its way if any is" {
  var sea = opening.fleet()
  for second in 0..120 {
    _ = sea.advance(1)
    if second == 100 {
      for id in 1..=7 { sea.recall(id) }
    }

    var on_the_way = List<ReadingId>()
    for id, reading in sea.network.readings {
      expect shares(sea, id).sum(share => share.permits) + reading.retired == 8
      if reading.delivery is none and shares(sea, id).size > 1 { on_the_way.push(id) }
    }

    if not on_the_way.is_empty() { expect worth_following(sea) == on_the_way.max() }
  }
}

// Ten readings are shared between an instrument and a submersible, which are both cut off.
fn stranded() -> Expedition {
  var sea = Expedition()
  _ = sea.drop_instrument(vec2(700, 500))
  _ = sea.launch(opening.oval(vec2(700, 500), vec2(50, 50), 0))
  _ = sea.advance(60)
  sea
}

fn watch(edit follower: Follower, edit sea: Expedition, seconds: Int) {
  for _ in 0..seconds {
    events = sea.advance(1)
    follower.advance(sea, events)
  }
}

test "the page gives up on a stranded reading after a minute, but not on one that was picked" {
  var sea = stranded(), follower = Follower(sea)
  watch(edit follower, edit sea, 59)
  expect follower.reading == 10
  watch(edit follower, edit sea, 1)
  expect follower.reading == 9
  watch(edit follower, edit sea, 59)
  expect follower.reading == 9

  follower.pick(3)
  watch(edit follower, edit sea, 300)
  expect follower.reading == 3
}

test "the minute starts again when one of its permits moves" {
  var sea = stranded(), follower = Follower(sea)
  watch(edit follower, edit sea, 30)
  second = sea.launch(opening.oval(vec2(700, 500), vec2(50, 50), 0)) else panic("there are twelve")
  while not sea.network.carriers[second].copies.has(10) { watch(edit follower, edit sea, 1) }
  watch(edit follower, edit sea, 59)
  expect follower.reading == 10
  watch(edit follower, edit sea, 1)
  expect follower.reading != 10
}

// The new instrument shares its readings with nobody, so they'd otherwise come last.
test "a reading that's stirring is followed before another that's stranded" {
  var sea = stranded(), follower = Follower(sea)
  _ = sea.drop_instrument(vec2(950, 60))
  watch(edit follower, edit sea, 60)
  expect follower.reading == 20
}

test "once a picked reading is retired the page chooses again" {
  var sea = stranded(), follower = Follower(sea)
  follower.pick(3)
  for id in 1..=2 { sea.recall(id) }
  watch(edit follower, edit sea, 30)
  expect follower.reading is none

  _ = sea.drop_instrument(vec2(700, 500))
  while follower.reading is none { watch(edit follower, edit sea, 1) }
  expect follower.reading == 11
  watch(edit follower, edit sea, 60)
  expect follower.reading == 20
}
