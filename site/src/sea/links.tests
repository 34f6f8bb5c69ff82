// An instrument that's linked to the buoy by loops that touch keeps getting its readings through.
import shading { Vec2, vec2 }
import ../rules/carrier { CarrierId, ReadingId }
import ./expedition { Expedition }
import ./opening

const minute = 60

fn launch(edit sea: Expedition, center: Vec2, radii: Vec2) {
  _ = sea.launch(opening.oval(center, radii, 0)) else panic("there are twelve")
  _ = sea.advance(4)
}

fn drop(edit sea: Expedition, station: Vec2) -> CarrierId {
  sea.drop_instrument(station) else panic("there are sixteen")
}

// Drops an instrument at each station, and returns the most seconds that any of them then goes
// without a delivery.
fn longest_silence(edit sea: Expedition, stations: [Vec2], minutes: Int) -> Int {
  var heard_at = Map<CarrierId, Int>(), sources = Map<ReadingId, CarrierId>(), longest = 0
  for station in stations { heard_at[drop(edit sea, station)] = 0 }
  for second in 1..=minutes * minute {
    for _, last in heard_at { longest = max(longest, second - last) }
    for event in sea.advance(1) {
      if event is :recorded(source, id, _) { sources[id] = source }
      if event is :delivered(_, id, _) { heard_at[sources[id]] = second }
    }
  }

  longest
}

// Five loops reach from the buoy to the bottom, and each touches the next.
fn chain_of_five(deepest_first: Bool) -> Expedition {
  var sea = Expedition()
  for k in 0..5 {
    rung = if deepest_first { 4 - k } else { k }
    launch(edit sea, vec2(830, F32(120 + rung * 160)), vec2(60, 80))
  }

  sea
}

test "a chain of five loops works whichever end is launched first" {
  set_time_limit(120s)
  var sea = chain_of_five(each(false, true))
  expect longest_silence(edit sea, [vec2(830, 880)], 30) < 10 * minute
}

test "three instruments at the end of a chain are heard, and so is one on its third loop" {
  set_time_limit(120s)
  var sea = chain_of_five(false)
  stations = List.filled(3, vec2(830, 880)) + [vec2(720, 440)]
  expect longest_silence(edit sea, stations, 30) < 10 * minute
}
