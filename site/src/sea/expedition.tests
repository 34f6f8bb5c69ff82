import ../rules/carrier { Spot }
import ./helpers { drop, launch, use_up_numbers }
import ./opening

test "an instrument sinks to its station, fills its memory, and charts nothing by itself" {
  var sea = Expedition()
  id = sea.drop_instrument(vec2(600, 500)) else panic("none were out")
  _ = sea.advance(60)
  expect (sea.place_of(id) - vec2(600, 500)).length() < 0.1
  expect sea.network.carriers[id].copies.size == 10
  expect sea.chart.entries.size == 0
}

test "a deep loop delivers nothing until a second one links it to the buoy" {
  var sea = Expedition()
  _ = sea.drop_instrument(vec2(700, 600))
  _ = sea.launch(opening.oval(vec2(750, 450), vec2(60, 170), 0))
  _ = sea.advance(90)
  expect sea.chart.entries.size == 0

  _ = sea.launch(opening.oval(vec2(780, 210), vec2(60, 170), 0))
  _ = sea.advance(180)
  expect sea.chart.entries.size >= 10
  expect sea.chart.entries.all(
    (patch, _) => (chart.patches[patch] - vec2(700, 600)).length() <= 150
  )
}

fn have_met_the_buoy(sea: Expedition) -> List<Bool> {
  sea.fleet.map(craft => sea.network.carriers[craft.id].met_buoy_at > 0)
}

test "passing the buoy only counts once a craft is on its loop or station, or has been recalled" {
  var sea = Expedition()
  for depth in [F32(100), 500] {
    _ = sea.drop_instrument(vec2(800, depth))
    _ = sea.launch(opening.oval(vec2(750, depth), vec2(50, 50), 0))
  }

  // All four are in range of the buoy, and on their way out.
  _ = sea.advance(0.375)
  expect have_met_the_buoy(sea) == [false, false, false, false]
  var recalled = copy sea
  for id in 3..=4 { recalled.recall(id) }
  _ = recalled.advance(0.125)
  expect have_met_the_buoy(recalled) == [false, false, true, true]

  _ = sea.advance(60)
  expect have_met_the_buoy(sea) == [true, true, false, false]
}

// The lower submersible is faster by just as much as its loop is longer.
test "a reading is relayed between two loops that touch, even if their laps take the same time" {
  var sea = Expedition()
  _ = sea.launch(opening.oval(vec2(800, 200), vec2(150, 150), 0))
  _ = sea.launch(opening.oval(vec2(800, 539), vec2(189, 189), 0))
  _ = sea.drop_instrument(vec2(800, 728))
  _ = sea.advance(10 * 60)
  expect sea.chart.entries.size > 0
}

// How far the next submersible to be launched will go in a second, once it's on its loop.
fn next_pace(sea: Expedition) -> F32 {
  var trial = copy sea
  id = trial.launch(opening.oval(vec2(800, 200), vec2(150, 150), 0)) else panic("there are twelve")
  _ = trial.advance(5)
  from = trial.place_of(id)
  _ = trial.advance(1)
  (trial.place_of(id) - from).length()
}

// Laps that take the same time are the hardest case, so each loop is sized by its craft's pace.
test "two loops that touch relay a reading, whichever craft patrol them and whenever they start" (
  earlier_launches: u8,
  head_start: u8,
  size: u8,
) {
  set_time_limit(120s)
  var sea = Expedition(), bottom: F32 = 50
  use_up_numbers(edit sea, earlier_launches)
  _ = sea.advance(F32(earlier_launches) / 4)
  for _ in 0..2 {
    radius = next_pace(sea) * (1.5 + F32(size) / 255)
    _ = sea.launch(opening.oval(vec2(800, bottom + radius), vec2(radius, radius), 0))
    _ = sea.advance(F32(head_start) / 16)
    bottom += radius * 2
  }

  _ = sea.drop_instrument(vec2(800, bottom))
  deadline = sea.time + 10.0 * 60.0
  while sea.chart.entries.is_empty() {
    _ = sea.advance(5)
    expect sea.time < deadline
  }
}

test "a recalled craft delivers what it holds before it leaves" {
  var sea = Expedition()
  id = sea.drop_instrument(vec2(600, 500)) else panic("none were out")
  _ = sea.advance(60)
  sea.recall(id)
  _ = sea.advance(15)
  expect sea.fleet.is_empty() and sea.network.readings.size == 0
  expect sea.chart.entries.size == 10
}

test "a recalled submersible is hauled out, even with every instrument beside the buoy" {
  var sea = Expedition()
  for k in 0..16 {
    _ = sea.drop_instrument(vec2(F32(750 + k % 4 * 33), F32(25 + k / 4 * 20)))
  }

  id = sea.launch(opening.oval(vec2(800, 150), vec2(60, 100), 0)) else panic("none were out")
  _ = sea.advance(30)
  sea.recall(id)
  _ = sea.advance(15)
  expect sea.craft(id) is none
}

// The nearer the fleet is packed round the buoy, the more there is to hand to a craft that's there.
test "a recall ends within half a minute, however busy the rest of the fleet is" (
  stations: [(u8, u8); 16],
  loops: [(u8, u8); 3],
  spread: u8,
) {
  set_time_limit(120s)
  var sea = Expedition()
  scale = [F32(0.4), 0.8, 2][spread % 3]
  for (x, y) in stations {
    _ = sea.drop_instrument(vec2(800 + (F32(x) - 128) * scale, F32(y) * scale * 0.8))
  }

  for (x, y) in loops {
    _ = sea.launch(opening.oval(vec2(672 + F32(x), F32(y)), vec2(60, 90), 0))
  }

  _ = sea.advance(10)
  for id in sea.fleet[15..].map(craft => craft.id).reversed() {
    sea.recall(id)
    deadline = sea.time + 30.0
    while sea.craft(id) is not none {
      _ = sea.advance(1)
      expect sea.time < deadline
    }
  }
}

test "copies that are recalled from 10 km down take over six seconds to reach the buoy" {
  var sea = Expedition()
  id = sea.drop_instrument(vec2(830, 850)) else panic("none were out")
  _ = sea.advance(30)
  logged = sea.network.carriers[buoy].heard
  sea.recall(id)
  _ = sea.advance(6)
  expect sea.network.carriers[buoy].heard == logged
  _ = sea.advance(1)
  expect sea.network.carriers[buoy].heard > logged
}

// The first step stops just short of a beat, so that beat covers nearly two beats' time.
test "the Network lets a craft at top speed through the longest beat that there can be" {
  var sea = Expedition()
  id = sea.drop_instrument(vec2(830, 850)) else panic("none were out")
  _ = sea.advance(0.124)
  _ = sea.advance(0.125)
  expect sea.network.carriers[id].at == Spot { x: 830, y: 52 }
}

test "there are 16 instruments and 12 submersibles" {
  var sea = Expedition()
  for _ in 0..20 {
    _ = sea.drop_instrument(vec2(600, 500))
    _ = sea.launch(opening.oval(vec2(800, 200), vec2(90, 90), 0))
  }

  expect (sea.count(:instrument), sea.count(:submersible)) == (16, 12)
}

test "left alone, the opening fleet goes on bringing news from every instrument" {
  set_time_limit(120s)
  var sea = opening.fleet()
  for _ in 0..6 {
    var sources = Set<CarrierId>()
    for event in sea.advance(300) {
      if event is :recorded(source, _, _) { sources.add(source) }
    }

    expect sources.size == 4
  }

  expect sea.chart.percent() >= 25
}

// These two tests pin exact counts, so that no change to how craft move or trade goes unnoticed.
test "the opening fleet delivers exactly 564 readings in ten minutes, and 3,375 in an hour" {
  var sea = opening.fleet()
  _ = sea.advance(600)
  expect sea.network.carriers[buoy].heard == 564 and sea.chart.entries.size == 118
  _ = sea.advance(3000)
  expect sea.network.carriers[buoy].heard == 3375
}

test "three like ovals first deliver in the 41st second, and exactly 375 readings in an hour" {
  var sea = Expedition(), delivered_by = Map<Int, Int>()
  for y in [F32(190), 450, 710] {
    launch(edit sea, opening.oval(vec2(830, y), vec2(50, 145), 0), then_wait: 4)
  }

  drop(edit sea, vec2(835, 860))
  for second in 1..=3600 {
    _ = sea.advance(1)
    delivered_by[second] = sea.network.carriers[buoy].heard
  }

  expect delivered_by[40] == 0 and delivered_by[41] > 0
  expect delivered_by[600] == 64 and delivered_by[3600] == 375
}

type Order = drop(u8, u8) | launch(u8, u8) | recall(u8) | wait

// The Network's proofs go by where it's told that the carriers are. This checks what it's told.
test "whatever the orders, craft stay afloat and only trade at close quarters" (
  orders: [Order; 10],
) {
  set_time_limit(120s)
  var sea = opening.fleet()
  for order in orders {
    match order {
      :drop(x, y) => _ = sea.drop_instrument(vec2(F32(x) * 7, F32(y) * 4))
      :launch(x, y) => _ = sea.launch(opening.oval(vec2(F32(x) * 6, F32(y) * 4), vec2(200, 90), 0))
      :recall(id) => sea.recall(id % 12)
      :wait => _ = sea.advance(5)
    }

    for _ in 0..8 {
      for event in sea.advance(beat_seconds) {
        if event is :handed(a, b, _) { expect (sea.place_of(a) - sea.place_of(b)).length() < 82 }
      }
    }

    expect sea.fleet.all(craft => trench.is_water(craft.at))
    expect sea.fleet.all(craft => sea.network.carriers[craft.id].at == spot(craft.at))
  }
}

test "an instrument reads its patches in turn, over and over, and skips none while it's full" {
  var sea = Expedition(), patches = List<Int>()
  _ = sea.drop_instrument(vec2(800, 200))
  survey = Chart().plan_survey(vec2(800, 200))
  for minute in 0..8 {
    if minute == 1 {
      expect patches.size == 10
      _ = sea.launch(opening.oval(vec2(800, 120), vec2(40, 60), 0))
    }

    for event in sea.advance(60) {
      if event is :recorded(_, _, patch) { patches.push(patch) }
    }
  }

  expect patches.size > survey.size * 2
  for k, patch in patches { expect patch == survey[k % survey.size] }
}

test "a recall brings home one craft, and frees its name for the next" {
  var sea = Expedition()
  patrol = opening.oval(vec2(800, 300), vec2(90, 90), 0)
  ids = List.filled_by(3, _ => sea.launch(patrol) else panic("there are twelve"))
  _ = sea.advance(10)
  sea.recall(ids[1])
  _ = sea.advance(10)
  _ = sea.launch(patrol)
  expect sea.fleet.map(craft => copy craft.name) == ["Minnow", "Limpet", "Pipit"]
}

test "two submersibles on one loop drift apart, and each slows down while it trades" {
  var sea = Expedition()
  for _ in 0..2 {
    _ = sea.launch(opening.oval(vec2(800, 400), vec2(150, 150), 0))
  }

  _ = sea.advance(60)
  expect (sea.fleet[0].at - sea.fleet[1].at).length() > 20

  _ = sea.drop_instrument(vec2(950, 400))
  var track = List<Craft>(), slowest: F32 = 99
  for _ in 0..60 * 8 {
    _ = sea.advance(0.125)
    track.push(copy sea.fleet[0])
  }

  // A second may begin on any beat, since a burst of trades is over within two seconds.
  for start in 0..track.size - 8 {
    second = track[start..start + 9]
    if second.all(craft => craft.stops.pause is none) {
      slowest = min(slowest, (second[8].at - second[0].at).length())
    }
  }

  expect 15 < slowest < 35
}

test "range is 960 m, a survey reaches 1,800 m, and the trench is almost 11 km deep" {
  expect trench.meters_deep(vec2(0, F32(carrier.range))) == 960
  expect trench.meters_deep(vec2(0, chart.reach)) == 1800
  expect 10_500 < trench.meters_deep(trench.on_floor(830)) < 11_000
}
