// What the sea's tests share.
import random { Rng }
import shading { Vec2, vec2 }
import ../rules/carrier { CarrierId, ReadingId }
import ./expedition { Expedition }
import ./linkage
import ./opening
import ./path { Path }
import ./trench

// ## Orders that mustn't be refused

pub fn drop(edit sea: Expedition, station: Vec2) -> ignorable CarrierId {
  sea.drop_instrument(station) else panic("there are sixteen")
}

// `then_wait` is in seconds.
pub fn launch(edit sea: Expedition, patrol: Path, then_wait: Int = 0) -> ignorable CarrierId {
  id = sea.launch(patrol) else panic("there are twelve")
  _ = sea.advance(F32(then_wait))
  id
}

// A craft's pace goes by its number, so a test varies the numbers too. No time passes.
pub fn use_up_numbers(edit sea: Expedition, count: Int) {
  for _ in 0..count {
    drop(edit sea, trench.hydrophone)
    _ = sea.undo()
  }
}

// ## Loops and fleets

pub fn loop_through(corners: [Vec2]) -> Path {
  path.loop_along(corners) else panic("it's long enough")
}

pub fn ring(y: F32) -> Path { opening.oval(vec2(830, y), vec2(80, 80), 0) }

// The corners of a long loop that reaches the buoy. The same loop 210 lower touches it.
pub const zigzag: List<Vec2> = [
  vec2(830, 40), vec2(540, 90), vec2(1120, 90), vec2(1120, 120), vec2(540, 120), vec2(540, 150),
  vec2(1120, 150), vec2(1120, 180), vec2(540, 180), vec2(540, 210), vec2(1120, 210), vec2(830, 260),
]

// Minnow has the ring at 140, and Pipit a lower one with an instrument below it.
pub fn two_rings(pipit_y: F32) -> Expedition {
  var sea = Expedition()
  for y in [140, pipit_y] { launch(edit sea, ring(y), then_wait: 4) }
  drop(edit sea, vec2(830, pipit_y + 130))
  sea
}

// The submersibles' numbers, their order and the pauses between them are all left to chance.
pub fn launched_anyhow(edit rng: Rng, take loops: List<Path>) -> Expedition {
  var sea = Expedition()
  use_up_numbers(edit sea, rng.below(200))
  rng.shuffle(edit loops)
  longest_pause = [1, 10, 90][rng.below(3)]
  for patrol in loops {
    launch(edit sea, patrol, then_wait: rng.below(longest_pause))
  }

  sea
}

// Small loops and stations, scattered so that all three states are common.
pub fn scattered_fleet(edit rng: Rng) -> Expedition {
  var sea = Expedition()
  launch(edit sea, ring(140))
  for _ in 0..4 + rng.below(8) {
    radii = vec2(F32(rng.below(40)), F32(50 + rng.below(20)))
    launch(edit sea, opening.oval(somewhere(edit rng), radii, F32(rng.float()) * 3))
  }

  for _ in 0..8 { drop(edit sea, somewhere(edit rng)) }
  sea
}

pub fn somewhere(edit rng: Rng) -> Vec2 {
  vec2(580 + F32(rng.float()) * 440, 70 + F32(rng.float()) * 420)
}

// ## Watching

// What the panel of each craft that has a link says of it.
pub fn sentences(sea: Expedition) -> List<Text> {
  links = linkage.links_of(sea.layout)
  sea.fleet.filter_map(craft => links.get(craft.id)?.sentence())
}

pub const ten_minutes = 10 * 60

// `longest_silence` is the most seconds that any of the watched instruments went without a
// delivery. `newly_heard` has each instrument, watched or not, that took a reading and had it
// delivered.
pub data Vigil { longest_silence: Int, newly_heard: Set<CarrierId> }

pub fn keep_vigil(edit sea: Expedition, watched: [CarrierId], minutes: Int) -> Vigil {
  older = Map.of(sea.network.readings.keys(), id => (id, sea.network.readings[id].source))
  var newer = Map<ReadingId, CarrierId>(), heard_at = Map.of(watched, id => (id, 0))
  var vigil = Vigil { longest_silence: 0, newly_heard: Set() }
  for second in 1..=minutes * 60 {
    for _, last in heard_at {
      vigil.longest_silence = max(vigil.longest_silence, second - last)
    }

    for event in sea.advance(1) {
      if event is :recorded(source, id, _) { newer[id] = source }
      :delivered(_, id, _) = event else continue
      source = newer.get(id) else older[id]
      if newer.has(id) { vigil.newly_heard.add(source) }
      if heard_at.has(source) { heard_at[source] = second }
    }
  }

  vigil
}

// Drops an instrument at each station, and returns the most seconds that any of them then goes
// without a delivery.
pub fn longest_silence(edit sea: Expedition, stations: [Vec2], minutes: Int) -> Int {
  watched = stations.map(station => drop(edit sea, station))
  keep_vigil(edit sea, watched, minutes).longest_silence
}
