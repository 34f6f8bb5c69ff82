// Loops that are alike take about as long to go round, so their submersibles can keep missing each
// other. An instrument that's linked through them still has to be heard every ten minutes.
import shading { Vec2, vec2 }
import ./expedition { Expedition }
import ./links { longest_silence }
import ./opening
import ./path { Path }

const ten_minutes = 10 * 60

fn launch(edit sea: Expedition, patrol: Path, then_wait: Int) {
  _ = sea.launch(patrol) else panic("there are twelve")
  _ = sea.advance(F32(then_wait))
}

fn loop_through(corners: [Vec2]) -> Path { path.loop_along(corners) else panic("it's long enough") }

const zigzag: List<Vec2> = [
  vec2(830, 40), vec2(540, 90), vec2(1120, 90), vec2(1120, 120), vec2(540, 120), vec2(540, 150),
  vec2(1120, 150), vec2(1120, 180), vec2(540, 180), vec2(540, 210), vec2(1120, 210), vec2(830, 260),
]

test "an instrument at the foot of two long zigzags is heard, whenever the second is launched" {
  set_time_limit(120s)
  var sea = opening.fleet()
  _ = sea.advance(100)
  for id in 1..=7 { sea.recall(id) }
  while not sea.fleet.is_empty() { _ = sea.advance(1) }
  launch(edit sea, loop_through(zigzag), each(0, 4, 10, 20, 30))
  launch(edit sea, loop_through(zigzag.map(corner => corner + vec2(0, 210))), 0)
  expect longest_silence(edit sea, [vec2(830, 500)], 120) < ten_minutes
}

fn longest_silence_below_ovals(depths: [F32], height: F32) -> Int {
  var sea = Expedition()
  for y in depths {
    launch(edit sea, opening.oval(vec2(830, y), vec2(50, height), 0), 4)
  }

  longest_silence(edit sea, [vec2(835, 860)], 120)
}

test "an instrument below three like ovals is heard" {
  set_time_limit(120s)
  expect longest_silence_below_ovals([190, 450, 710], 145) < ten_minutes
}

test "an instrument below four like ovals is heard, though the deepest is launched first" {
  set_time_limit(120s)
  expect longest_silence_below_ovals([742.5, 547.5, 352.5, 157.5], 112.5) < ten_minutes
}

test "left alone for ten minutes, the opening fleet delivers at least 500 readings" {
  var sea = opening.fleet()
  _ = sea.advance(F32(ten_minutes))
  expect sea.network.carriers[0].heard >= 500
}
