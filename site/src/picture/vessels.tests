import shading { black }
import ../sea/opening
import ./sketch { is_like, seen_at }

const style_sheet: [u8] = embed "../../style.css"

fn look(sea: Expedition, at: Vec2) -> Rgb {
  var sketch = Sketch()
  sketch_all(edit sketch, sea, 0)
  seen_at(sketch, at)
}

test "the panels show each instrument's readings in the color of its lamp" {
  for instrument in 1..=16 {
    hex = Int(glows[glow_number(instrument)]).hex(6)
    expect style_sheet.contains(".glow-{glow_number(instrument)} \{ --glow: #{hex}; }")
  }
}

test "a submersible faces the way that it's going" {
  var sea = Expedition()
  way: F32 = each(-1, 1)
  id = sea.launch(opening.oval(vec2(800 + way * 500, 60), vec2(30, 30), 0))
    else panic("none were out")
  _ = sea.advance(2)
  at = sea.place_of(id)
  expect is_like(look(sea, at + vec2(way * 10, 2)), glass)
  expect is_like(look(sea, at + vec2(way * -12, 2)), hull_of(sea.fleet[0]))
}

test "a link joins a submersible to the buoy while it's in range" {
  var sea = Expedition()
  id = sea.launch(opening.oval(vec2(800, 400), vec2(0, 100), 0)) else panic("none were out")
  _ = sea.advance(0.625)
  expect sea.place_of(id).y - trench.hydrophone.y < 80 and look(sea, vec2(800, 75)).b > 0.2
  _ = sea.advance(0.125)
  expect look(sea, vec2(800, 75)) == black
}

test "no two submersibles look alike, whichever have been recalled and replaced" {
  var sea = Expedition()
  patrol = opening.oval(vec2(800, 400), vec2(100, 100), 0)
  for round in 0..12 {
    while sea.launch(patrol) is not none {}
    colors = sea.fleet.map(hull_of)
    expect colors.size == 12
    expect colors.all(color => colors.count(other => is_like(color, other)) == 1)
    sea.recall(sea.fleet[round * 5 % 12].id)
    _ = sea.advance(10)
  }
}
