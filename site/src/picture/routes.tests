import shading { black, vec2 }
import ../sea/helpers { ring, two_rings }
import ./sketch { is_like, seen_at }

fn drawn(sea: Expedition, picked: CarrierId? = none) -> Sketch {
  var sketch = Sketch()
  sketch_all(edit sketch, sea, linkage.links_of(sea.layout), picked)
  sketch
}

// Whatever its color, a line is known by how often it breaks on the way round.
fn style_along(sketch: Sketch, points: [Vec2]) -> Text {
  legs = List.filled_by(points.size - 1, k => points[k].mix(points[k + 1], 0.5))
  percent = legs.count(at => seen_at(sketch, at) != black) * 100 / legs.size
  if percent == 100 { return "solid" }
  if 40 <= percent <= 60 { return "dashed" }
  is_dotted = percent < 10 and points.all(at => seen_at(sketch, at) != black)
  if is_dotted { "dotted" } else if percent == 0 { "missing" } else { "ragged" }
}

fn around(station: Vec2) -> List<Vec2> {
  List.filled_by(25, k => station + direction(F32(k) / 24 * tau) * 30)
}

// Those of Minnow's loop, Pipit's loop and the station, which the instrument hasn't reached yet.
fn styles(pipit_y: F32) -> List<Text> {
  sketch = drawn(two_rings(pipit_y))
  [ring(140).points, ring(pipit_y).points, around(vec2(830, pipit_y + 130))].map(
    points => style_along(sketch, points)
  )
}

test styles {
  310 => ["solid", "solid", "solid"]
  355 => ["solid", "dashed", "dashed"]
  395 => ["solid", "dotted", "dotted"]
}

test "a loop is drawn in its submersible's color, until that's recalled" {
  var sea = Expedition()
  patrol = ring(400)
  id = sea.launch(patrol) else panic("none were out")
  clear_of_the_gap = patrol.points.filter(dot => dot.y > 330)
  expect clear_of_the_gap.all(
    dot => is_like(seen_at(drawn(sea), dot), vessels.hull_of(sea.fleet[0]) * 0.5)
  )
  sea.recall(id)
  expect patrol.points.all(dot => seen_at(drawn(sea), dot) == black)
}

test "a gap is drawn from end to end, and more boldly once its craft is picked" {
  var sea = Expedition()
  id = sea.drop_instrument(vec2(800, 300)) else panic("none were out")
  for y in [F32(34), 150, 300] {
    expect seen_at(drawn(sea, picked: id), vec2(800, y)) == alarm
    expect 0.3 < seen_at(drawn(sea), vec2(800, y)).r < 0.6
  }

  expect seen_at(drawn(sea), vec2(800, 310)) == black
  sea.move_instrument(id, vec2(800, 100))
  expect seen_at(drawn(sea, picked: id), vec2(800, 50)) == black
}
