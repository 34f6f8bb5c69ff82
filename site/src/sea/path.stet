// Routes through open water.
import shading { Vec2, abs, clamp, floor, fract }
import ./trench

pub const spacing: F32 = 8

// A stroke that makes a shorter loop than this is taken for a slip of the hand.
const shortest_loop: F32 = 120

// The points are evenly spaced, apart from the last, so that a craft keeps a steady speed.
pub type Path { pub readonly points: List<Vec2> } where points.size >= 2

pub fn Path.length(self) -> F32 { F32(@points.size - 1) * spacing }

pub fn Path.at(self, distance: F32) -> Vec2 {
  steps = clamp(distance, 0, @length()) / spacing
  index = steps.to_int_clamped(0, @points.size - 2)
  @points[index].mix(@points[index + 1], steps - F32(index))
}

// How far along a loop its nearest point to that place is. Its start counts as its end.
pub fn Path.distance_nearest(self, place: Vec2) -> F32 {
  distances = List.filled_by(@points.size - 1, k => F32(k + 1) * spacing)
  distances.min_by(distance => (@at(distance) - place).length()) else panic("it has two points")
}

// A straight course, which rises over any rock that's in the way. Its ends stay where they are,
// even if they're close to the rock, or a craft would jump as it changed course.
pub fn between(from: Vec2, to: Vec2) -> Path {
  var corners = afloat([from, to])
  corners.insert(0, from)
  corners.push(to)
  Path { points: evenly_spaced(corners) }
}

// Closes a hand-drawn stroke, and rounds its corners.
pub fn loop_along(stroke: [Vec2]) -> Path? {
  var closed = stroke.map(trench.in_open_water)
  closed.push(trench.in_open_water(try stroke.first()))
  var points = evenly_spaced(afloat(closed))
  for _ in 0..12 { points = rounded(points) }

  points.push(copy points[0])
  patrol = Path { points: evenly_spaced(points).map(point => point.map(off_the_half)) }
  if patrol.length() < shortest_loop { none } else { patrol }
}

// Places are rounded to whole units for the Network. A loop that ran along a half would round
// either way by chance, and nobody could say what it reaches.
fn off_the_half(x: F32) -> F32 {
  if abs(fract(x) - 0.5) < 0.002 { floor(x) + 0.502 } else { x }
}

fn afloat(corners: [Vec2]) -> List<Vec2> { evenly_spaced(corners).map(trench.in_open_water) }

// Each point of a ring moves to the middle of itself and its neighbors.
fn rounded(ring: [Vec2]) -> List<Vec2> {
  count = ring.size
  List.filled_by(count, k => (ring[(k + count - 1) % count] + ring[k] + ring[(k + 1) % count]) / 3)
}

fn evenly_spaced(corners: [Vec2]) -> List<Vec2> {
  var points: List<Vec2> = [corners[0]], ahead = spacing
  for k in 1..corners.size {
    leg = (corners[k] - corners[k - 1]).length()
    while ahead < leg {
      points.push(corners[k - 1].mix(corners[k], ahead / leg))
      ahead += spacing
    }

    ahead -= leg
  }

  points.push(corners[corners.size - 1])
  points
}
