import shading { black, rgb, white }

// What the GPU would show at one place, on this background. It lets a plain test look at a sketch.
pub fn seen_at(sketch: Sketch, at: Vec2, background: Rgb = black) -> Rgb {
  var color = background
  for mark in sketch.marks {
    layer = mark.color_at(at, 1)
    color = layer.rgb() + color * (1 - layer.a)
  }

  color
}

pub fn glows(sketch: Sketch) -> List<Mark> { sketch.marks.filter(mark => mark.style == :glow) }

pub fn rings(sketch: Sketch) -> List<Mark> { sketch.marks.filter(mark => mark.style == :ring) }

// Whether two colors look alike on a screen.
pub fn is_like(a: Rgb, b: Rgb) -> Bool {
  gap = (a.min(white).to_srgb() - b.min(white).to_srgb()).map(abs)
  max(gap.r, max(gap.g, gap.b)) < 0.08
}

test "paint covers what's behind it, a glow adds light, and a ring is hollow" {
  (red, blue) = (rgb(1, 0, 0), rgb(0, 0, 1))
  var sketch = Sketch()
  sketch.taper(vec2(0, 0), vec2(100, 0), 10, 2, red)
  sketch.glow(vec2(0, 100), 10, red)
  sketch.ring(vec2(0, 200), 10, red)
  expect seen_at(sketch, vec2(0, 8), background: blue) == red
  expect seen_at(sketch, vec2(100, 8), background: blue) == blue
  expect seen_at(sketch, vec2(0, 100), background: blue) == red + blue
  expect seen_at(sketch, vec2(10, 200)) == red and seen_at(sketch, vec2(0, 200)) == black
}
