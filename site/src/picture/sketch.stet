// Everything but the backdrop is sketched afresh on each frame, from a few kinds of mark.
import gpu
import graphics { RenderPass }
import shading { Quad, Rgb, Rgba, Vec2, abs, mix, saturate, smoothstep, vec2 }

// Paint covers what's behind it, and the other two add light.
pub type Style = paint | glow | ring

// A line with round ends, whose radius may differ from one end to the other.
pub data Mark { style: Style, from: Vec2, to: Vec2, from_radius: F32, to_radius: F32, color: Rgb }

fn Mark.quad(self, pixel: F32) -> Quad {
  radius = max(@from_radius, @to_radius) + pixel * 2
  if (@to - @from).length() < 0.01 {
    Quad.square(@from, radius)
  } else {
    Quad.stroke(@from, @to, radius)
  }
}

fn Mark.color_at(self, at: Vec2, pixel: F32) -> Rgba {
  span = @to - @from
  along = saturate((at - @from).dot(span) / max(span.length_squared(), 0.0001))
  distance = (at - @from - span * along).length()
  radius = mix(@from_radius, @to_radius, along)
  match @style {
    :paint => @color.opaque() * smoothstep(pixel * 0.7, pixel * -0.7, distance - radius)
    :glow => (@color * saturate(1 - distance / max(radius, 0.01)).powi(3)).with_alpha(0)
    :ring => (@color * smoothstep(pixel * 1.4, 0, abs(distance - radius))).with_alpha(0)
  }
}

pub type Sketch {
  marks: List<Mark> = [],
  origin: Vec2 = Vec2.zero(),
  forward: Vec2 = vec2(1, 0),
  down: Vec2 = vec2(0, 1),
}

pub fn Sketch.new() -> Sketch { Sketch {} }

// Later marks are measured from `origin`. As `facing` goes from 1 to -1, they turn to face west.
pub fn Sketch.place(edit self, origin: Vec2, facing: F32 = 1, slope: F32 = 0) {
  (@origin, @forward, @down) =
    (origin, vec2(facing, slope), vec2(-slope * facing, 1).normalize_or_zero())
}

fn Sketch.add(
  edit self,
  style: Style,
  from: Vec2,
  to: Vec2,
  from_radius: F32,
  to_radius: F32,
  color: Rgb,
) {
  @marks.push(Mark { style, from: @locate(from), to: @locate(to), from_radius, to_radius, color })
}

fn Sketch.locate(self, at: Vec2) -> Vec2 { @origin + @forward * at.x + @down * at.y }

pub fn Sketch.taper(edit self, from: Vec2, to: Vec2, from_radius: F32, to_radius: F32, color: Rgb) {
  @add(:paint, from, to, from_radius, to_radius, color)
}

pub fn Sketch.line(edit self, from: Vec2, to: Vec2, radius: F32, color: Rgb) {
  @taper(from, to, radius, radius, color)
}

pub fn Sketch.dot(edit self, at: Vec2, radius: F32, color: Rgb) { @line(at, at, radius, color) }

pub fn Sketch.beam(edit self, from: Vec2, to: Vec2, from_radius: F32, to_radius: F32, color: Rgb) {
  @add(:glow, from, to, from_radius, to_radius, color)
}

pub fn Sketch.glow(edit self, at: Vec2, radius: F32, color: Rgb) {
  @beam(at, at, radius, radius, color)
}

pub fn Sketch.ring(edit self, at: Vec2, radius: F32, color: Rgb) {
  @add(:ring, at, at, radius, radius, color)
}

// `shape` gives a point and a radius for each fraction of the way along.
pub fn Sketch.curve(edit self, color: Rgb, shape: fn(F32) -> (Vec2, F32)) {
  for k in 0..12 {
    (from, from_radius) = shape(F32(k) / 12)
    (to, to_radius) = shape(F32(k + 1) / 12)
    @taper(from, to, from_radius, to_radius, color)
  }
}

pub fn Sketch.draw(self, edit pass: RenderPass, pixel: F32) {
  pass.draw_quads(
    gpu.Buffer.of(@marks),
    :premultiplied,
    mark => mark.quad(pixel),
    (fragment, mark) => mark.color_at(fragment.position_2d(), pixel),
  )
}
