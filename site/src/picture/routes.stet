// The loops and stations. A line is solid if it's linked, dashed if it's weakly linked, and dotted
// if it's cut off, and then its gap is drawn too.
import math { tau }
import shading { Rgb, Vec2, direction, gray, rgb }
import ../rules/carrier { CarrierId }
import ../sea/craft { Craft }
import ../sea/expedition { Expedition }
import ../sea/linkage { Link, State }
import ../sea/outline { Gap }
import ./sketch { Sketch }
import ./vessels

const alarm = rgb(1, 0.13, 0.1)
const station_radius: F32 = 30

// The gap of the craft that's picked stands out from the rest.
pub fn sketch_all(
  edit sketch: Sketch,
  sea: Expedition,
  links: Map<CarrierId, Link>,
  picked: CarrierId?,
) {
  sketch.place(Vec2.zero())
  for craft in sea.fleet {
    link = links.get(craft.id) else continue
    if craft.job is :patrol(patrol) {
      draw_line(edit sketch, patrol.points, link.state(), vessels.hull_of(craft) * 0.5)
    }

    if craft.station() is some(station) {
      circle = List.filled_by(25, k => station + direction(F32(k) / 24 * tau) * station_radius)
      draw_line(edit sketch, circle, link.state(), gray(0.4))
    }

    if link is :cut_off(gap, _) { measure(edit sketch, gap, craft.id == picked) }
  }
}

fn draw_line(edit sketch: Sketch, points: [Vec2], state: State, color: Rgb) {
  for k in 1..points.size {
    match state {
      :linked => sketch.line(points[k - 1], points[k], 1, color)
      :weak => if k % 4 < 2 { sketch.line(points[k - 1], points[k], 1, color) }
      :cut_off => sketch.dot(points[k], 1.3, color)
    }
  }
}

// A straight line with a bar across each end, like a dimension on a drawing.
fn measure(edit sketch: Sketch, gap: Gap, is_picked: Bool) {
  (from, to) = (outline.place(gap.from), outline.place(gap.to))
  (radius, color) = if is_picked { (F32(1.6), alarm) } else { (F32(0.7), alarm * 0.55) }
  bar = (to - from).normalize_or_zero().perpendicular() * 7
  sketch.line(from, to, radius, color)
  for end in [from, to] { sketch.line(end - bar, end + bar, radius, color) }
}
