// Which part of the trench the window shows.
import shading { Camera2d, Vec2, clamp, vec2 }
import extra/gestures { Motion }

const middle = vec2(800, 435)
const whole = vec2(1640, 1130)
pub const most_zoom: F32 = 6

// `window` is in the page's pixels. At a zoom of 1, the whole trench fits in it.
pub data Lens { window: Vec2 = vec2(1280, 800), center: Vec2 = middle, zoom: F32 = 1 }

pub fn Lens.units_per_pixel(self) -> F32 { (whole / @window).max_abs_component() / @zoom }

pub fn Lens.camera(self) -> Camera2d {
  Camera2d { top_left: @to_trench(0.0, 0.0), size: @window * @units_per_pixel() }
}

pub fn Lens.to_trench(self, x: F64, y: F64) -> Vec2 {
  @center + (vec2(F32(x), F32(y)) - @window / 2) * @units_per_pixel()
}

pub fn Lens.to_window(self, at: Vec2) -> Vec2 { (at - @center) / @units_per_pixel() + @window / 2 }

// What's under the gesture stays under it, until an edge of the chart stops it.
pub fn Lens.follow(edit self, motion: Motion) {
  held = @to_trench(motion.x - motion.dx, motion.y - motion.dy)
  @zoom = clamp(@zoom * F32(motion.scale), 1, most_zoom)
  @center += held - @to_trench(motion.x, motion.y)
  slack = (whole - @camera().size).max(Vec2.zero()) / 2
  @center = @center.max(middle - slack).min(middle + slack)
}
