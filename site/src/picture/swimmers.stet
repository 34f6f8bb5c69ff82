// The animals of open water. Each is sketched around its own middle, and moved by the time alone.
import math { pi }
import shading { Rgb, Vec2, black, cos, direction, random, rgb, sin, vec2, white }
import ./sketch { Sketch }

pub fn fish(edit sketch: Sketch, at: Vec2, heading: Vec2, color: Rgb) {
  sketch.taper(at + heading * 3, at - heading * 4, 1.6, 0.4, color)
  sketch.taper(at - heading * 4, at - heading * 6, 0.3, 1.2, color)
}

pub fn sardines(edit sketch: Sketch, time: F32) {
  for k in 0..70 {
    around = direction(F32(k) * 2.4 + time * (0.5 + random(k) * 0.3))
    at = around * vec2(1.3, 0.85) * (12 + F32(k) * 0.45)
    fish(edit sketch, at, around.perpendicular(), rgb(0.6, 0.8, 0.9) * (0.65 + around.x * 0.45))
  }
}

pub fn whale(edit sketch: Sketch, time: F32) {
  skin = rgb(0.2, 0.24, 0.36)
  beat = sin(time * 1.1) * 9
  sketch.line(vec2(18, 13), vec2(52, 19), 2.2, rgb(0.6, 0.62, 0.7))
  sketch.curve(skin, t => (vec2(-t * 70, t * t * beat), 17 - t * t * 6 - t * 8))
  for y in -1..=1 {
    sketch.line(vec2(0, F32(y) * 7), vec2(50, F32(y) * 6 - 2), 10, skin)
  }

  for side in [vec2(1, -1), vec2(1, 1)] {
    sketch.taper(vec2(-73, beat), vec2(0, beat * 1.5) + vec2(-86, 14) * side, 5, 1, skin)
  }

  sketch.taper(vec2(6, 11), vec2(-6, 24 - beat * 0.2), 4.5, 2, skin * 0.6)
  sketch.dot(vec2(22, 5), 1.8, black)
}

pub fn siphonophore(edit sketch: Sketch, time: F32) {
  for k in 0..44 {
    along = F32(k)
    at = vec2(along * 4 - 88, sin(along * 0.17 - time * 0.6) * 20)
    sketch.line(
      at,
      at + vec2(sin(time + along * 0.4) * 4, 9 + random(k) * 18),
      0.35,
      rgb(0.7, 0.6, 0.8),
    )
    sketch.dot(at, 1.5 + along * 0.05, rgb(1, 0.35, 0.2))
    sketch.glow(at, 11, rgb(1, 0.6, 0.4) * sin(along * 0.15 + time).powi(8))
  }
}

pub fn jellies(edit sketch: Sketch, time: F32) {
  for k in 0..7 {
    phase = time * 1.5 + F32(k) * 2
    at = direction(F32(k) * 2.4) * (18 + F32(k) * 11) + vec2(0, cos(phase) * 3)
    jelly(edit sketch, at, 8 + random(k) * 7, phase)
  }
}

fn jelly(edit sketch: Sketch, at: Vec2, size: F32, phase: F32) {
  pink = rgb(1, 0.36, 0.55)
  sketch.glow(at, size * 3.5, pink * 0.5)
  for rib in -2..=2 {
    spread = F32(rib) * (0.42 + sin(phase) * 0.06)
    sketch.curve(
      pink * 0.8,
      t => (at + vec2(spread * 0.8 + sin(t * 6 - phase) * t * 0.3, t * 2.8) * size, 0.5),
    )
    sketch.curve(
      pink + 0.25 * F32(rib % 2).abs(),
      t => (at + vec2(sin(t * pi / 2) * spread, -cos(t * pi / 2) * 0.7) * size, size * 0.25),
    )
  }
}

pub fn squid(edit sketch: Sketch, time: F32) {
  red = rgb(0.8, 0.12, 0.08)
  for k in 0..10 {
    arm = F32(k) - 4.5
    length: F32 = if k % 5 == 2 { 115 } else { 62 }
    sketch.curve(
      red * (0.6 + random(k) * 0.5),
      t => (
        vec2(-t * length, arm * (1 + t * 4) + sin(t * 6 - time * 1.4 + arm) * t * 8),
        3 - t * 2.4,
      ),
    )
  }

  for side in [vec2(1, -1), vec2(1, 1)] {
    sketch.taper(vec2(62, 0), vec2(58, 17 + sin(time * 2) * 3) * side, 8, 1, red * 0.6)
  }

  sketch.dot(vec2(3, 0), 9.5, red * 0.8)
  sketch.taper(vec2(20, 0), vec2(76, 0), 12, 2, red)
  sketch.dot(vec2(2, -1), 5, white)
  sketch.dot(vec2(2 + sin(time * 0.6), -1), 3, black)
}

pub fn angler(edit sketch: Sketch, time: F32) {
  skin = rgb(0.25, 0.13, 0.1)
  gape = sin(time * 0.9) * 3
  for k in -2..=2 {
    sketch.taper(vec2(-34, 0), vec2(-52 + sin(time * 3) * 2, F32(k) * 5), 3, 2, skin * 1.6)
  }

  sketch.taper(vec2(-4, 0), vec2(-34, 0), 22, 4, skin)
  sketch.taper(vec2(2, 5), vec2(13, 3), 2, 8, rgb(0.03, 0.005, 0.04))
  for k in 0..5 {
    x = 7 + F32(k) * 4.5
    sketch.taper(vec2(x, -7), vec2(x - 1, 3), 1.2, 0.2, white)
    sketch.taper(vec2(x + 2, 15 + gape * 0.6), vec2(x + 3, 5 + gape), 1.2, 0.2, white)
  }

  sketch.taper(vec2(0, -13), vec2(26, -7), 8, 2.5, skin)
  sketch.taper(vec2(-2, 16), vec2(29, 15 + gape), 6, 2.5, skin)
  sketch.dot(vec2(8, -13), 2.8, rgb(0.6, 0.9, 0.9))
  sketch.curve(skin * 1.6, t => (vec2(t * 44, -20 - sin(t * pi) * 18 + t * gape), 0.9))
  sketch.glow(vec2(44, gape - 20), 42, rgb(0.3, 1, 0.8))
  sketch.dot(vec2(44, gape - 20), 3, white)
}
