// What lies on the floor or grows from it. Each thing is sketched to either side of some x.
import shading { Rgb, Vec2, black, direction, fract, random, rgb, sin, vec2 }
import ../sea/trench { on_floor }
import ./sketch { Sketch }

const bone = rgb(0.85, 0.78, 0.62)
const straight_up: F32 = -1.57

pub fn corals(edit sketch: Sketch, x: F32, time: F32) {
  for k in 0..7 {
    color = rgb(1, 0.14, 0.25).mix(rgb(1, 0.6, 0.15), random(k + 40))
    branch(
      edit sketch,
      on_floor(x + F32(k - 3) * 22),
      straight_up + sin(time * 0.7 + F32(k)) * 0.07,
      9 + random(k) * 8,
      color,
    )
  }
}

fn branch(edit sketch: Sketch, from: Vec2, angle: F32, length: F32, color: Rgb) {
  tip = from + direction(angle) * length
  sketch.taper(from, tip, length * 0.15, length * 0.11, color)
  if length < 5 { return }
  branch(edit sketch, tip, angle - 0.5, length * 0.72, color)
  branch(edit sketch, tip, angle + 0.42, length * 0.68, color)
}

pub fn tube_worms(edit sketch: Sketch, x: F32, time: F32) {
  for k in 0..24 {
    root = on_floor(x + F32(k - 11) * 3.6)
    up = direction(straight_up + F32(k - 11) * 0.035 + sin(time + F32(k)) * 0.06)
    mouth = root + up * (10 + random(k) * 24)
    sketch.line(mouth, mouth + up * (6 + sin(time * 0.8 + F32(k * k)) * 3), 2.2, rgb(1, 0.04, 0.06))
    sketch.line(root, mouth, 1.4, bone * (0.5 + random(k + 9) * 0.5))
  }
}

pub fn wreck(edit sketch: Sketch, x: F32, time: F32) {
  wood = rgb(0.36, 0.18, 0.07)
  sketch.place(on_floor(x), slope: -0.14)
  for top in [vec2(-20, -84), vec2(20, -66)] {
    for k in -3..=3 {
      rag = top + vec2(F32(k) * 4.4, 14)
      sketch.taper(
        rag,
        rag + vec2(sin(time + F32(k) * 0.5) * 3, 10 + random(k + 5) * 20),
        2.6,
        1,
        bone * 0.6,
      )
    }

    sketch.taper(vec2(top.x, -20), top, 2, 1.2, wood)
    sketch.line(top + vec2(-18, 12), top + vec2(18, 12), 1.2, wood)
  }

  for k in 0..5 {
    plank = F32(k)
    sketch.line(
      vec2(-44 - plank * 2, -plank * 5),
      vec2(34 + plank * 5, -plank * 5),
      2.8,
      wood * (0.5 + F32(k % 2) * 0.4),
    )
  }

  sketch.taper(vec2(52, -21), vec2(78, -32), 1.8, 0.8, wood)
  sketch.line(vec2(-50, -26), vec2(-34, -26), 4, wood)
  for k in -2..=2 { sketch.dot(vec2(F32(k) * 16, -14), 2.3, black) }
}

pub fn whale_fall(edit sketch: Sketch, x: F32, time: F32) {
  sketch.place(on_floor(x) - vec2(0, 4))
  for k in 0..13 {
    sketch.dot(vec2(F32(k) * 6 - 22, 0), 3.4 - F32(k) * 0.17, bone)
  }

  for k in 0..7 {
    height = 26 + sin(F32(k) * 0.6) * 10
    sketch.curve(bone, t => (vec2(F32(k) * 7 - 18 + sin(t * 2.8) * 8, -t * height), 1.7 - t))
  }

  sketch.taper(vec2(-31, -5), vec2(-62, 0), 9, 2, bone)
  sketch.dot(vec2(-33, -7), 2.6, black)
  for k in 0..14 {
    sketch.glow(vec2(sin(time * 0.2 + F32(k) * 5) * 52, -6 - random(k) * 40), 5, rgb(2, 0.6, 0.5))
  }
}

pub fn smokers(edit sketch: Sketch, x: F32, time: F32) {
  for k in -1..=1 {
    base = on_floor(x + F32(k) * 40)
    vent = base - vec2(0, 66 - F32(k * k * 26 + k * 8))
    for puff in 0..22 {
      age = fract(time * 0.12 + F32(puff) / 22)
      at = vent + vec2(sin(F32(puff * 7)) * age * 16 + age * age * 14, -age * 90)
      sketch.dot(at, 1 + sin(age * 3.14) * 7, rgb(0.5, 0.1, 0.02) * (1 - age).powi(4) + 0.012)
    }

    sketch.curve(
      rgb(0.3, 0.13, 0.08),
      t => (base.mix(vent, t) + vec2(sin(t * 17) * 1.5, 0), 11 - t * 7.5),
    )
    sketch.curve(rgb(1, 0.45, 0.05), t => (base.mix(vent, t) + vec2(sin(t * 13) * 2.5, 0), 0.4 + t))
    sketch.glow(vent, 38, rgb(2, 0.6, 0.08) * (0.9 + sin(time * 3 + F32(k)) * 0.15))
  }
}
