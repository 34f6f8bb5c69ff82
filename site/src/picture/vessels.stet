// The buoy, the instruments and the submersibles.
import shading { Rgb, Vec2, clamp, fract, rgb, sin, srgb, vec2 }
import ../rules/carrier { CarrierId }
import ../sea/craft { Craft }
import ../sea/expedition { Expedition }
import ../sea/meetings
import ../sea/trench
import ./backdrop
import ./sketch { Sketch }

// Gold is kept for word of delivery.
pub const gold = rgb(1, 0.6, 0.1)
const steel = rgb(0.45, 0.5, 0.56)
const glass = rgb(0.01, 0.04, 0.08)

const hulls: [u32; _] = [
  0xffd23f, 0xff7f50, 0xf2efe4, 0x7fe0c3, 0xff9ec4, 0x9db8ff, 0xa6e23c, 0xe070ff, 0x2cc4f0,
  0xc9a27a, 0x35c46a, 0xff5c8a,
]

const glows: [u32; _] = [0x5cffb0, 0x4fdcff, 0xff7ad9, 0xb8ff5c, 0xb49bff]

// An instrument's readings all glow in the color of its lamp.
pub fn glow_of(instrument: CarrierId) -> Rgb { srgb(glows[glow_number(instrument)]) }

// style.css has a class for each of these, in the same color.
pub fn glow_number(instrument: CarrierId) -> Int { instrument.floor_mod(glows.size) }

// No two submersibles in the water have the same name, so a hull's color goes by that.
pub fn hull_of(submersible: Craft) -> Rgb {
  srgb(hulls[expedition.names.find(submersible.name) else panic("it's a submersible")])
}

pub fn color_of(craft: Craft) -> Rgb {
  if craft.kind() == :instrument { glow_of(craft.id) } else { hull_of(craft) }
}

pub fn sketch_all(edit sketch: Sketch, sea: Expedition, time: F32) {
  sketch.place(Vec2.zero())
  for (a, b) in meetings.pairs_in_range(sea.network) {
    if sea.network.carriers[a].kind == :submersible {
      link(edit sketch, sea.place_of(a), sea.place_of(b), time)
    }
  }

  buoy(edit sketch, time)
  for craft in sea.fleet {
    if craft.kind() == :instrument {
      instrument(edit sketch, craft, time)
    } else {
      submersible(edit sketch, craft, time)
    }
  }
}

fn link(edit sketch: Sketch, from: Vec2, to: Vec2, time: F32) {
  sketch.beam(from, to, 4, 4, rgb(0.12, 0.22, 0.25))
  for k in 0..3 {
    sketch.glow(from.mix(to, fract(time + F32(k) / 3)), 5, rgb(0.6, 0.9, 1))
  }
}

fn buoy(edit sketch: Sketch, time: F32) {
  (x, red) = (trench.hydrophone.x, rgb(0.9, 0.06, 0.03))
  sketch.place(vec2(x, backdrop.surface_at(x, time)), slope: sin(time * 1.3) * 0.08)
  sketch.line(Vec2.zero(), vec2(0, trench.hydrophone.y), 0.8, steel)
  sketch.dot(vec2(0, trench.hydrophone.y), 4, gold)
  sketch.glow(vec2(0, trench.hydrophone.y), 30, gold)
  for side in [vec2(-1, 1), vec2(1, 1)] {
    sketch.line(vec2(11, -4) * side, vec2(3, -38) * side, 1.3, red)
    sketch.line(vec2(10, -8) * side, vec2(-6, -24) * side, 0.8, steel)
  }

  sketch.line(vec2(-14, 0), vec2(14, 0), 7, red)
  sketch.line(vec2(-18, -2), vec2(18, -2), 1.2, rgb(1, 0.9, 0.8))
  sketch.dot(vec2(0, -41), 4, gold)
  sketch.glow(vec2(0, -41), 34, gold * (1.2 + sin(time * 3)))
}

fn instrument(edit sketch: Sketch, craft: Craft, time: F32) {
  sketch.place(craft.at, slope: sin(time + F32(craft.id)) * 0.07)
  for k in -1..=1 { sketch.line(vec2(0, 6), vec2(F32(k) * 10, 19), 1, steel) }
  sketch.line(vec2(0, -21), Vec2.zero(), 0.8, steel)
  sketch.line(vec2(-4, -14), vec2(4, -14), 3.2, rgb(1, 0.3, 0.04))
  sketch.dot(Vec2.zero(), 9, steel)
  sketch.dot(Vec2.zero(), 7.2, glass)
  sketch.dot(Vec2.zero(), 5, glow_of(craft.id))
  sketch.glow(Vec2.zero(), 30, glow_of(craft.id) * 0.4)
}

fn submersible(edit sketch: Sketch, craft: Craft, time: F32) {
  hull = hull_of(craft)
  blade = vec2(0, sin(time * 22) * 6)
  sketch.place(craft.at, facing: clamp(craft.heading.x * 6, -1, 1), slope: craft.heading.y * 0.45)
  sketch.beam(vec2(17, 1), vec2(52, 3), 5, 30, rgb(0.22, 0.2, 0.13))
  sketch.line(vec2(-24, 0) - blade, vec2(-24, 0) + blade, 1.2, steel)
  sketch.taper(vec2(-15, 0), vec2(-19, -8), 3, 1.4, hull * 0.5)
  sketch.line(vec2(-8, 11), vec2(9, 11), 0.9, steel)
  sketch.line(vec2(2, -10), vec2(2, -17), 0.8, steel)
  sketch.line(vec2(-2, -9), vec2(3, -9), 4, hull * 0.65)
  sketch.taper(vec2(-6, 0), vec2(-21, 0), 8.5, 2, hull)
  sketch.line(vec2(-6, 0), vec2(8, 0), 8.5, hull)
  sketch.dot(vec2(10.5, -0.5), 5, glass)
  sketch.dot(vec2(12, -2), 1.5, rgb(0.6, 0.9, 1))
  sketch.dot(vec2(-8, -1), 1.8, glass)
}
