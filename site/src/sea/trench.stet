// The shape of the trench, seen from the side. x runs from west to east, and y down from the
// surface. The shaders draw the same floor that the submersibles steer by.
import shading { Vec2, clamp, noise, smoothstep, vec2 }

pub const width: F32 = 1600
pub const meters_per_unit: F32 = 12

// The buoy listens through a hydrophone that hangs just below it.
pub const hydrophone = vec2(800, 34)

// How close a craft may come to the floor, the surface or either end.
const clearance: F32 = 22

// Three terraces step down to the bottom from each side.
pub fn floor_at(x: F32) -> F32 {
  west =
    smoothstep(150, 310, x) * 220 + smoothstep(440, 560, x) * 240 + smoothstep(630, 760, x) * 250
  east = smoothstep(900, 1010, x) * 200
    + smoothstep(1110, 1220, x) * 220
    + smoothstep(1350, 1490, x) * 230
  crags = noise(vec2(x * 0.022, 3.5)) * 20 + noise(vec2(x * 0.085, 8.5)) * 7
  175 + west - east + crags
}

// The same place, or one beside or above it where a craft has room.
pub fn in_open_water(at: Vec2) -> Vec2 {
  x = clamp(at.x, clearance, width - clearance)
  floor = min(floor_at(x), min(floor_at(x - clearance), floor_at(x + clearance)))
  vec2(x, clamp(at.y, clearance, floor - clearance))
}

pub fn is_water(at: Vec2) -> Bool { 0 <= at.x <= width and 0 <= at.y <= floor_at(at.x) }

pub fn on_floor(x: F32) -> Vec2 { vec2(x, floor_at(x)) }

// A distance, to the nearest ten meters.
pub fn in_meters(distance: F32) -> Int {
  (distance * meters_per_unit / 10).round().to_int_clamped(0, 3000) * 10
}

pub fn meters_deep(at: Vec2) -> Int { in_meters(at.y) }
