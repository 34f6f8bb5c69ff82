// Each delivered reading is a blot of ink. The blots run together, and color shows where they lie.
import shading { Quad, Rgb, Rgba, Vec2, exp, gray, mix, noise, rgb, rgba, smoothstep }
import ../sea/chart { Chart }
import ../sea/trench

pub data Blot { at: Vec2, radius: F32, seconds_old: F32 }

pub fn blots(charted: Chart, time: F64) -> List<Blot> {
  charted.entries.map((patch, entry) => {
    at = chart.patches[patch]

    // A blot near the floor soaks further, so that it colors the rock too.
    is_by_rock = (trench.in_open_water(at + Vec2 { x: 0, y: 30 }) - at).y < 29
    full_radius = chart.patch_spacing * (if is_by_rock { 2.1 } else { 1.4 })
    Blot {
      at,
      radius: full_radius * (1.01 - exp(F32(entry.first - time) * 1.5)),
      seconds_old: F32(time - entry.latest),
    }
  })
}

pub fn Blot.quad(self) -> Quad { Quad.square(@at, @radius) }

// Red is the amount of ink. Green is how much of it is fresh, and blue how much has just landed.
pub fn Blot.ink_at(self, at: Vec2) -> Rgba {
  amount = smoothstep(@radius, 0, (at - @at).length())
  rgba(1, smoothstep(600, 120, @seconds_old), exp(-@seconds_old * 0.9), 1) * amount
}

// Old news loses some of its color, but never goes back to gray.
pub fn soak(paper: Rgb, color: Rgb, ink: Rgba, at: Vec2) -> Rgb {
  wetness = ink.r * (0.55 + noise(at * 0.05) * 0.65 + noise(at * 0.19) * 0.25)
  faded =
    gray((color.r + color.g + color.b) / 4).mix(color, mix(0.55, 1, ink.g / max(ink.r, 0.001)))
  tide_line = smoothstep(0.42, 0.25, wetness) * 0.6
  paper.mix(
    faded * (1 + tide_line + min(ink.b, 1) * 1.5) + rgb(0.01, 0.05, 0.05) * ink.b,
    smoothstep(0.2, 0.27, wetness),
  )
}
