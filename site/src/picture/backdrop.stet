// The trench is painted twice: in its true colors, and as a gray chart that hides them.
import shading { Rgb, Vec2, abs, exp, floor, fract, gray, noise, rgb, sin, smoothstep, vec2 }
import ../sea/trench

pub fn surface_at(x: F32, time: F32) -> F32 {
  sin(x * 0.035 + time * 1.3) * 2.2 + sin(x * 0.083 - time * 1.9)
}

// Here and below, `pixel` is the width of one pixel in the trench's units.
pub fn true_color(at: Vec2, time: F32, pixel: F32) -> Rgb {
  buried = at.y - trench.floor_at(at.x)
  water(at, time).mix(rock(at, buried), smoothstep(-pixel, pixel, buried))
}

fn water(at: Vec2, time: F32) -> Rgb {
  swirl = noise(at * vec2(0.005, 0.011) + vec2(time * 0.04, 0))
  depth = at.y + (swirl - 0.5) * 90
  tint = rgb(0.01, 0.24, 0.26)
    .mix(rgb(0.002, 0.07, 0.19), smoothstep(0, 230, depth))
    .mix(rgb(0.01, 0.024, 0.16), smoothstep(200, 480, depth))
    .mix(rgb(0.05, 0.01, 0.13), smoothstep(450, 700, depth))
    .mix(rgb(0.17, 0.01, 0.07), smoothstep(680, 920, depth))
  layers = 0.9 + smoothstep(-0.3, 0.3, sin(depth * 0.11)) * 0.16
  sunbeams =
    noise(vec2((at.x + at.y * 0.35) * 0.03, time * 0.25)).powi(3) * exp(-max(at.y, 0) / 110)
  tint * layers + rgb(0.3, 0.4, 0.25) * sunbeams
}

fn rock(at: Vec2, buried: F32) -> Rgb {
  bed = noise(vec2(floor(strata(at)) * 1.7, 0.5))
  stone = rgb(0.42, 0.13, 0.05).mix(rgb(0.13, 0.035, 0.11), bed) * (0.8 + noise(at * 0.4) * 0.3)
  (stone * (0.35 + exp(-max(buried, 0) / 40))).mix(rgb(0.8, 0.5, 0.24), smoothstep(7, 2, buried))
}

// Counts the beds of rock, which are bent down toward the trench.
fn strata(at: Vec2) -> F32 {
  (at.y + abs(at.x - 830) * 0.22 + noise(at * 0.009) * 50) / 15
}

pub fn gray_chart(at: Vec2, pixel: F32) -> Rgb {
  buried = at.y - trench.floor_at(at.x)
  kilometer = 1000 / trench.meters_per_unit
  grid = max(ruled(at.x / kilometer, pixel / kilometer), ruled(at.y / kilometer, pixel / kilometer))
  open_water = 0.012 + 0.03 * exp(-max(at.y, 0) / 330) + grid * 0.014
  beds = 0.005 + (0.01 + ruled(strata(at), pixel / 15) * 0.045) * exp(-max(buried, 0) / 120)
  outline = smoothstep(pixel * 2 + 1, 0, abs(buried)) * 0.16
  level = gray(open_water).mix(gray(beds), smoothstep(-pixel, pixel, buried)) + outline
  level * rgb(0.94, 1, 1.1) * (0.94 + noise(at * 0.7) * 0.12)
}

// A line at each whole number.
fn ruled(value: F32, width: F32) -> F32 { smoothstep(width, 0, abs(fract(value + 0.5) - 0.5)) }

// Lays the evening sky over whatever is above the waves.
pub fn under_sky(sea: Rgb, at: Vec2, time: F32, pixel: F32) -> Rgb {
  height = surface_at(at.x, time) - at.y
  if height < -4 { return sea }

  from_sun = (at - vec2(1010, -14)).length()
  dusk = rgb(0.8, 0.3, 0.14)
    .mix(rgb(0.13, 0.07, 0.17), smoothstep(-15, 55, -at.y))
    .mix(rgb(0.008, 0.014, 0.05), smoothstep(20, 125, -at.y))
  clouds = smoothstep(0.55, 0.9, noise(at * vec2(0.006, 0.08) + vec2(time * 0.02, 0)))
    * exp(-abs(at.y) / 45)
  sun = rgb(1, 0.62, 0.25) * (smoothstep(24 + pixel, 24, from_sun) + exp(-from_sun / 60) * 0.5)
  foam = smoothstep(2.5, 0, abs(height)) * 0.3
  sea.mix(dusk + rgb(0.5, 0.18, 0.14) * clouds + sun, smoothstep(-pixel, pixel, height)) + foam
}
