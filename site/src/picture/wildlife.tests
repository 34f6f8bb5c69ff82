import shading { Rgb, white }
import ./backdrop
import ./sketch { is_like, seen_at }

const bone = rgb(0.85, 0.78, 0.62)

// How to know each discovery. Its `body` color fills at least `percent` of a box whose middle is
// `rise` above its place, and `detail` is somewhere in there too.
pub table Look | body: Rgb             | detail: Rgb          | percent: Int | half_size: Vec2 | rise: F32 {
  sardines     | rgb(0.55, 0.72, 0.82) | rgb(0.2, 0.28, 0.32) | 2            | vec2(55, 35)    | 0
  whale        | rgb(0.2, 0.24, 0.36)  | rgb(0.6, 0.62, 0.7)  | 30           | vec2(70, 28)    | 0
  siphonophore | rgb(1, 0.38, 0.22)    | rgb(1, 0.85, 0.55)   | 2            | vec2(90, 28)    | 0
  jellies      | rgb(1, 0.4, 0.6)      | rgb(1, 0.65, 0.85)   | 4            | vec2(70, 60)    | 0
  corals       | rgb(1, 0.22, 0.23)    | rgb(1, 0.5, 0.17)    | 5            | vec2(75, 18)    | 24
  wreck        | rgb(0.33, 0.16, 0.06) | bone * 0.6           | 10           | vec2(45, 38)    | 42
  squid        | rgb(0.8, 0.12, 0.08)  | white                | 20           | vec2(60, 15)    | 0
  angler       | rgb(0.25, 0.13, 0.1)  | rgb(0.25, 0.8, 0.7)  | 15           | vec2(60, 30)    | 0
  tube_worms   | rgb(1, 0.04, 0.06)    | bone * 0.8           | 8            | vec2(45, 18)    | 22
  whale_fall   | bone                  | rgb(1, 0.35, 0.35)   | 15           | vec2(50, 18)    | 20
  smokers      | rgb(0.3, 0.13, 0.08)  | rgb(1, 0.48, 0.06)   | 10           | vec2(50, 30)    | 35
}

pub fn look_of(wonder: Wonder) -> Look {
  Look.from_name(wonder.name) else panic("every discovery needs a row in Look")
}

// An even scatter over a discovery's box, leaving out the rock.
pub fn places_on(wonder: Wonder, count: Int) -> List<Vec2> {
  look = look_of(wonder)
  List
    .filled_by(count, k => vec2(F32(k) / F32(count), modulo(F32(k) * 0.618034, 1)))
    .map(part => wonder.place() - vec2(0, look.rise) + (part * 2 - vec2(1, 1)) * look.half_size)
    .filter(at => trench.is_water(at + vec2(0, 4)))
}

test "each discovery is drawn at its question mark, and is still there an hour later" {
  wonder = each(Wonder.all)
  time: F32 = each(100, 3700)
  (look, sketch) = (look_of(wonder), sketch_all(time))
  colors = places_on(wonder, 2000)
    .map(at => seen_at(sketch, at, background: backdrop.true_color(at, time, 1)))
  expect colors.count(color => is_like(color, look.body)) >= look.percent * 20
  expect colors.any(color => is_like(color, look.detail))
}

test "fish swim in the open water, and sea pens line the floor" {
  sketch = sketch_all(100)
  water = List.filled_by(3000, k => vec2(650 + F32(k % 100) * 3, 200 + F32(k / 100) * 6))
  shelf = List.filled_by(140, x => trench.on_floor(F32(x)) - vec2(0, 4))
  expect water.count(at => seen_at(sketch, at).b > 0.1) >= 5
  expect shelf.count(at => seen_at(sketch, at).g > 0.1) >= 10
}
