// Everything that the gray chart hides.
import shading { Vec2, modulo, random, rgb, sin, vec2 }
import ../sea/trench
import ../sea/wonders { Wonder }
import ./seabed
import ./sketch { Sketch }
import ./swimmers

pub fn sketch_all(time: F32) -> Sketch {
  var sketch = Sketch()
  shoals(edit sketch, time)
  sea_pens(edit sketch, time)
  for wonder in Wonder.all { portrait(edit sketch, wonder, time) }
  sketch
}

fn portrait(edit sketch: Sketch, wonder: Wonder, time: F32) {
  drift = vec2(sin(time * 0.17 + wonder.x) * 14, sin(time * 0.31 + wonder.x) * 5)
  sketch.place(if wonder.y is none { Vec2.zero() } else { wonder.place() + drift })
  match wonder {
    :sardines => swimmers.sardines(edit sketch, time)
    :whale => swimmers.whale(edit sketch, time)
    :siphonophore => swimmers.siphonophore(edit sketch, time)
    :jellies => swimmers.jellies(edit sketch, time)
    :squid => swimmers.squid(edit sketch, time)
    :angler => swimmers.angler(edit sketch, time)
    :corals => seabed.corals(edit sketch, wonder.x, time)
    :wreck => seabed.wreck(edit sketch, wonder.x, time)
    :tube_worms => seabed.tube_worms(edit sketch, wonder.x, time)
    :whale_fall => seabed.whale_fall(edit sketch, wonder.x, time)
    :smokers => seabed.smokers(edit sketch, wonder.x, time)
  }
}

fn shoals(edit sketch: Sketch, time: F32) {
  for k in 0..168 {
    shoal = k / 7
    heading = vec2(if shoal % 2 == 0 { 1 } else { -1 }, sin(time * 2 + F32(k)) * 0.12)
    swum = random(shoal) * trench.width + heading.x * time * (7 + random(shoal + 50) * 8)
    at = vec2(
      modulo(swum + random(k + 99) * 60, trench.width),
      30 + F32(shoal) * 31 + random(k + 400) * 26,
    )
    if trench.is_water(at) {
      swimmers.fish(
        edit sketch,
        at,
        heading,
        rgb(0.1, 0.4, 0.55).mix(rgb(0.5, 0.2, 0.4), at.y / 800),
      )
    }
  }
}

fn sea_pens(edit sketch: Sketch, time: F32) {
  for k in 0..150 {
    root = trench.on_floor(random(k + 700) * trench.width)
    tip = root + vec2(sin(time * 0.8 + root.x * 0.05) * 2.5, -4 - random(k) * 9)
    sketch.taper(root, tip, 0.5, 1.4, rgb(0.15, 0.6, 0.4).mix(rgb(0.9, 0.3, 0.4), random(k + 300)))
  }
}
