import shading { transparent, vec2 }
import ./backdrop

// The picture at one place, as Scene.draw puts it together, without any sketches.
fn look(charted: Chart, time: F64, at: Vec2) -> Rgb {
  var wet = transparent
  for blot in blots(charted, time) { wet += blot.ink_at(at) }
  soak(backdrop.gray_chart(at, 1), backdrop.true_color(at, 0, 1), wet, at)
}

// This goes from 0 to 1. The chart's gray is a little blue, and has 0.15.
fn saturation(color: Rgb) -> F32 {
  1 - min(color.r, min(color.g, color.b)) / max(color.r, max(color.g, color.b))
}

test "a delivery colors its own patch and no far one, and it fades but never goes back to gray" {
  for patch, at in chart.patches {
    var charted = Chart()
    expect saturation(look(charted, 10.0, at)) < 0.2
    charted.color_in(patch, 0.0)
    (fresh, faded) = (saturation(look(charted, 10.0, at)), saturation(look(charted, 1e6, at)))
    expect fresh > faded + 0.05 and faded > 0.3
    for away in [vec2(-100, 0), vec2(100, 0), vec2(0, -100), vec2(0, 100)] {
      expect saturation(look(charted, 10.0, at + away)) < 0.2
    }

    charted.color_in(patch, 1e6)
    expect (saturation(look(charted, 1e6 + 10.0, at)) - fresh).abs() < 0.01
  }
}

test "a finished chart has no gray left in the water, or along the top of the rock" {
  var charted = Chart()
  for patch, _ in chart.patches { charted.color_in(patch, 0.0) }
  for x in 10..1600 by 20 {
    floor = trench.on_floor(F32(x))
    for y in 10..floor.y.to_int_clamped() by 40 {
      expect saturation(look(charted, 10.0, vec2(F32(x), F32(y)))) > 0.4
    }

    expect saturation(look(charted, 10.0, floor + vec2(0, 25))) > 0.4
  }
}
