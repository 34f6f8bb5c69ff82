test "both pictures put the floor where the craft steer by it" {
  for x in 0..=1600 by 25 {
    floor = trench.on_floor(F32(x))
    (above, below) = (floor - vec2(0, 6), floor + vec2(0, 3))
    expect true_color(above, 0, 1).r < 0.2 and true_color(below, 0, 1).r > 0.5
    expect gray_chart(floor, 1).g > 0.14 and gray_chart(above, 1).g < 0.06
  }
}

test "the sky covers what's above the waves, and nothing below" (x: u8, time: u8) {
  sea = rgb(0, 0, 1)
  (above, below) = (vec2(F32(x) * 6, -10), vec2(F32(x) * 6, 10))
  sky = under_sky(sea, above, F32(time), 1)
  expect sky.r > 0.3 and sky.r > sky.b
  expect under_sky(sea, below, F32(time), 1) == sea
}
