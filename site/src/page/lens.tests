test "zooming keeps the place under the pointer, and zooming out brings back the whole trench" {
  var lens = Lens {}
  held = lens.to_trench(500.0, 300.0)
  lens.follow(Motion { x: 500.0, y: 300.0, scale: 3.0 })
  expect lens.zoom == 3 and (lens.to_window(held) - vec2(500, 300)).length() < 0.1
  lens.follow(Motion { x: 0.0, y: 0.0, dx: 9000.0, scale: 0.0 })
  expect (lens.center - middle).length() < 0.1 and lens.zoom == 1
}
