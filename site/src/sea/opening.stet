// The expedition that a visitor finds under way. It works the west wall, and leaves the rest.
import math { tau }
import shading { Vec2, direction, vec2 }
import ./expedition { Expedition }
import ./path { Path }

pub fn fleet() -> Expedition {
  var sea = Expedition()
  for station in [vec2(640, 160), vec2(385, 370), vec2(610, 610), vec2(960, 150)] {
    _ = sea.drop_instrument(station)
  }

  // Only the first loop reaches the buoy, so readings from the other two have to be relayed.
  _ = sea.launch(oval(vec2(780, 165), vec2(170, 95), -0.3))
  _ = sea.launch(oval(vec2(560, 285), vec2(-200, 58), -0.25))
  _ = sea.launch(oval(vec2(700, 430), vec2(70, 200), 0.3))
  sea.make_final()
  sea
}

pub fn oval(center: Vec2, radii: Vec2, tilt: F32) -> Path {
  stroke =
    List.filled_by(48, k => center + (direction(F32(k) / 48 * tau) * radii).rotate(direction(tilt)))
  path.loop_along(stroke) else panic("the oval is too small to patrol")
}
