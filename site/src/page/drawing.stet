// The guides that show what letting go would do.
import shading { Vec2, gray }
import ../picture/sketch { Sketch }
import ../sea/chart
import ../sea/trench
import ./aim
import ./world

// Shows the loop that's being drawn, a craft's range, or what an instrument would reach.
pub fn guides() -> Sketch {
  var sketch = Sketch()
  intent = aim.intent else return sketch
  match intent {
    :pick(at, craft) => if trench.is_water(at) { world.show_range(edit sketch, craft) }
    :drop(at) | :move(at, _) => {
      if trench.is_water(at) {
        sketch.ring(trench.in_open_water(at), chart.reach, gray(0.07))
      }
    }
    :launch(stroke, _) | :give_loop(stroke, _, _) | :too_small(stroke) => {
      show_stroke(edit sketch, stroke)
      for id, _ in world.sea.network.carriers { world.show_range(edit sketch, id) }
    }
  }

  sketch
}

fn show_stroke(edit sketch: Sketch, stroke: [Vec2]) {
  for k in 1..stroke.size {
    sketch.line(
      trench.in_open_water(stroke[k - 1]),
      trench.in_open_water(stroke[k]),
      1.8,
      gray(0.9),
    )
  }
}
