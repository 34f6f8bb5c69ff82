// What's drawn on each frame: the world, and over it the guides that show what letting go would do.
import shading { Camera2d, Vec2, gray, rgb }
import ../picture/ink
import ../picture/routes
import ../picture/scene { Scene }
import ../picture/sketch { Sketch }
import ../picture/vessels
import ../picture/wildlife
import ../rules/carrier { CarrierId, range }
import ../sea/chart
import ../sea/trench
import ./aim
import ./selection
import ./world

pub fn seen_by(camera: Camera2d) -> Scene {
  time = F32(world.sea.time)
  var overlay = guides()
  if selection.picked is some(id) and world.sea.craft(id) is not none {
    show_range(edit overlay, id)
  }

  routes.sketch_all(edit overlay, world.sea, world.links, selection.picked)
  vessels.sketch_all(edit overlay, world.sea, time)
  world.motes.sketch(edit overlay, world.sea, world.followed, time)
  Scene {
    camera,
    time,
    blots: ink.blots(world.sea.chart, world.sea.time),
    hidden: wildlife.sketch_all(time),
    overlay,
  }
}

// Shows the loop that's being drawn, a craft's range, or what an instrument would reach.
fn guides() -> Sketch {
  var sketch = Sketch()
  intent = aim.intent else return sketch
  match intent {
    :pick(at, craft) => if trench.is_water(at) { show_range(edit sketch, craft) }
    :drop(at) | :move(at, _) => {
      if trench.is_water(at) {
        sketch.ring(trench.in_open_water(at), chart.reach, gray(0.07))
      }
    }
    :launch(stroke, _) | :give_loop(stroke, _, _) | :too_small(stroke) => {
      show_stroke(edit sketch, stroke)
      for id, _ in world.sea.network.carriers { show_range(edit sketch, id) }
    }
  }

  sketch
}

fn show_stroke(edit sketch: Sketch, stroke: [Vec2]) {
  for k in 1..stroke.size {
    sketch.line(
      trench.in_open_water(stroke[k - 1]),
      trench.in_open_water(stroke[k]),
      1.8,
      gray(0.9),
    )
  }
}

fn show_range(edit sketch: Sketch, id: CarrierId) {
  sketch.ring(world.sea.place_of(id), F32(range), rgb(0.05, 0.13, 0.16))
}
