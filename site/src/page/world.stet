// The page's expedition. None of it is kept on the GPU, so it survives the loss of one.
import shading { Camera2d }
import ../picture/ink
import ../picture/plankton { Plankton }
import ../picture/scene { Scene }
import ../picture/sketch { Sketch }
import ../picture/vessels
import ../sea/expedition { Expedition }
import ../sea/opening

pub var sea = under_way()
var motes = Plankton()

// The first screen should already have some color, and readings on the move.
fn under_way() -> Expedition {
  var started = opening.fleet()
  _ = started.advance(100)
  started
}

pub fn advance(seconds: F32) {
  events = @sea.advance(seconds)
  @motes.advance(@sea, events, seconds)
}

pub fn seen_by(camera: Camera2d) -> Scene {
  time = F32(@sea.time)
  var overlay = Sketch()
  vessels.sketch_all(edit overlay, @sea, time)
  @motes.sketch(edit overlay, @sea, none, time)
  Scene { camera, time, blots: ink.blots(@sea.chart, @sea.time), hidden: Sketch(), overlay }
}
