// What the pointer or the crosshair is aimed at, and what letting go would do. The guides on the
// chart, the forecast and the deed itself all go by `intent`, so they can't disagree.
import shading { Vec2 }
import ../rules/carrier { CarrierId }
import ../sea/path { Path }
import ./crosshair
import ./helm
import ./orders
import ./selection

// `craft` is the one that a tap on that place would be on.
pub type Aim = place(at: Vec2, craft: CarrierId?) | stroke(List<Vec2>)

pub type Intent =
  | pick(at: Vec2, craft: CarrierId)
  | drop(at: Vec2)
  | move(at: Vec2, instrument: CarrierId)
  | launch(stroke: List<Vec2>, patrol: Path)
  | give_loop(stroke: List<Vec2>, patrol: Path, submersible: CarrierId)
  | too_small(stroke: List<Vec2>)

// The crosshair is never shown during the pointer's tap or drag.
live current = if crosshair.is_shown { some(crosshair.aimed_at) } else { helm.aimed_at }

// While the page waits for a craft's order, it takes only the kind that suits that craft.
live takes_taps = selection.awaited_kind != :submersible
pub live takes_loops = selection.awaited_kind != :instrument

// It's none if letting go would do nothing.
pub live intent = match @current {
  some(:place(at, craft)) if @takes_taps => some(of_tap(at, craft))
  some(:stroke(stroke)) if @takes_loops => some(of_stroke(stroke))
  else => none
}

fn of_tap(at: Vec2, craft: CarrierId?) -> Intent {
  if selection.awaited is some(instrument) { return :move(at, instrument) }
  if craft is some(id) { :pick(at, id) } else { :drop(at) }
}

fn of_stroke(stroke: List<Vec2>) -> Intent {
  patrol = path.loop_along(stroke) else return :too_small(stroke)
  if selection.awaited is some(submersible) { return :give_loop(stroke, patrol, submersible) }
  :launch(stroke, patrol)
}

pub fn let_go() {
  if @intent is some(intent) { orders.carry_out(intent) }
}
