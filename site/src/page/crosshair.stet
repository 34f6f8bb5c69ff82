// The keyboard's stand-in for a pointer. Enter taps where it is, and Space lays a corner of a loop,
// which Enter then finishes.
import shading { Vec2, vec2 }
import widgets/shortcuts { Command }
import ./aim { Aim }
import ./helm
import ./names
import ./news

type Order = move(Vec2) | let_go | lay_corner | abandon

const commands: List<Command<Order>> = [
  Command { id: :move(vec2(0, -1)), label: "Aim up", keys: "w" },
  Command { id: :move(vec2(-1, 0)), label: "Aim left", keys: "a" },
  Command { id: :move(vec2(0, 1)), label: "Aim down", keys: "s" },
  Command { id: :move(vec2(1, 0)), label: "Aim right", keys: "d" },
  Command { id: :let_go, label: "Drop, pick or launch", keys: "enter" },
  Command { id: :lay_corner, label: "Lay a corner of a loop", keys: "space" },
  Command { id: :abandon, label: "Abandon the loop", keys: "escape" },
]

pub var is_shown = false
pub var corners: List<Vec2> = []
var listener = shortcuts.Listener()

// It belongs to the window and not to the chart, so it stays in sight however the view changes.
var from_middle = Vec2.zero()
live pixel = (helm.sight.window / 2 + @from_middle).max(Vec2.zero()).min(helm.sight.window)
live place = helm.sight.to_trench(F64(@pixel.x), F64(@pixel.y))

pub live aimed_at: Aim = if @corners.is_empty() {
  :place(@place, names.craft_at(@place))
} else {
  :stroke(@corners + [@place])
}

// It would hide the pointer's tap or loop, which letting go would still carry out.
pub fn show() { @is_shown = not helm.is_in_use }

pub fn hide() { @is_shown = false }

// A mouse that moves takes over the aim, unless a loop is being laid.
pub fn give_way() {
  if @corners.is_empty() { hide() }
}

pub fn abandon() { @corners.clear() }

pub fn press(event: KeyEvent) {
  order = @listener.press(event, commands) else return

  // Only a move repeats. The first key only shows it, so that nothing is dropped unseen.
  if event.repeat and order is not :move(_) { return }
  if not @is_shown { return show() }
  match order {
    :move(way) => move(way)
    :let_go => let_go()
    :lay_corner => if aim.takes_loops { @corners.push(@place) }
    :abandon => abandon()
  }
}

fn move(way: Vec2) {
  window = helm.sight.window
  step = min(window.x, window.y) / 40
  @from_middle = @pixel + way * step - window / 2
}

// As with a pointer, a loop may end on the headlines, but a tap there does nothing. Only a handler
// can ask where they are, so `aimed_at` doesn't know, and the forecast still shows.
fn let_go() {
  if @corners.is_empty() and news.headlines_cover(F64(@pixel.x), F64(@pixel.y)) { return }
  aim.let_go()
  @corners.clear()
}

pub view Crosshair() {
  if @is_shown {
    <span class="crosshair" style.left="{@pixel.x}px" style.top="{@pixel.y}px"></span>
  }
}
