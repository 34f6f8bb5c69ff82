// The page's expedition. None of it is kept on the GPU, so it survives the loss of one.
import shading { Camera2d, Vec2, rgb }
import widgets/toasts
import ../picture/ink
import ../picture/plankton { Plankton }
import ../picture/routes
import ../picture/scene { Scene }
import ../picture/sketch { Sketch }
import ../picture/vessels
import ../picture/wildlife
import ../rules/carrier { CarrierId, Kind, ReadingId }
import ../sea/craft { Craft }
import ../sea/expedition { Expedition }
import ../sea/linkage
import ../sea/opening
import ../sea/tracking { Follower }
import ./aim { Intent }

pub var sea = under_way()
pub var speed = 1
var motes = Plankton()
pub var selected: CarrierId? = none
var follower = Follower(@sea)
pub live followed = @follower.reading
pub var shows_panels = true

// The craft whose order the page is waiting for. It's always the one that's selected.
pub data Awaited { id: CarrierId, name: Text, kind: Kind }

pub var awaited: Awaited? = none
pub live takes_loops = @awaited?.kind != :instrument
pub live takes_taps = @awaited?.kind != :submersible

// This stays the same from frame to frame, so links are only worked out again after an order.
pub live layout = @sea.layout
pub live links = linkage.links_of(@layout)

// The first screen should already have some color, and readings on the move.
fn under_way() -> Expedition {
  var started = opening.fleet()
  _ = started.advance(100)
  started
}

pub fn set_speed(times: Int) { @speed = times }

pub fn toggle_panels() { @shows_panels = not @shows_panels }

pub fn follow(id: ReadingId) {
  @follower.pick(id)
  close_panel()
}

pub fn close_panel() {
  @selected = none
  stop_waiting()
}

pub fn await_order(craft: Craft) {
  @awaited = Awaited { id: craft.id, name: craft.name, kind: craft.kind() }
}

pub fn stop_waiting() { @awaited = none }

pub fn recall(id: CarrierId) {
  @sea.recall(id)
  stop_waiting()
}

// A wait for another craft's order goes on.
pub fn undo() {
  craft = @sea.undo() else return
  if @selected == craft.id { close_panel() }
  if @sea.craft(craft.id) is none {
    toasts.show("Took back {craft.name}.")
  } else {
    toasts.show("Took back {craft.name}. It's taking its copies to the buoy first.")
  }
}

pub fn craft_near(at: Vec2) -> CarrierId? {
  nearest = try @sea.fleet.min_by(craft => (craft.at - at).length())
  if (nearest.at - at).length() < 32 { nearest.id } else { none }
}

pub fn carry_out(intent: Intent) {
  match intent {
    :pick(_, craft) => (@selected, @shows_panels) = (craft, true)
    :drop(at) => {
      @selected = none
      if @sea.drop_instrument(at) is none {
        toasts.show("Every instrument is in the water. Tap one to recall it.")
      }
    }
    :move(at, instrument) => {
      @sea.move_instrument(instrument, at)
      stop_waiting()
    }
    :launch(_, patrol) => if @sea.launch(patrol) is none {
      toasts.show("Every submersible is in the water. Tap one to recall it.")
    }
    :give_loop(_, patrol, submersible) => {
      @sea.give_loop(submersible, patrol)
      stop_waiting()
    }
    :too_small(_) => toasts.show("That loop is too small to patrol.")
  }
}

pub fn show_range(edit guides: Sketch, id: CarrierId) {
  guides.ring(@sea.place_of(id), F32(carrier.range), rgb(0.05, 0.13, 0.16))
}

pub fn advance(real_seconds: F32) {
  seconds = real_seconds * F32(@speed)
  events = @sea.advance(seconds)
  @motes.advance(@sea, events, seconds)
  @follower.advance(@sea, events)
}

pub fn seen_by(camera: Camera2d, take overlay: Sketch) -> Scene {
  time = F32(@sea.time)
  if @selected is some(id) and @sea.craft(id) is not none { show_range(edit overlay, id) }
  routes.sketch_all(edit overlay, @sea, @links, @selected)
  vessels.sketch_all(edit overlay, @sea, time)
  @motes.sketch(edit overlay, @sea, @followed, time)
  Scene {
    camera,
    time,
    blots: ink.blots(@sea.chart, @sea.time),
    hidden: wildlife.sketch_all(time),
    overlay,
  }
}
