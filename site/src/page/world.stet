// The page's expedition, and what moves on with it. None of it is kept on the GPU, so it survives
// the loss of one.
import shading { Vec2 }
import ../picture/plankton { Plankton }
import ../rules/carrier { CarrierId, ReadingId }
import ../sea/craft { Craft }
import ../sea/expedition { Expedition }
import ../sea/linkage
import ../sea/opening
import ../sea/path { Path }
import ../sea/tracking { Follower }

pub var sea = under_way()
pub var speed = 1
pub var motes = Plankton()
var follower = Follower(@sea)
pub live followed = @follower.reading

// This stays the same from frame to frame, so links are only worked out again after an order.
pub live layout = @sea.layout
pub live links = linkage.links_of(@layout)

// The first screen should already have some color, and readings on the move.
fn under_way() -> Expedition {
  var started = opening.fleet()
  _ = started.advance(100)
  started
}

pub fn set_speed(times: Int) { @speed = times }

pub fn follow(id: ReadingId) { @follower.pick(id) }

pub fn advance(real_seconds: F32) {
  seconds = real_seconds * F32(@speed)
  events = @sea.advance(seconds)
  @motes.advance(@sea, events, seconds)
  @follower.advance(@sea, events)
}

// ## Only this file can change `sea`, so orders.stet goes through these

pub fn drop_instrument(near: Vec2) -> CarrierId? { @sea.drop_instrument(near) }

pub fn launch(patrol: Path) -> CarrierId? { @sea.launch(patrol) }

pub fn move_instrument(id: CarrierId, near: Vec2) { @sea.move_instrument(id, near) }

pub fn give_loop(id: CarrierId, patrol: Path) { @sea.give_loop(id, patrol) }

pub fn recall(id: CarrierId) { @sea.recall(id) }

pub fn undo() -> Craft? { @sea.undo() }
