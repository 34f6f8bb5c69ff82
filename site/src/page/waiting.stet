// After "New loop" or "Move", the page waits for that craft's order, and says so.
import page { Window }
import ../sea/craft { Craft }
import ./crosshair
import ./helm
import ./world

// The chart gets the focus, since the order may be given by keys.
pub fn begin(craft: Craft, by_keys: Bool) {
  world.await_order(craft)
  Window.focus("chart")
  if by_keys { crosshair.show() }
}

// A loop that was begun for the craft mustn't go on to launch another, or the other way round.
task abandon_what_was_begun {
  restart on world.awaited

  crosshair.abandon()
  helm.abandon()
}

// This isn't in the craft's panel, which may have to be put away to reach the water behind it.
pub view Waiting() {
  <div class="waiting" role="status">
    if world.awaited is some(craft) {
      order = if craft.kind == :submersible { "loop" } else { "station" }
      <p>
        <span>"Waiting for {craft.name}'s new {order}."</span>
        <button class="small" on.click={world.stop_waiting()}>"Cancel"</button>
      </p>
    }
  </div>
}
