// After "New loop" or "Move", the page waits for that craft's order, and says so.
import page { Window }
import ../rules/carrier { CarrierId }
import ./crosshair
import ./helm
import ./selection
import ./world

// The chart gets the focus, since the order may be given by keys.
pub fn begin(craft: CarrierId, by_keys: Bool) {
  selection.await_order(craft)
  Window.focus("chart")
  if by_keys { crosshair.show() }
}

// A loop that was begun for the craft mustn't go on to launch another, or the other way round.
task abandon_what_was_begun {
  restart on selection.awaited

  crosshair.abandon()
  helm.abandon()
}

// This isn't in the craft's panel, which may have to be put away to reach the water behind it.
pub view Waiting() {
  live name = if selection.awaited is some(id) { world.sea.craft(id)?.name } else { none }

  <div class="waiting" role="status">
    if @name is some(name) {
      order = if selection.awaited_kind == :submersible { "loop" } else { "station" }
      <p>
        <span>"Waiting for {name}'s new {order}."</span>
        <button class="small" on.click={selection.stop_waiting()}>"Cancel"</button>
      </p>
    }
  </div>
}
