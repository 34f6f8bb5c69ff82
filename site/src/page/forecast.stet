// Says how the loop that's being drawn, or the instrument that's being aimed, would be linked.
import shading { Vec2, vec2 }
import ../sea/linkage { Linkage, State }
import ../sea/outline
import ../sea/path
import ../sea/trench
import ./crosshair
import ./helm
import ./names { StateMark }
import ./world

// The craft that's being given an order won't have its old loop any more.
live others = Linkage(world.plan, without: world.awaited?.id)

live stroke = if crosshair.is_shown { crosshair.stroke } else { helm.stroke }
live aim = if crosshair.is_shown { some(crosshair.place) } else { helm.hovered }

// This follows the fleet on every frame, so it's kept apart from the work of finding a link.
live would_pick = world.awaited is none and @aim is some(at) and helm.craft_aimed_at(at) is not none

// `state` is none for a loop that's too small.
data Prospect { at: Vec2, state: State? }

live prospect = if @stroke.size > 1 { of_loop() } else { of_station() }

fn of_loop() -> Prospect? {
  if not world.takes_loops { return none }
  link = path.loop_along(@stroke).map(patrol => @others.link(:submersible, outline.of_loop(patrol)))
  Prospect { at: try @stroke.last(), state: link?.state() }
}

fn of_station() -> Prospect? {
  if not world.takes_taps or @would_pick { return none }
  at = trench.in_open_water(try @aim)
  Prospect { at, state: @others.link(:instrument, outline.of_place(at)).state() }
}

table wording(state: State?) -> Str {
  some(:linked)  => "Would be linked"
  some(:weak)    => "Would be weakly linked"
  some(:cut_off) => "Would be cut off"
  none           => "Too small so far"
}

// It's above the place, where a finger won't hide it, but stays in the window.
pub view Forecast() {
  <div role="status">
    if @prospect is some(prospect) {
      room = vec2(90, 14)
      at = (helm.sight.to_window(prospect.at) - vec2(0, 48)).max(room).min(helm.sight.window - room)
      <span
        class="forecast {prospect.state?.name else "unfinished"}"
        style.transform="translate({at.x}px, {at.y}px)"
      >
        if prospect.state is some(state) { <StateMark state={state}/> }
        {wording(prospect.state)}
      </span>
    }
  </div>
}
