// Says how the loop that's being drawn, or the instrument that's being aimed, would be linked.
import shading { Vec2, vec2 }
import ../sea/linkage { Linkage, State }
import ../sea/outline
import ../sea/trench
import ./aim
import ./helm
import ./names { StateMark }
import ./selection
import ./world

// The craft that's being given an order won't have its old loop any more.
live others = Linkage(world.layout, without: selection.awaited)

// `state` is none for a loop that's too small.
data Prospect { at: Vec2, state: State? }

live prospect = of_intent()

fn of_intent() -> Prospect? {
  match try aim.intent {
    :pick(_, _) => none
    :drop(near) | :move(near, _) => {
      at = trench.in_open_water(near)
      Prospect { at, state: @others.link(:instrument, outline.of_place(at)).state() }
    }
    :launch(stroke, patrol) | :give_loop(stroke, patrol, _) => {
      link = @others.link(:submersible, outline.of_loop(patrol))
      Prospect { at: try stroke.last(), state: link.state() }
    }
    :too_small(stroke) => Prospect { at: try stroke.last(), state: none }
  }
}

table wording(state: State?) -> Str {
  some(:linked)  => "Would be linked"
  some(:weak)    => "Would be weakly linked"
  some(:cut_off) => "Would be cut off"
  none           => "Too small so far"
}

// It's above the place, where a finger won't hide it, but stays in the window.
pub view Forecast() {
  <div role="status">
    if @prospect is some(prospect) {
      room = vec2(90, 14)
      at = (helm.sight.to_window(prospect.at) - vec2(0, 48)).max(room).min(helm.sight.window - room)
      <span
        class="forecast {prospect.state?.name else "unfinished"}"
        style.transform="translate({at.x}px, {at.y}px)"
      >
        if prospect.state is some(state) { <StateMark state={state}/> }
        {wording(prospect.state)}
      </span>
    }
  </div>
}
