// The panels lie over the rock where there's room. In a small window they cover some of the water
// too, so they can be put away.
import icons { Icon }
import ./inspector { Inspector }
import ./news { Headlines }

var are_shown = true

pub fn show() { @are_shown = true }

pub view Panels() {
  live label = if @are_shown { "Hide the panels" } else { "Show the panels" }

  if @are_shown {
    <Headlines/>
    <Inspector/>
  }
  <button
    class="icon panel-switch"
    aria-label={@label}
    title={@label}
    on.click={@are_shown = not @are_shown}
  >
    <Icon name={if @are_shown { icons.panel_bottom_close } else { icons.panel_bottom_open }}/>
  </button>
}
