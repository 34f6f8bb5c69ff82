// The panels lie over the rock where there's room. In a small window they cover some of the water
// too, so they can be put away.
import icons { Icon }
import ./inspector { Inspector }
import ./news { Headlines }
import ./world

pub view Panels() {
  live label = if world.shows_panels { "Hide the panels" } else { "Show the panels" }

  if world.shows_panels {
    <Headlines/>
    <Inspector/>
  }
  <button
    class="icon panel-switch"
    aria-label={@label}
    title={@label}
    on.click={world.toggle_panels()}
  >
    <Icon
      name={if world.shows_panels { icons.panel_bottom_close } else { icons.panel_bottom_open }}
    />
  </button>
}
