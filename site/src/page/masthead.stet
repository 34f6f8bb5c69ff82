// The title, the running totals and the controls along the top.
import icons { Icon }
import ../rules/network { buoy }
import ./crosshair
import ./legend { Legend }
import ./orders
import ./selection
import ./waiting { Waiting }
import ./world

pub view Masthead() {
  live delivered = world.sea.network.carriers[buoy].heard
  live waiting = world.sea.network.readings.count((_, reading) => reading.delivery is none)
  live cut_off = world.sea.fleet.count(
    craft => craft.kind() == :instrument and world.links.get(craft.id)?.state() == :cut_off
  )

  <header class="masthead">
    <hgroup>
      <h1>"News From the Trench"</h1>
      <p class="totals">
        "{world.sea.chart.percent()}% charted · {@delivered} delivered · {@waiting} on the way"
        if @cut_off > 0 { " · {@cut_off} cut off" }
      </p>
    </hgroup>
    <div class="controls">
      <div class="segmented" role="group" aria-label="Speed">
        <button aria-label="Pause" aria-pressed={world.speed == 0} on.click={world.set_speed(0)}>
          <Icon name={icons.pause}/>
        </button>
        for speed in [1, 3, 8] {
          <button aria-pressed={world.speed == speed} on.click={world.set_speed(speed)}>
            "{speed}×"
          </button>
        }
      </div>
      <button
        title="Take back the latest drop or launch (Ctrl+Z or Cmd+Z)"
        disabled={not world.sea.can_undo()}
        on.click={orders.undo()}
      >
        "Undo"
      </button>
      <Legend/>
      <Hint/>
    </div>
    <Waiting/>
  </header>
}

view Hint() {
  <p>
    if not crosshair.is_shown {
      match selection.awaited_kind {
        none => {
          <b>"Tap"</b>" to drop an instrument. "<b>"Drag"</b>" to draw a patrol loop."
        }
        some(:instrument) => { <b>"Tap"</b>" the water to send it there." }
        some(_) => { <b>"Drag"</b>" to draw the loop." }
      }
    } else if crosshair.corners.is_empty() {
      <b>"W A S D"</b>" aim. "
      match selection.awaited_kind {
        none => {
          <b>"Enter"</b>" drops or picks. "<b>"Space"</b>" starts a loop."
        }
        some(:instrument) => { <b>"Enter"</b>" sends it there." }
        some(_) => { <b>"Space"</b>" starts the loop." }
      }
    } else {
      finishes = if selection.awaited is none { "launches" } else { "finishes" }
      <b>"Space"</b>" lays a corner. "<b>"Enter"</b>" {finishes}. "<b>"Esc"</b>" cancels."
    }
  </p>
}
