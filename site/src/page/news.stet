// The headlines.
import page
import ../sea/trench
import ../sea/wonders { Wonder }
import ./world

const headlines_shown = 3

pub view Headlines() {
  live found = wonders.found(world.sea.chart)

  <section class="panel news" aria-label="News">
    <h2>"{@found.size} of {Wonder.all.size} discoveries"</h2>
    <ul aria-live="polite">
      for wonder in @found[..min(@found.size, headlines_shown)] key wonder.name {
        <li>
          "{wonder.headline} "<small>"{trench.meters_deep(wonder.place()).with_commas()} m"</small>
        </li>
      }
    </ul>
    <p class="muted">
      if @found.size < Wonder.all.size {
        "Each ? hides another. Drop an instrument there, and link it to the buoy with loops that touch."
      } else {
        "Everything is found. Can you color in the rest?"
      }
    </p>
  </section>
}

// The panel lets the pointer through, so that the chart can be drawn on, panned and zoomed across
// it. So a tap has to ask whether it's on the headlines. `x` and `y` are in the window's pixels.
pub fn headlines_cover(x: F64, y: F64) -> Bool {
  panel = page.rect(".news") else return false
  panel.x <= x <= panel.x + panel.width and panel.y <= y <= panel.y + panel.height
}
