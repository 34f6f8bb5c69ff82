// The headlines, and the lettering on the chart.
import page
import shading { Vec2, vec2 }
import ../sea/trench
import ../sea/wonders { Wonder }
import ./helm
import ./names { Names }
import ./world

const headlines_shown = 3

pub view Headlines() {
  live found = wonders.found(world.sea.chart)

  <section class="panel news" aria-label="News">
    <h2>"{@found.size} of {Wonder.all.size} discoveries"</h2>
    <ul aria-live="polite">
      for wonder in @found[..min(@found.size, headlines_shown)] key wonder.name {
        <li>
          "{wonder.headline} "<small>"{trench.meters_deep(wonder.place()).with_commas()} m"</small>
        </li>
      }
    </ul>
    <p class="muted">
      if @found.size < Wonder.all.size {
        "Each ? hides another. Drop an instrument there, and link it to the buoy with loops that touch."
      } else {
        "Everything is found. Can you color in the rest?"
      }
    </p>
  </section>
}

// The panel lets the pointer through, so that the chart can be drawn on, panned and zoomed across
// it. So a tap has to ask whether it's on the headlines. `x` and `y` are in the window's pixels.
pub fn headlines_cover(x: F64, y: F64) -> Bool {
  panel = page.rect(".news") else return false
  panel.x <= x <= panel.x + panel.width and panel.y <= y <= panel.y + panel.height
}

pub view Lettering() {
  live unfound = Wonder.all.filter(wonder => wonder.found_at(world.sea.chart) is none)

  <div class="lettering" aria-hidden="true">
    for kilometers in 2..=10 by 2 {
      y = helm.sight.to_window(vec2(0, F32(kilometers) * 1000 / trench.meters_per_unit)).y
      <span class="depth" style.top="{y}px">"{kilometers} km"</span>
    }
    for wonder in @unfound key wonder.name {
      <Label class="rumor" place={wonder.place()} text="?"/>
    }
    <Names/>
  </div>
}

view Label(place: Vec2, text: Str, ...span) {
  live at = helm.sight.to_window(place)

  <span style.transform="translate({@at.x}px, {@at.y}px)" ...>{text}</span>
}
