// The words on the chart: its depths, its question marks and the craft's names.
import shading { Vec2, vec2 }
import ../sea/trench
import ../sea/wonders { Wonder }
import ./helm
import ./names { Names }
import ./world

pub view Lettering() {
  live unfound = Wonder.all.filter(wonder => wonder.found_at(world.sea.chart) is none)

  <div class="lettering" aria-hidden="true">
    for kilometers in 2..=10 by 2 {
      y = helm.sight.to_window(vec2(0, F32(kilometers) * 1000 / trench.meters_per_unit)).y
      <span class="depth" style.top="{y}px">"{kilometers} km"</span>
    }
    for wonder in @unfound key wonder.name {
      <Label class="rumor" place={wonder.place()} text="?"/>
    }
    <Names/>
  </div>
}

view Label(place: Vec2, text: Str, ...span) {
  live at = helm.sight.to_window(place)

  <span style.transform="translate({@at.x}px, {@at.y}px)" ...>{text}</span>
}
