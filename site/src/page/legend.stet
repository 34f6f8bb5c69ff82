// The key to the chart, and the button that opens it.
import widgets/dialog { Dialog }
import ../sea/linkage { State }
import ./names { StateMark }

pub view Legend() {
  var is_open = false

  <button class="legend-button" aria-haspopup="dialog" on.click={@is_open = true}>"Key"</button>
  if @is_open {
    <Dialog class="legend" aria-label="Key to the chart" on.close={@is_open = false}>
      <dl>
        <dt><i class="permit glow-0"></i>"Permits"</dt>
        <dd>
          "A reading starts with eight, each a spark. Craft that meet divide them, and a last one goes toward the buoy."
        </dd>
        <dt><i class="permit word"></i>"Gold"</dt>
        <dd>"Word of a delivery, passed back down. A craft keeps its copy until word comes."</dd>
        <StateTerm state={:linked} label="Linked"/>
        <dd>
          "Loops that pass within 480\u{a0}m of each other lead to the buoy. A loop reaches the buoy or an instrument from 960\u{a0}m."
        </dd>
        <StateTerm state={:weak} label="Weakly linked"/>
        <dd>"Two loops on the way are up to 960\u{a0}m apart, so their craft may seldom meet."</dd>
        <StateTerm state={:cut_off} label="Cut off"/>
        <dd>"Nothing gets through. A red line shows the gap."</dd>
      </dl>
      <button class="small" on.click={@is_open = false}>"Close the key"</button>
    </Dialog>
  }
}

view StateTerm(state: State, label: Str) {
  <dt>
    <span class="sample {state.name}"><StateMark state={state}/>{label}</span>
  </dt>
}
