// An instrument goes round the patches near its station forever, which keeps the chart fresh.
import shading { Vec2 }
import ./chart { Chart }

// The next patch to read comes first. After a move there are none until the first reading, so that
// the survey goes by the chart as it is then.
pub data Survey { patches: List<Int> = [] }

pub fn Survey.next_patch(edit self, charted: Chart, station: Vec2) -> Int {
  if @patches.is_empty() { @patches = charted.plan_survey(station) }
  patch = @patches.remove(0)
  @patches.push(patch)
  patch
}
