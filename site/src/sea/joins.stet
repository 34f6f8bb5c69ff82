// Where a submersible can wait for another. This goes by the loops that join its own, and no
// further, so it isn't told whether it's linked or by what route.
import ../rules/carrier { CarrierId }
import ./craft { Join }
import ./layout { Layout, Loop, firm_join }
import ./outline
import ./trench

const long_loop: F32 = 10_000 / trench.meters_per_unit

// Each submersible's joins, in the order of its waits. Shorter loops come first.
pub fn of_layout(layout: Layout) -> Map<CarrierId, List<Join>> {
  loops = layout.loops.sorted_by(other => other.patrol.points.size)
  Map.of(loops, ours => (ours.id, joins_of(ours, loops)))
}

fn joins_of(ours: Loop, loops: [Loop]) -> List<Join> {
  if ours.reaches_the_buoy { return [] }
  var quick = List<Join>(), slow = List<Join>()
  for other in loops {
    if other.id == ours.id { continue }
    join = join_between(ours, other) else continue

    // One that goes to the buoy waits for nobody, so it's sure to come. No other is needed.
    if other.reaches_the_buoy { return [join] }
    if other.patrol.length() > long_loop { slow.push(join) } else { quick.push(join) }
  }

  // Several long waits in a row would hold up a chain of short loops.
  if slow.is_empty() { quick } else { slow.flat_map(join => quick + [join]) }
}

// Loops may cross in several places, and two that wait for each other have to choose the same one.
fn join_between(ours: Loop, other: Loop) -> Join? {
  spot = if ours.id < other.id {
    (try ours.outline.gap_within(firm_join, other.outline)).from
  } else {
    (try other.outline.gap_within(firm_join, ours.outline)).to
  }

  Join { partner: other.id, distance: ours.patrol.distance_nearest(outline.place(spot)) }
}
