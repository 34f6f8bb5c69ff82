// Where a submersible can wait for another. This goes by the loops that join its own, and no
// further, so it isn't told whether it's linked or by what route.
import ../rules/carrier { CarrierId, range }
import ./craft { Craft, Join }
import ./linkage { firm_join }
import ./outline { Outline }
import ./path { Path }
import ./trench

const long_loop: F32 = 10_000 / trench.meters_per_unit

data Loop { id: CarrierId, patrol: Path, outline: Outline, reaches_the_buoy: Bool }

// Each submersible's joins, in the order of its waits. Shorter loops come first.
pub fn of_fleet(fleet: [Craft]) -> Map<CarrierId, List<Join>> {
  loops = fleet.filter_map(loop_of).sorted_by(other => other.patrol.points.size)
  Map.of(loops, ours => (ours.id, ours.joins(loops)))
}

fn loop_of(craft: Craft) -> Loop? {
  :patrol(patrol) = craft.job else return none
  if craft.stage == :homeward { return none }
  shape = outline.of_loop(patrol)
  reaches_the_buoy = shape.is_within(range, outline.of_place(trench.hydrophone))
  Loop { id: craft.id, patrol, outline: shape, reaches_the_buoy }
}

fn Loop.joins(self, loops: [Loop]) -> List<Join> {
  if @reaches_the_buoy { return [] }
  var quick = List<Join>(), slow = List<Join>()
  for other in loops {
    if other.id == @id { continue }
    join = @join_with(other) else continue

    // One that goes to the buoy waits for nobody, so it's sure to come. No other is needed.
    if other.reaches_the_buoy { return [join] }
    if other.patrol.length() > long_loop { slow.push(join) } else { quick.push(join) }
  }

  // Several long waits in a row would hold up a chain of short loops.
  if slow.is_empty() { quick } else { slow.flat_map(join => quick + [join]) }
}

// Loops may cross in several places, and two that wait for each other have to choose the same one.
fn Loop.join_with(self, other: Loop) -> Join? {
  spot = if @id < other.id {
    (try @outline.gap_within(firm_join, other.outline)).from
  } else {
    (try other.outline.gap_within(firm_join, @outline)).to
  }

  Join { partner: other.id, distance: @patrol.distance_nearest(outline.place(spot)) }
}
