// Where a submersible can wait for another. This goes by the loops that join its own, and no
// further, so it isn't told whether it's linked or by what route.
import ../rules/carrier { CarrierId, range }
import ./craft { Craft, Join }
import ./linkage { firm_join }
import ./outline { Outline }
import ./path { Path }
import ./trench

data Loop { id: CarrierId, patrol: Path, outline: Outline, reaches_the_buoy: Bool }

// Each submersible's joins.
pub fn of_fleet(fleet: [Craft]) -> Map<CarrierId, List<Join>> {
  loops = fleet.filter_map(loop_of)
    .sorted_by(other => (not other.reaches_the_buoy, other.patrol.points.size))
  Map.of(loops, ours => (ours.id, ours.joins(loops)))
}

fn loop_of(craft: Craft) -> Loop? {
  :patrol(patrol) = craft.job else return none
  if craft.stage == :homeward { return none }
  shape = outline.of_loop(patrol)
  reaches_the_buoy = shape.is_within(range, outline.of_place(trench.hydrophone))
  Loop { id: craft.id, patrol, outline: shape, reaches_the_buoy }
}

// One that goes to the buoy waits for nobody, so it's sure to come. The shortest such loop is then
// the only join that's needed, and `loops` has those first.
fn Loop.joins(self, loops: [Loop]) -> List<Join> {
  var found = List<Join>()
  if @reaches_the_buoy { return found }
  for other in loops {
    if other.id == @id { continue }
    found.push(@join_with(other) else continue)
    if other.reaches_the_buoy { break }
  }

  found
}

// Loops may cross in several places, and two that wait for each other have to choose the same one.
fn Loop.join_with(self, other: Loop) -> Join? {
  spot = if @id < other.id {
    (try @outline.gap_within(firm_join, other.outline)).from
  } else {
    (try other.outline.gap_within(firm_join, @outline)).to
  }

  Join { partner: other.id, distance: @patrol.distance_nearest(outline.place(spot)) }
}
