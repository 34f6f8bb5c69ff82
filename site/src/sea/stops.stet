// Where a submersible stops on its loop, why, and for how long. It goes by what its own loop comes
// near, and by whether a loop that joins it reaches the buoy. It looks no further than that, so it
// never learns whether it's linked or by what route.
import ../rules/carrier { CarrierId, Kind, Spot, range }
import ../rules/network { Network }
import ./layout { Layout, Loop, firm_join }
import ./meetings { beat_seconds, seconds_per_copy }
import ./outline { spot }
import ./pace
import ./path { Path }
import ./trench

// A stop at a graze lasts for several beats, or one instrument's copies could hold up another's
// for ten laps.
const graze_seconds: F32 = 0.5

// It waits at a join if its sighting could be this old by the next lap.
const stale_seconds: F32 = 90

// It gives up after this long if it has another join, since those in a ring of loops could each be
// waiting for the next.
const patience_seconds: F32 = 120

// Once its partner has come, it stays long enough to hand over a whole memory.
const handover_seconds = F32(Kind.submersible.memory) * seconds_per_copy

// A submersible on a loop that's longer than this is slow to come round.
const long_loop: F32 = 10_000 / trench.meters_per_unit

// A distance along a loop at which the partner's loop is well within range.
pub data Join { partner: CarrierId, distance: F32 }

// `grazes` are distances along the loop, in order. `joins` are in the order that they're tried.
pub data Places { grazes: List<F32> = [], joins: List<Join> = [] }

// There are two reasons to stop. Carriers only meet on a beat, so a loop that barely reaches the
// buoy or a station would miss it lap after lap, without a stop at that graze. And two loops that
// are long, or alike, could take hours to meet by chance, without a wait where they join.
pub type Pause =
  | at_graze(seconds_left: F32)
  | at_join(join: Join, seconds_waited: F32)
  | handing_over(seconds_left: F32)

pub data Stops { places: Places = Places {}, times_waited: Int = 0, pause: Pause? = none }

// ## Stopping and going on

// Returns how far along its loop a submersible gets, on a step from one distance to another. If
// that's short of `to`, it has stopped.
pub fn Stops.reach(edit self, from: F32, to: F32, lap: F32, seconds_since_sighting: F32) -> F32 {
  var reached = to
  if @places.grazes.first_where(distance => from < distance <= to) is some(graze) {
    (reached, @pause) = (graze, :at_graze(graze_seconds))
  }

  is_overdue = seconds_since_sighting + lap / pace.slowest >= stale_seconds
  if @places.joins.is_empty() or not is_overdue { return reached }
  join = @places.joins[@times_waited % @places.joins.size]
  if from < join.distance <= reached {
    (reached, @pause) = (join.distance, :at_join(join, 0))
    @times_waited += 1
  }

  reached
}

// A wait also ends if an order has done away with its join.
pub fn Stops.count_a_beat(edit self, id: CarrierId, network: Network) {
  @pause = match @pause {
    some(:at_graze(left)) if left > beat_seconds => :at_graze(left - beat_seconds)
    some(:at_join(join, waited)) if @places.joins.has(join) => @wait_at(join, waited, id, network)
    some(:handing_over(left)) if left > beat_seconds => :handing_over(left - beat_seconds)
    else => none
  }
}

fn Stops.wait_at(self, join: Join, waited: F32, id: CarrierId, network: Network) -> Pause? {
  if network.are_in_range(id, join.partner) { return :handing_over(handover_seconds) }
  if waited >= patience_seconds and @places.joins.size > 1 { return none }
  :at_join(join, waited + beat_seconds)
}

// ## Finding the places

pub fn places_in(layout: Layout) -> Map<CarrierId, Places> {
  listeners = layout.stations.map(station => spot(station.at)) + [spot(trench.hydrophone)]
  shortest_first = layout.loops.sorted_by(other => other.patrol.points.size)
  Map.of(
    layout.loops,
    ours => (
      ours.id,
      Places {
        grazes: listeners.filter_map(listener => graze(ours.patrol, listener)).sorted(),
        joins: joins_of(ours, shortest_first),
      },
    ),
  )
}

// A loop grazes a place if it comes in range so briefly that a craft could slip by between two
// beats. This returns a distance along it that's in range. Two whole legs take longer than a beat.
fn graze(patrol: Path, listener: Spot) -> F32? {
  var first: F32? = none, points_in_range = 0
  for leg in 0..patrol.points.size - 1 {
    start = spot(patrol.points[leg])
    points_in_range = if start.is_within(range, listener) { points_in_range + 1 } else { 0 }
    if points_in_range == 3 { return none }

    // A leg is 8 long and its Spots are rounded, so one that starts further off can't be in range.
    if first is none and start.is_within(range + 10, listener) {
      first = outline.one_in_each_spot(patrol, leg)
        .first_where(distance => spot(patrol.at(distance)).is_within(range, listener))
    }
  }

  first
}

// A submersible whose loop reaches the buoy waits for nobody, so it's sure to come, and one that
// joins it needs no other join. Any other can't tell which way the buoy lies, so it tries them all.
fn joins_of(ours: Loop, shortest_first: [Loop]) -> List<Join> {
  if ours.reaches_the_buoy { return [] }
  var quick = List<Join>(), slow = List<Join>()
  for other in shortest_first {
    if other.id == ours.id { continue }
    join = join_between(ours, other) else continue
    if other.reaches_the_buoy { return [join] }
    if other.patrol.length() > long_loop { slow.push(join) } else { quick.push(join) }
  }

  // Several long waits in a row would hold up a chain of short loops.
  if slow.is_empty() { quick } else { slow.flat_map(join => quick + [join]) }
}

// Loops may cross in several places, and two that wait for each other have to choose the same one.
fn join_between(ours: Loop, other: Loop) -> Join? {
  near = if ours.id < other.id {
    (try ours.outline.gap_within(firm_join, other.outline)).from
  } else {
    (try other.outline.gap_within(firm_join, ours.outline)).to
  }

  Join { partner: other.id, distance: ours.patrol.distance_nearest(outline.place(near)) }
}
