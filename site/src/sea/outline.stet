// Every Spot at which the Network could find a craft that's on its loop or station. Range goes by
// Spots, so links are measured between these, or a near miss could be called wrongly.
import shading { Vec2, floor, sqrt, vec2 }
import ../rules/carrier { Spot }
import ./path { Path }

// Each Spot touches the one before it, at least by a corner.
pub type Outline { pub readonly spots: List<Spot> } where spots.size >= 1

const longest_step: F32 = 1.42

pub data Gap { from: Spot, to: Spot }

pub fn spot(at: Vec2) -> Spot {
  Spot { x: at.x.round().to_int_clamped(), y: at.y.round().to_int_clamped() }
}

pub fn place(at: Spot) -> Vec2 { vec2(F32(at.x), F32(at.y)) }

pub fn Gap.length(self) -> F32 { (place(@to) - place(@from)).length() }

fn Gap.reversed(self) -> Gap { Gap { from: @to, to: @from } }

pub fn of_place(at: Vec2) -> Outline { Outline { spots: [spot(at)] } }

pub fn of_loop(patrol: Path) -> Outline {
  var spots = List<Spot>()
  for leg in 0..patrol.points.size - 1 {
    for distance in one_in_each_spot(patrol, leg) {
      next = spot(patrol.at(distance))
      if spots.last() != next { spots.push(next) }
    }
  }

  Outline { spots }
}

// A distance along the loop for each Spot that one of its straight legs passes through, in order.
pub fn one_in_each_spot(patrol: Path, leg: Int) -> List<F32> {
  (from, to) = (patrol.points[leg], patrol.points[leg + 1])
  var edges: List<F32> = [0, 1]
  for (start, end) in [(from.x, to.x), (from.y, to.y)] {
    var edge = floor(min(start, end) + 0.5) + 0.5
    while edge < max(start, end) {
      edges.push((edge - start) / (end - start))
      edge += 1
    }
  }

  edges.sort()
  List.filled_by(edges.size - 1, k => (F32(leg) + (edges[k] + edges[k + 1]) / 2) * path.spacing)
}

pub fn Outline.is_within(self, distance: Int, other: Outline) -> Bool {
  @gap_within(distance, other) is not none
}

// Any gap that's no longer than that, which is much quicker to find than the shortest.
pub fn Outline.gap_within(self, distance: Int, other: Outline) -> Gap? {
  come_within(distance, @spots, other.spots)
}

pub fn Outline.gap_to(self, other: Outline) -> Gap {
  var shortest = Gap { from: @spots[0], to: other.spots[0] }
  narrow(edit shortest, @spots, other.spots)
  shortest
}

// A loop has thousands of Spots, so both searches halve the longer stretch, and pass over any two
// stretches that can't be near enough.
fn come_within(distance: Int, ours: [Spot], theirs: [Spot]) -> Gap? {
  gap = Gap { from: middle(ours), to: middle(theirs) }
  if gap.from.is_within(distance, gap.to) { return gap }
  if least_gap(ours, theirs) > F32(distance) { return none }
  if ours.size < theirs.size { return come_within(distance, theirs, ours)?.reversed() }
  half = ours.size / 2
  if half == 0 { return none }
  if come_within(distance, ours[..half], theirs) is some(found) { return found }
  come_within(distance, ours[half..], theirs)
}

fn narrow(edit shortest: Gap, ours: [Spot], theirs: [Spot]) {
  gap = Gap { from: middle(ours), to: middle(theirs) }
  if gap.length() < shortest.length() { shortest = gap }
  if least_gap(ours, theirs) >= shortest.length() { return }
  if ours.size >= theirs.size {
    narrow(edit shortest, ours[..ours.size / 2], theirs)
    narrow(edit shortest, ours[ours.size / 2..], theirs)
  } else {
    narrow(edit shortest, ours, theirs[..theirs.size / 2])
    narrow(edit shortest, ours, theirs[theirs.size / 2..])
  }
}

fn middle(stretch: [Spot]) -> Spot { stretch[stretch.size / 2] }

fn least_gap(ours: [Spot], theirs: [Spot]) -> F32 {
  slack = F32(ours.size / 2 + theirs.size / 2) * longest_step
  max(Gap { from: middle(ours), to: middle(theirs) }.length() - slack, 0)
}
