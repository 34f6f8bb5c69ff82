// How an instrument or a submersible moves along its course. How fast it goes is in pace.stet, and
// why it stops is in stops.stet. What it carries is kept by the Network.
import shading { Vec2, vec2 }
import ../rules/carrier { CarrierId, Kind }
import ../rules/network { Network }
import ./chart { Chart }
import ./meetings { beat_seconds }
import ./pace { Pace }
import ./path { Path }
import ./stops { Stops }
import ./survey { Survey }
import ./trench

pub type Stage = outbound | working | homeward
pub type Job = patrol(Path) | survey(Survey)

// `has_moved` says whether it has had a new order, and `heading` lags behind its turns.
pub data Craft {
  key id: CarrierId,
  name: Text,
  job: Job,
  at: Vec2,
  course: Path,
  stage: Stage = :outbound,
  has_moved: Bool = false,
  traveled: F32 = 0,
  heading: Vec2 = vec2(1, 0),
  seconds_since_sighting: F32 = 0,
  pace: Pace = Pace {},
  stops: Stops = Stops {},
}

pub fn Craft.kind(self) -> Kind {
  if @job is :patrol(_) { :submersible } else { :instrument }
}

// Where an instrument is at work, or is going to be.
pub fn Craft.station(self) -> Vec2? {
  if @job is :survey(_) and @stage != :homeward { @course.at(@course.length()) } else { none }
}

pub fn Craft.is_home(self) -> Bool { @stage == :homeward and @traveled >= @course.length() }

pub fn Craft.recall(edit self) { @head_for(trench.hydrophone, :homeward) }

pub fn Craft.set_out(edit self, job: Job, destination: Vec2) {
  @head_for(destination, :outbound)
  (@job, @has_moved) = (job, true)
}

fn Craft.head_for(edit self, destination: Vec2, stage: Stage) {
  (@stage, @course, @traveled) = (stage, path.between(@at, destination), 0)
  @stops.pause = none
}

pub fn Craft.swim(edit self, seconds: F32) {
  @pace.advance(seconds, @course.length())
  if @stops.pause is not none { return }

  speed = if @stage == :working {
    @pace.at_work(@id, @seconds_since_sighting)
  } else {
    @pace.in_transit()
  }

  @travel(speed * seconds)
  next = @course.at(@traveled)
  @heading = @heading.mix((next - @at).normalize_or_zero(), seconds * 5)
  @at = next
}

// What's left of a step at the end of a submersible's way out, or of a lap, begins its next lap.
fn Craft.travel(edit self, distance: F32) {
  (from, to, length) = (@traveled, @traveled + distance, @course.length())
  @traveled = if @stage == :working {
    @stops.reach(from, to, length, @seconds_since_sighting)
  } else {
    to
  }

  if @traveled < length or @stage == :homeward { return }

  @stage = :working
  :patrol(patrol) = @job else return
  left_over = @traveled - length
  (@course, @traveled) = (patrol, 0)
  @travel(left_over)
}

// A craft that has no sighting goes by the age of the expedition.
pub fn Craft.count_a_beat(edit self, network: Network) {
  sighted_at = network.carriers[@id].sighting?.beat else 0
  @seconds_since_sighting = F32(network.now - sighted_at) * beat_seconds
  @stops.count_a_beat(@id, network)
}

// Only an instrument that's on its station reads anything.
pub fn Craft.next_patch(edit self, charted: Chart) -> Int? {
  if @stage == :working and edit @job is :survey(survey) {
    survey.next_patch(charted, @at)
  } else {
    none
  }
}
