// How an instrument or a submersible moves. What it carries is kept by the Network.
import shading { Vec2, floor, fract, mix, random, vec2 }
import ../rules/carrier { CarrierId, Kind }
import ./chart { Chart }
import ./path { Path }
import ./trench

const transit_speed: F32 = 120

pub type Stage = outbound | working | homeward

// A survey lists the patches to read, with the next one first. After a move it's empty until the
// first reading, so that it goes by the chart as it is then.
pub type Job = patrol(Path) | survey(List<Int>)

// `heading` lags behind the craft's turns, and `throttle` is its share of full speed. `grazes` are
// the distances along its loop at which it waits for the next beat, in order.
pub data Craft {
  key id: CarrierId,
  name: Text,
  job: Job,
  at: Vec2,
  course: Path,
  stage: Stage = :outbound,
  has_moved: Bool = false,
  traveled: F32 = 0,
  heading: Vec2 = vec2(1, 0),
  throttle: F32 = 1,
  seconds_since_trade: F32 = 9,
  seconds_since_sighting: F32 = 0,
  grazes: List<F32> = [],
  waits_for_beat: Bool = false,
}

pub fn Craft.kind(self) -> Kind {
  if @job is :patrol(_) { :submersible } else { :instrument }
}

// Where an instrument is at work, or is going to be.
pub fn Craft.station(self) -> Vec2? {
  if @job is :survey(_) and @stage != :homeward { @course.at(@course.length()) } else { none }
}

pub fn Craft.is_home(self) -> Bool { @stage == :homeward and @traveled >= @course.length() }

pub fn Craft.recall(edit self) {
  (@stage, @course, @traveled) = (:homeward, path.between(@at, trench.hydrophone), 0)
}

pub fn Craft.set_out(edit self, job: Job, destination: Vec2) {
  (@stage, @course, @traveled) = (:outbound, path.between(@at, destination), 0)
  (@job, @has_moved) = (job, true)
}

pub fn Craft.swim(edit self, seconds: F32) {
  // A craft slows down while it has something to trade.
  @seconds_since_trade += seconds
  @throttle = mix(@throttle, if @seconds_since_trade < 0.5 { 0.3 } else { 1 }, seconds * 3)
  if @waits_for_beat { return }

  start = @traveled
  @traveled += @full_speed() * @throttle * seconds
  @stop_at_a_graze(start)
  if @traveled >= @course.length() and @stage != :homeward {
    @carry_on_working()
    @stop_at_a_graze(0)
  }

  next = @course.at(@traveled)
  @heading = @heading.mix((next - @at).normalize_or_zero(), seconds * 5)
  @at = next
}

// Carriers only meet on a beat, so a loop that barely reaches something would miss it lap after
// lap.
fn Craft.stop_at_a_graze(edit self, start: F32) {
  if @stage != :working { return }
  graze = @grazes.first_where(distance => start < distance <= @traveled) else return
  (@traveled, @waits_for_beat) = (graze, true)
}

// Two submersibles whose laps took the same time could miss each other forever. So each has a pace
// of its own, and tries a new one after every minute without a trade. One that's cut off from the
// buoy may still have plenty to trade, so it does the same once its sighting is two minutes old. An
// ordinary relay can take over one.
fn Craft.full_speed(self) -> F32 {
  if @stage != :working { return transit_speed }
  minutes_waited = floor(max(@seconds_since_trade, @seconds_since_sighting - 60) / 60)
  52 + fract(random(@id) + minutes_waited * 0.382) * 22
}

fn Craft.carry_on_working(edit self) {
  @stage = :working
  if @job is :patrol(patrol) {
    @traveled -= @course.length()
    @course = patrol
  }
}

// An instrument goes round its survey forever, which keeps the chart fresh.
pub fn Craft.next_patch(edit self, charted: Chart) -> Int? {
  if @stage != :working { return none }
  if edit @job is :survey(plan) {
    if plan.is_empty() { plan = charted.plan_survey(@at) }
    patch = plan.remove(0)
    plan.push(patch)
    return patch
  }

  none
}
