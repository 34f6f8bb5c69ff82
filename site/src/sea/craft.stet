// How an instrument or a submersible moves. What it carries is kept by the Network.
import shading { Vec2, floor, fract, mix, random, vec2 }
import ../rules/carrier { CarrierId, Kind }
import ../rules/network { Network }
import ./chart { Chart }
import ./path { Path }
import ./trench

const transit_speed: F32 = 120
const slowest_pace: F32 = 52

// A submersible waits at a join if its sighting could be this many seconds old by the next lap.
const stale_sighting: F32 = 90

// It gives up after this many beats if it has another join, since those in a ring of loops could
// each be waiting for the next.
const patience = 960

pub type Stage = outbound | working | homeward

// A survey lists the patches to read, with the next one first. After a move it's empty until the
// first reading, so that it goes by the chart as it is then.
pub type Job = patrol(Path) | survey(List<Int>)

// A distance along a loop at which the partner's loop is well within range.
pub data Join { partner: CarrierId, distance: F32 }

pub type Pause = for_beats(Int) | at_join(join: Join, beats_waited: Int)

// `heading` lags behind the craft's turns, and `throttle` is its share of full speed. `grazes` are
// the distances along its loop at which it always stops, in order.
pub data Craft {
  key id: CarrierId,
  name: Text,
  job: Job,
  at: Vec2,
  course: Path,
  stage: Stage = :outbound,
  has_moved: Bool = false,
  traveled: F32 = 0,
  heading: Vec2 = vec2(1, 0),
  throttle: F32 = 1,
  seconds_since_trade: F32 = 9,
  seconds_since_sighting: F32 = 0,
  grazes: List<F32> = [],
  joins: List<Join> = [],
  times_waited: Int = 0,
  pause: Pause? = none,
}

pub fn Craft.kind(self) -> Kind {
  if @job is :patrol(_) { :submersible } else { :instrument }
}

// Where an instrument is at work, or is going to be.
pub fn Craft.station(self) -> Vec2? {
  if @job is :survey(_) and @stage != :homeward { @course.at(@course.length()) } else { none }
}

pub fn Craft.is_home(self) -> Bool { @stage == :homeward and @traveled >= @course.length() }

pub fn Craft.recall(edit self) {
  (@stage, @course, @traveled) = (:homeward, path.between(@at, trench.hydrophone), 0)
  @pause = none
}

pub fn Craft.set_out(edit self, job: Job, destination: Vec2) {
  (@stage, @course, @traveled) = (:outbound, path.between(@at, destination), 0)
  (@job, @has_moved) = (job, true)
  @pause = none
}

pub fn Craft.swim(edit self, seconds: F32) {
  // A craft slows down while it has something to trade, but less on a loop of over 30 km. So
  // however busy it is, a lap of up to 50 km takes no more than about 160 seconds.
  trading_throttle: F32 = if @course.length() > 30_000 / trench.meters_per_unit { 0.5 } else { 0.3 }
  @seconds_since_trade += seconds
  @throttle =
    mix(@throttle, if @seconds_since_trade < 0.5 { trading_throttle } else { 1 }, seconds * 3)
  if @pause is not none { return }

  start = @traveled
  @traveled += @full_speed() * @throttle * seconds
  @stop_at_a_graze(start)
  @stop_at_a_join(start)
  if @traveled >= @course.length() and @stage != :homeward {
    @carry_on_working()
    @stop_at_a_graze(0)
    @stop_at_a_join(0)
  }

  next = @course.at(@traveled)
  @heading = @heading.mix((next - @at).normalize_or_zero(), seconds * 5)
  @at = next
}

// Carriers only meet on a beat, so a loop that barely reaches something would miss it lap after
// lap. It stays for a few, or one instrument's copies could hold up another's for ten laps.
fn Craft.stop_at_a_graze(edit self, start: F32) {
  if @stage != :working { return }
  graze = @grazes.first_where(distance => start < distance <= @traveled) else return
  (@traveled, @pause) = (graze, :for_beats(4))
}

// Two loops that are long, or alike, could take hours to meet by chance. A submersible doesn't know
// which of its joins leads to the buoy, so it waits at each in turn.
fn Craft.stop_at_a_join(edit self, start: F32) {
  is_overdue = @seconds_since_sighting + @course.length() / slowest_pace >= stale_sighting
  if @stage != :working or @joins.is_empty() or not is_overdue { return }
  join = @joins[@times_waited % @joins.size]
  if start < join.distance <= @traveled {
    (@traveled, @pause) = (join.distance, :at_join(join, 0))
    @times_waited += 1
  }
}

pub fn Craft.count_a_beat(edit self, network: Network) {
  @pause = match @pause {
    some(:for_beats(left)) if left > 1 => :for_beats(left - 1)
    some(:at_join(join, waited)) if @joins.has(join) => @wait_at(join, waited, network)
    else => none
  }
}

// Once its partner has come, it stays long enough to hand over a whole memory.
fn Craft.wait_at(self, join: Join, waited: Int, network: Network) -> Pause? {
  if network.are_in_range(@id, join.partner) { return :for_beats(Kind.submersible.memory) }
  if waited < patience or @joins.size == 1 { :at_join(join, waited + 1) } else { none }
}

// Two submersibles whose laps took the same time could miss each other forever. So each has a pace
// of its own, and tries a new one after every minute without a trade. One that's cut off from the
// buoy may still have plenty to trade, so it does the same once its sighting is two minutes old. An
// ordinary relay can take over one.
fn Craft.full_speed(self) -> F32 {
  if @stage != :working { return transit_speed }
  minutes_waited = floor(max(@seconds_since_trade, @seconds_since_sighting - 60) / 60)
  slowest_pace + fract(random(@id) + minutes_waited * 0.382) * 22
}

fn Craft.carry_on_working(edit self) {
  @stage = :working
  if @job is :patrol(patrol) {
    @traveled -= @course.length()
    @course = patrol
  }
}

// An instrument goes round its survey forever, which keeps the chart fresh.
pub fn Craft.next_patch(edit self, charted: Chart) -> Int? {
  if @stage != :working { return none }
  if edit @job is :survey(plan) {
    if plan.is_empty() { plan = charted.plan_survey(@at) }
    patch = plan.remove(0)
    plan.push(patch)
    return patch
  }

  none
}
