// How fast a craft goes. Speeds are in the chart's units a second.
import shading { floor, fract, mix, random }
import ../rules/carrier { CarrierId }
import ./trench

// On the way out to a loop or a station, or home to the buoy.
const transit_speed: F32 = 120

// On its loop, a submersible's pace is anywhere from the slowest to `spread` faster. Without
// a spread, two on like loops would stay in step.
pub const slowest: F32 = 52
const spread: F32 = 22

// Each change of pace moves this far through the spread, and wraps round. It's the golden section,
// which keeps each new pace far from all the recent ones.
const change: F32 = 0.382

// A craft counts as trading for this long after each trade.
const trading_seconds: F32 = 0.5

// A new craft counts as this long without a trade, so that it doesn't set out slowed. That also
// brings its first change of pace forward by as much.
const idle_seconds_at_launch: F32 = 9

// `throttle` is the craft's share of full speed.
pub data Pace { throttle: F32 = 1, seconds_since_trade: F32 = idle_seconds_at_launch }

pub fn Pace.note_a_trade(edit self) { @seconds_since_trade = 0 }

// A craft slows down while it has something to trade, but less on a course of over 30 km. So
// however busy it is, a lap of up to 50 km takes no more than about 160 seconds.
pub fn Pace.advance(edit self, seconds: F32, course_length: F32) {
  while_trading: F32 = if course_length > 30_000 / trench.meters_per_unit { 0.5 } else { 0.3 }
  @seconds_since_trade += seconds
  wanted = if @seconds_since_trade < trading_seconds { while_trading } else { 1 }
  @throttle = mix(@throttle, wanted, seconds * 3)
}

pub fn Pace.in_transit(self) -> F32 { transit_speed * @throttle }

// Two submersibles whose laps took the same time could miss each other forever. So each has a pace
// of its own, and tries a new one after every minute without a trade. One that's cut off from the
// buoy may still have plenty to trade, so it does the same once its sighting is two minutes old. An
// ordinary relay can take over one.
pub fn Pace.at_work(self, id: CarrierId, seconds_since_sighting: F32) -> F32 {
  minutes_waited = floor(max(@seconds_since_trade, seconds_since_sighting - 60) / 60)
  (slowest + fract(random(id) + minutes_waited * change) * spread) * @throttle
}
