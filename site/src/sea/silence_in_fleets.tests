// An instrument that's linked to the buoy keeps getting its readings through: in chains, branching
// fleets and crowds, at the edge of range, and after new orders.
import math { tau }
import random { Rng }
import shading { Vec2, direction, vec2 }
import ../rules/carrier { CarrierId, ReadingId }
import ./expedition { Expedition }
import ./helpers {
  drop, keep_vigil, launch, longest_silence, ring, scattered_fleet, somewhere, ten_minutes,
  use_up_numbers,
}
import ./linkage { State }
import ./opening
import ./outline
import ./path { Path }
import ./trench

const minute = 60

// Five loops reach from the buoy to the bottom, and each touches the next.
fn chain_of_five(deepest_first: Bool) -> Expedition {
  var sea = Expedition()
  for k in 0..5 {
    rung = if deepest_first { 4 - k } else { k }
    launch(edit sea, opening.oval(vec2(830, F32(120 + rung * 160)), vec2(60, 80), 0), then_wait: 4)
  }

  sea
}

test "a chain of five loops works whichever end is launched first" {
  set_time_limit(120s)
  var sea = chain_of_five(each(false, true))
  expect longest_silence(edit sea, [vec2(830, 880)], 30) < ten_minutes
}

test "three instruments at the end of a chain are heard, and so is one on its third loop" {
  set_time_limit(120s)
  var sea = chain_of_five(false)
  stations = List.filled(3, vec2(830, 880)) + [vec2(720, 440)]
  expect longest_silence(edit sea, stations, 30) < ten_minutes
}

test "an instrument on a lower loop is heard, though eight crowd the upper one" {
  set_time_limit(120s)
  var sea = Expedition()
  for y in [F32(255), 645] {
    launch(edit sea, opening.oval(vec2(830, y), vec2(50, 210), 0), then_wait: 4)
  }

  for x in [F32(760), 900] {
    for y in [F32(255), 263, 271, 279] { drop(edit sea, vec2(x, y)) }
  }

  _ = sea.advance(60)
  ninth = drop(edit sea, vec2(835, 860))
  var taken = List<ReadingId>(), delivered = List<ReadingId>()
  for minutes in 1..=20 {
    for event in sea.advance(60) {
      if event is :recorded(source, id, _) and source == ninth { taken.push(id) }
      if event is :delivered(_, id, _) and taken.has(id) { delivered.push(id) }
    }

    if minutes == 5 { expect delivered.has(taken[0]) }
  }

  expect delivered.size >= 5
}

data Circle { center: Vec2, radius: F32 }

fn Circle.at(self, turns: F32) -> Vec2 { @center + direction(turns * tau) * @radius }

fn Circle.patrol(self) -> Path { opening.oval(@center, vec2(@radius, @radius), 0) }

fn Circle.is_afloat(self) -> Bool {
  List.filled_by(24, k => @at(F32(k) / 24)).all(at => trench.in_open_water(at) == at)
}

// Round loops in open water. The first reaches the buoy, and each of the rest touches one of the
// `choices` that came just before it. Loops that cross make shortcuts, but also bigger crowds.
fn touching_circles(
  edit rng: Rng,
  count: Int,
  choices: Int,
  may_cross: Bool = false,
) -> List<Circle> {
  var circles = List<Circle>(), misses = 0
  while circles.size < count {
    var beside = Circle { center: trench.hydrophone, radius: F32(rng.below(70)) }
    if not circles.is_empty() {
      beside = circles[circles.size - 1 - rng.below(min(choices, circles.size))]
    }

    radius = F32(50 + rng.below(51))
    center = Circle { ..beside, radius: beside.radius + radius }.at(F32(rng.float()))
    circle = Circle { center, radius }
    is_clear = circles.all(other => (other.center - center).length() > other.radius + radius - 0.1)
    if (may_cross or is_clear) and circle.is_afloat() { circles.push(circle) } else { misses += 1 }

    // A chain can run into a corner.
    if misses == 1000 { (circles, misses) = ([], 0) }
  }

  circles
}

fn launched_in_any_order(edit rng: Rng, take circles: List<Circle>) -> Expedition {
  var sea = Expedition()
  rng.shuffle(edit circles)
  for circle in circles { launch(edit sea, circle.patrol(), then_wait: 4) }
  sea
}

test "an instrument at the end of any chain is heard, whatever the order of launch" (seed: u32) {
  set_time_limit(120s)
  var rng = random.new(seed)
  circles = touching_circles(edit rng, 12 - rng.below(8), choices: 1)
  var sea = launched_in_any_order(edit rng, circles)
  station = circles[circles.size - 1].at(F32(rng.float()))
  expect longest_silence(edit sea, [station], 30) < ten_minutes
}

fn longest_silence_in_a_full_fleet(seed: Int) -> Int {
  var rng = random.new(seed)
  choices = [1, 3, 12][rng.below(3)]
  may_cross = rng.chance(0.3)
  circles = touching_circles(edit rng, 12, choices, may_cross: may_cross)
  var sea = launched_in_any_order(edit rng, circles)
  stations = List.filled_by(16, _ => circles[rng.below(12)].at(F32(rng.float())))
  longest_silence(edit sea, stations, 30)
}

// Each fleet takes seconds. After a change to how craft move or trade, try a few thousand.
test "in any branching fleet, each of sixteen instruments is heard every ten minutes" {
  set_time_limit(120s)
  expect longest_silence_in_a_full_fleet(each(0..40)) < ten_minutes
}

// Three instruments have time to fill every memory, and one of them is then hauled out.
test "instruments that join a fleet late are heard too" {
  set_time_limit(120s)
  var rng = random.new(each(0..12))
  circles = touching_circles(edit rng, 12, choices: 2)
  var sea = launched_in_any_order(edit rng, circles)
  stations = List.filled_by(17, _ => circles[rng.below(12)].at(F32(rng.float())))
  early = stations[..3].map(station => drop(edit sea, station))
  _ = sea.advance(5 * 60)
  sea.recall(early[0])
  while sea.craft(early[0]) is not none { _ = sea.advance(1) }
  expect longest_silence(edit sea, stations[3..], 15) < ten_minutes
}

// Both submersibles trade with an instrument where their loops touch, so neither is ever idle. The
// other instrument is at the bottom, and is only heard when the two meet.
fn longest_silence_below_a_busy_pair(edit sea: Expedition, upper: F32, lower: F32) -> Int {
  touch = 50 + upper * 2
  launch(edit sea, opening.oval(vec2(800, touch - upper), vec2(upper, upper), 0), then_wait: 4)
  launch(edit sea, opening.oval(vec2(800, touch + lower), vec2(lower, lower), 0), then_wait: 4)
  longest_silence(edit sea, [vec2(800, touch), vec2(800, touch + lower * 2)], 15)
}

test "two busy submersibles meet, even if their laps take the same time" {
  var sea = Expedition()
  expect longest_silence_below_a_busy_pair(edit sea, 64, 85) < ten_minutes
}

// Each size is tried, so that some pair's laps take the same time.
test "two busy submersibles meet, whichever they are and whatever their loops" (
  earlier_launches: u8,
  size: u8,
) {
  set_time_limit(120s)
  var sea = Expedition()
  use_up_numbers(edit sea, earlier_launches)
  _ = sea.advance(F32(earlier_launches) / 4)
  upper = 60 + F32(size) / 4
  for percent in 80..=130 by 2 {
    var trial = copy sea
    expect longest_silence_below_a_busy_pair(edit trial, upper, upper * F32(percent) / 100)
      < ten_minutes
  }
}

test "a fleet is heard, though two of its busy submersibles start out of step" {
  set_time_limit(120s)
  expect longest_silence_in_a_full_fleet(1228) < ten_minutes
}

// ## What the page says of a link is true

fn state_of(sea: Expedition, id: CarrierId) -> State { linkage.links_of(sea.layout)[id].state() }

// A loop hangs from the buoy with a station below it. One of those two is moved down a unit at a
// time, and this returns the last loop and station that reach, and then the first that don't.
fn either_side_of_the_edge(edit rng: Rng, at_the_buoy: Bool) -> [(Path, Vec2); 2] {
  radii = vec2(F32(rng.below(2) * rng.below(100)), F32(80 + rng.below(150)))
  (x, tilt) = (780 + F32(rng.float()) * 40, F32(rng.float()) * 0.2)
  var plans = List<(Path, Vec2)>()
  for down in 0..100 {
    (lowered, below) = if at_the_buoy { (F32(down), F32(0)) } else { (F32(0), F32(down)) }
    patrol = opening.oval(vec2(x, 60 + radii.y + lowered), radii, tilt)
    station = (patrol.points.max_by(point => point.y) else panic("it has points")) + vec2(0, below)
    listener = outline.of_place(if at_the_buoy { trench.hydrophone } else { station })
    reaches = outline.of_loop(patrol).is_within(80, listener)
    plans.push((patrol, station))
    if not reaches { return [plans[down - 1], plans[down]] }
  }

  panic("it's out of range by now")
}

test "at the very edge of range, a linked instrument is heard on each lap, and a cut-off one never" {
  set_time_limit(120s)
  at_the_buoy = each(false, true)
  var rng = random.new(each(0..100))
  for k, (patrol, station) in either_side_of_the_edge(edit rng, at_the_buoy) {
    var sea = Expedition()
    _ = sea.launch(patrol)
    silence = longest_silence(edit sea, [station], 10)
    if k == 0 {
      expect state_of(sea, 2) == :linked and silence < minute
    } else {
      expect state_of(sea, 2) == :cut_off and sea.chart.entries.is_empty()
    }
  }
}

test "a loop that barely reaches a station is heard from at a screen's frame rate too" {
  set_time_limit(120s)
  var rng = random.new(each(0..20)), sea = Expedition()
  (patrol, station) = either_side_of_the_edge(edit rng, false)[0]
  _ = sea.launch(patrol)
  drop(edit sea, station)
  for _ in 0..3 {
    heard = sea.network.carriers[0].heard
    for _ in 0..minute * 60 { _ = sea.advance(1.0 / 60.0) }
    expect sea.network.carriers[0].heard > heard
  }
}

// A scattered fleet fills its memories, and is then rearranged. Once every craft has arrived, this
// returns the most seconds that a linked instrument goes without a delivery.
fn longest_silence_after_orders(seed: Int) -> Int {
  var rng = random.new(seed), sea = scattered_fleet(edit rng)
  _ = sea.advance(3 * 60)
  for _ in 0..10 {
    id = sea.fleet[rng.below(sea.fleet.size)].id
    radii = vec2(F32(rng.below(60)), F32(50 + rng.below(100)))
    sea.give_loop(id, opening.oval(somewhere(edit rng), radii, F32(rng.float()) * 3))
    sea.move_instrument(id, somewhere(edit rng))
    if rng.chance(0.1) { sea.recall(id) }
    _ = sea.advance(F32(rng.below(20)))
  }

  // The first loop may have gone by now.
  sea.give_loop(2, ring(140))
  while sea.fleet.any(craft => craft.stage != :working) { _ = sea.advance(1) }
  links = linkage.links_of(sea.layout)
  linked =
    sea.fleet.filter(craft => craft.kind() == :instrument and links[craft.id].state() == :linked)
  vigil = keep_vigil(edit sea, linked.map(craft => craft.id), 30)
  for source in vigil.newly_heard { expect links[source].state() != :cut_off }
  vigil.longest_silence
}

test "after any orders, linked instruments are heard, and cut-off ones deliver nothing new" {
  set_time_limit(120s)
  expect longest_silence_after_orders(each(0..30)) < ten_minutes
}

// Each circle is as far below the last as a firm join allows, and the first barely reaches the
// buoy.
fn longest_silence_in_a_stretched_chain(seed: Int) -> Int {
  var rng = random.new(seed), sea = Expedition(), stations = List<Vec2>()
  var above = outline.of_place(trench.hydrophone), distance = 80, top: F32 = 120
  while top < 720 {
    radius = F32(40 + rng.below(40))
    var center = vec2(830, top + radius)
    while not outline.of_loop(opening.oval(center, vec2(radius, radius), 0))
        .is_within(distance, above) {
      center.y -= 1
    }

    launch(edit sea, opening.oval(center, vec2(radius, radius), 0), then_wait: 4)
    stations.push(center + vec2(radius, 0))
    above = outline.of_loop(opening.oval(center, vec2(radius, radius), 0))
    (distance, top) = (40, center.y + radius + 45)
  }

  silence = longest_silence(edit sea, stations, 30)
  expect linkage.links_of(sea.layout).all((_, link) => link.state() == :linked)
  silence
}

test "an instrument on each loop of a chain is heard, though every link is at full stretch" {
  set_time_limit(120s)
  expect longest_silence_in_a_stretched_chain(each(0..20)) < ten_minutes
}
