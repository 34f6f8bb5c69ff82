// Loops that are alike take about as long to go round, so their submersibles can keep missing each
// other. An instrument that's linked through them still has to be heard every ten minutes.
import math { tau }
import random { Rng }
import shading { Vec2, direction, vec2 }
import ./expedition { Expedition }
import ./helpers { launch, launched_anyhow, longest_silence, loop_through, ten_minutes, zigzag }
import ./linkage { Linkage }
import ./opening
import ./outline
import ./path { Path }
import ./trench

test "an instrument at the foot of two long zigzags is heard, whenever the second is launched" {
  set_time_limit(120s)
  var sea = opening.fleet()
  _ = sea.advance(100)
  for id in 1..=7 { sea.recall(id) }
  while not sea.fleet.is_empty() { _ = sea.advance(1) }
  launch(edit sea, loop_through(zigzag), then_wait: each(0, 4, 10, 20, 30))
  launch(edit sea, loop_through(zigzag.map(corner => corner + vec2(0, 210))))
  expect longest_silence(edit sea, [vec2(830, 500)], 120) < ten_minutes
}

fn longest_silence_below_ovals(depths: [F32], height: F32) -> Int {
  var sea = Expedition()
  for y in depths {
    launch(edit sea, opening.oval(vec2(830, y), vec2(50, height), 0), then_wait: 4)
  }

  longest_silence(edit sea, [vec2(835, 860)], 120)
}

test "an instrument below three like ovals is heard" {
  set_time_limit(120s)
  expect longest_silence_below_ovals([190, 450, 710], 145) < ten_minutes
}

test "an instrument below four like ovals is heard, though the deepest is launched first" {
  set_time_limit(120s)
  expect longest_silence_below_ovals([742.5, 547.5, 352.5, 157.5], 112.5) < ten_minutes
}

test "left alone for ten minutes, the opening fleet delivers at least 500 readings" {
  var sea = opening.fleet()
  _ = sea.advance(F32(ten_minutes))
  expect sea.network.carriers[0].heard >= 500
}

// ## Any fleet within the limits

const fifty_kilometers: F32 = 50_000 / trench.meters_per_unit

fn between(edit rng: Rng, low: F32, high: F32) -> F32 { low + F32(rng.float()) * (high - low) }

// It may start at any corner, and go either way round.
fn any_way_round(edit rng: Rng, take corners: List<Vec2>) -> Path {
  if rng.chance(0.5) { corners.reverse() }
  first = rng.below(corners.size)
  loop_through(corners[first..] + corners[..first])
}

fn stretched_zigzag(edit rng: Rng, stretch: F32, lowered: F32) -> Path {
  any_way_round(edit rng, zigzag.map(at => vec2(830 + (at.x - 830) * stretch, at.y + lowered)))
}

fn is_within(distance: Int, a: Path, b: Path) -> Bool {
  outline.of_loop(a).is_within(distance, outline.of_loop(b))
}

fn lowest_point(patrol: Path) -> Vec2 { patrol.points.max_by(at => at.y) else panic("it has some") }

fn is_linked_through_two_at_most(links: Linkage, station: Vec2) -> Bool {
  links.link(:instrument, outline.of_place(station)) is :linked(through) and through.size <= 2
}

// Two loops of up to 50 km, and often of the same length, that join at their tips or cross there.
fn long_pair(edit rng: Rng) -> List<Path> {
  loop {
    stretch = 1.25 - between(edit rng, 0, 1) * between(edit rng, 0, 1)
    other = stretch * [1, between(edit rng, 0.9, 1.1), between(edit rng, 0.2, 2)][rng.below(3)]
    lowered = between(edit rng, 0, 40)
    upper = stretched_zigzag(edit rng, stretch, lowered)
    lower = stretched_zigzag(edit rng, other, lowered + between(edit rng, 200, 260))
    if max(upper.length(), lower.length()) <= fifty_kilometers and is_within(40, upper, lower) {
      return [upper, lower]
    }
  }
}

fn longest_silence_below_a_long_pair(seed: Int, minutes: Int) -> Int {
  var rng = random.new(seed)
  pair = long_pair(edit rng)
  var sea = launched_anyhow(edit rng, pair)
  station = lowest_point(pair[1]) + vec2(0, between(edit rng, 0, 79))
  expect is_linked_through_two_at_most(Linkage(sea.layout), station)
  longest_silence(edit sea, [station], minutes)
}

test "an instrument below any two loops of up to 50 km is heard, however they're launched" (
  seed: u32,
) {
  set_time_limit(120s)
  expect longest_silence_below_a_long_pair(seed, 60) < ten_minutes
}

// The other loops join the lower of the pair, and most of them lead nowhere.
fn longest_silence_in_a_tangle(seed: Int, minutes: Int) -> Int {
  var rng = random.new(seed), loops = long_pair(edit rng)
  count = 3 + rng.below(10)
  while loops.size < count {
    patrol = stretched_zigzag(edit rng, between(edit rng, 0.2, 1.15), between(edit rng, 340, 450))
    if patrol.length() <= fifty_kilometers { loops.push(patrol) }
  }

  var sea = launched_anyhow(edit rng, loops)
  stations = List.filled_by(1 + rng.below(16), _ => {
    patrol = loops[rng.below(2)]
    patrol.points[rng.below(patrol.points.size)]
  })

  links = Linkage(sea.layout)
  expect stations.all(station => is_linked_through_two_at_most(links, station))
  longest_silence(edit sea, stations, minutes)
}

test "every instrument on two long loops is heard, whatever other loops join them" {
  set_time_limit(120s)
  expect longest_silence_in_a_tangle(each(0..20), 30) < ten_minutes
}

// Each oval joins the one before, and is out of range of the rest and of the buoy. So the chain may
// wind back up toward the buoy.
fn chain_of_ovals(edit rng: Rng, count: Int) -> List<Path> {
  radii = vec2(50, between(edit rng, 112, 145))
  var ovals = List<Path>(), center = Vec2.zero(), misses = 0
  while ovals.size < count {
    if ovals.is_empty() or misses == 100 {
      center = vec2(830, 45 + radii.y)
      (ovals, misses) = ([opening.oval(center, radii, 0)], 0)
    }

    next = center
      + direction(between(edit rng, 0, tau)) * (radii * 2 + vec2(1, 1) * between(edit rng, -30, 35))
    misses += 1
    if next.y < radii.y or not trench.is_water(next + vec2(0, radii.y)) { continue }
    oval = opening.oval(next, radii, 0)
    if oval.points.all(at => (at - trench.hydrophone).length() > 90)
        and is_within(40, oval, ovals[ovals.size - 1])
        and not ovals[..ovals.size - 1].any(earlier => is_within(80, oval, earlier)) {
      ovals.push(oval)
      (center, misses) = (next, 0)
    }
  }

  ovals
}

fn longest_silence_along_a_chain(seed: Int, minutes: Int) -> Int {
  var rng = random.new(seed)
  ovals = chain_of_ovals(edit rng, 3 + rng.below(10))
  var sea = launched_anyhow(edit rng, ovals)
  last = ovals[ovals.size - 1]
  longest_silence(edit sea, [last.points[rng.below(last.points.size)]], minutes)
}

test "an instrument at the end of any chain of like ovals is heard, however they're launched" {
  set_time_limit(120s)
  expect longest_silence_along_a_chain(each(0..30), 60) < ten_minutes
}

// Long coils that lead nowhere hang from the last of three ovals, which only just join.
fn longest_silence_among_dead_ends(seed: Int, minutes: Int) -> Int {
  var rng = random.new(seed)
  var loops = List.filled_by(3, k => opening.oval(vec2(830, F32(180 + k * 267)), vec2(50, 125), 0))
  for _ in 0..5 + rng.below(5) {
    side: F32 = if rng.chance(0.5) { 1 } else { -1 }
    y = between(edit rng, 640, 680)
    center = vec2(830 + side * 190, y - 40)
    coil = List.filled_by(
      12 * (16 + rng.below(5)),
      k => center + direction(F32(k) / 12 * tau) * vec2(45, 25),
    )
    spike = [F32(60), 30, 60].map(out => vec2(830 + side * out, y + 60))
    loops.push(loop_through(coil + spike))
  }

  var sea = launched_anyhow(edit rng, loops)
  expect linkage.links_of(sea.layout).all((_, link) => link.state() == :linked)
  longest_silence(edit sea, [vec2(835, 864)], minutes)
}

test "an instrument below a chain of ovals is heard, though long dead ends join the chain" {
  set_time_limit(120s)
  expect longest_silence_among_dead_ends(each(5, 19, 58, 73), 120) < ten_minutes
}

// The upper submersible has something to trade all the way round, which slows it down.
fn longest_silence_below_a_crowded_coil(seed: Int, minutes: Int) -> Int {
  var rng = random.new(seed)
  coil = List.filled_by(13 * 12, k => vec2(800, 70) + direction(F32(k) / 12 * tau) * vec2(55, 40))
  pair = [loop_through(coil + [vec2(830, 260)]), stretched_zigzag(edit rng, 1.15, 205)]
  expect pair.all(patrol => patrol.length() <= fifty_kilometers)
  var sea = launched_anyhow(edit rng, pair)
  station = lowest_point(pair[1]) + vec2(0, between(edit rng, 0, 79))
  longest_silence(edit sea, List.filled(12, vec2(800, 70)) + [station], minutes)
}

test "an instrument below two long loops is heard, though a crowd keeps the upper one busy" {
  set_time_limit(120s)
  expect longest_silence_below_a_crowded_coil(each(13, 34, 45, 46), 60) < ten_minutes
}

// A long zigzag with a spike on top, which only just comes within range of the buoy.
fn barely_reaching() -> Path {
  corners = [vec2(800, 190), vec2(800, 130), vec2(800, 190)]
    + zigzag[1..11].map(at => vec2(830 + (at.x - 830) * 1.15, at.y + 120))
  for raised in 0..90 {
    patrol = loop_through(corners.map(at => at - vec2(0, F32(raised))))
    if outline.of_loop(patrol).is_within(80, outline.of_place(trench.hydrophone)) { return patrol }
  }

  panic("it's in range by now")
}

test "a second instrument on a long loop that barely reaches the buoy is heard" {
  set_time_limit(120s)
  var sea = Expedition()
  patrol = barely_reaching()
  launch(edit sea, patrol)
  _ = sea.drop_instrument(patrol.points[100])
  _ = sea.advance(100)
  expect longest_silence(edit sea, [patrol.points[300]], 120) < ten_minutes
}
