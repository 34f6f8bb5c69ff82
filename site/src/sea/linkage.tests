// The state, route and gap that the viewer is told for each craft.
import random
import shading { vec2 }
import ./expedition { Expedition }
import ./helpers { loop_through, ring, scattered_fleet, sentences, two_rings }
import ./path { Path }

test "a chain is linked from the moment of the drop, and weakly if two loops barely join" {
  expect sentences(two_rings(310))
    == ["Linked directly.", "Linked through Minnow.", "Linked through Pipit, Minnow."]
  expect sentences(two_rings(355))
    == ["Linked directly.", "Weakly linked through Minnow.", "Weakly linked through Pipit, Minnow."]
}

// As drawn, the two rings are 1,140 m apart. Rounding a loop's corners shrinks it a little.
test "what's cut off delivers nothing, and an instrument between two loops doesn't link them" {
  var sea = two_rings(395)
  apart: List<Text> = [
    "Linked directly.",
    "Cut off, 1,210 m from Minnow's loop.",
    "Cut off, 3,700 m from Minnow's loop.",
  ]
  expect sentences(sea) == apart
  expect not sea.advance(10 * 60).any(event => event is :delivered(_, _, _))
  _ = sea.drop_instrument(vec2(830, 267))
  expect sentences(sea) == apart + ["Linked through Minnow."]
}

test "a recalled craft has no link, and cuts off those below it at once" {
  var sea = two_rings(310)
  sea.recall(1)
  expect sentences(sea) == ["Cut off, 2,410 m from the buoy.", "Cut off, 4,890 m from the buoy."]
  sea.recall(3)
  expect links_of(sea.layout).keys() == [2]
}

test "a station reaches the buoy from 960 m, and no further" {
  var sea = Expedition()
  for station in [vec2(848, 98), vec2(849, 98), vec2(800, 114.4), vec2(800, 114.6)] {
    _ = sea.drop_instrument(station)
  }

  near_miss = "Cut off, 970 m from the buoy."
  expect sentences(sea) == ["Linked directly.", near_miss, "Linked directly.", near_miss]
}

// A level line is patrolled out and back, so rounding doesn't change its depth.
fn level(y: F32) -> Path { loop_through([vec2(700, y), vec2(900, y)]) }

fn last_of_levels(depths: List<F32>) -> Text {
  var sea = Expedition()
  for y in depths { _ = sea.launch(level(y)) }
  sentences(sea)[depths.size - 1]
}

test last_of_levels {
  [114]                => "Linked directly."
  [115]                => "Cut off, 970 m from the buoy."
  [114, 154]           => "Linked through Minnow."
  [114, 155]           => "Weakly linked through Minnow."
  [114, 194]           => "Weakly linked through Minnow."
  [114, 195]           => "Cut off, 970 m from Minnow's loop."
  [114, 154, 194]      => "Linked through Pipit, Minnow."
  [114, 154, 194, 274] => "Weakly linked through Limpet, Minnow."
  [114, 300, 400]      => "Cut off, 3,430 m from Minnow's loop."
}

test "a loop that's about to be replaced doesn't count toward the new one" {
  rings = two_rings(310).layout
  drawn = outline.of_loop(ring(480))
  expect Linkage(rings).link(:submersible, drawn).state() == :linked
  expect Linkage(rings, without: 1).link(:submersible, drawn).state() == :cut_off
}

// A slow model, from README.md's rules on links and not from linkage.stet. The buoy is a Part too.
data Part { name: Text, kind: Kind, shape: Outline }

fn apart(a: Part, b: Part) -> F32 { a.shape.gap_to(b.shape).length() }

fn are_joined(a: Part, b: Part, may_be_weak: Bool) -> Bool {
  are_loops = a.kind == :submersible and b.kind == :submersible
  apart(a, b) <= if are_loops and not may_be_weak { 40 } else { 80 }
}

// The fewest steps from each part that has a way to the buoy, which is the first part.
fn steps_to_buoy(parts: [Part], may_be_weak: Bool) -> Map<Int, Int> {
  var steps = Map<Int, Int>()
  steps[0] = 0
  for count in 1..parts.size {
    for above in steps.keys() {
      if steps[above] != count - 1 or parts[above].kind == :instrument { continue }
      for k, part in parts {
        if not steps.has(k) and are_joined(part, parts[above], may_be_weak) { steps[k] = count }
      }
    }
  }

  steps
}

fn expect_route(parts: [Part], from: Part, through: [Text], may_be_weak: Bool) {
  loops = through.map(name => copy (parts.first_where(part => part.name == name) else panic("no")))
  expect loops.all(part => part.kind == :submersible)
  route = [from] + loops + [parts[0]]
  for k in 1..route.size { expect are_joined(route[k - 1], route[k], may_be_weak) }
}

test "any fleet's links agree with a slow model" (seed: u32) {
  set_time_limit(120s)
  var rng = random.new(seed), sea = scattered_fleet(edit rng)
  recalled = 1 + rng.below(sea.fleet.size)
  sea.recall(recalled)
  working = sea.fleet.filter(craft => craft.id != recalled)
  links = links_of(sea.layout)
  expect links.keys().sorted() == working.map(craft => craft.id)

  var parts: List<Part> = [Part { name: "", kind: :buoy, shape: outline.of_place(vec2(800, 34)) }]
  for craft in working {
    shape = match craft.job {
      :patrol(patrol) => outline.of_loop(patrol)
      :survey(_) => outline.of_place(craft.course.points.last() else panic("it has two"))
    }

    parts.push(Part { name: craft.name, kind: craft.kind(), shape })
  }

  (firmly, somehow) = (steps_to_buoy(parts, false), steps_to_buoy(parts, true))
  for k in 1..parts.size {
    match links[working[k - 1].id] {
      :linked(through) => {
        expect firmly.get(k) == through.size + 1
        expect_route(parts, parts[k], through, false)
      }
      :weak(through) => {
        expect not firmly.has(k) and somehow.get(k) == through.size + 1
        expect_route(parts, parts[k], through, true)
      }
      :cut_off(gap, nearest) => {
        landmarks =
          somehow.keys().map(at => copy parts[at]).filter(part => part.kind != :instrument)
        expect not somehow.has(k)
        expect landmarks.map(part => apart(parts[k], part)).min() == gap.length()
        named = landmarks.first_where(part => part.name == (nearest else "")) else panic("it's one")
        expect parts[k].shape.spots.has(gap.from) and named.shape.spots.has(gap.to)
      }
    }
  }
}
