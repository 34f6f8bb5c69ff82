// A drop or a launch that's taken back.
import shading { vec2 }
import ./expedition { Expedition }
import ./helpers { drop, ring, sentences, two_rings }
import ./opening

// The names of all that can be taken back, in the order that they go.
fn undo_all(edit sea: Expedition) -> List<Text> {
  var names = List<Text>()
  while sea.undo() is some(craft) { names.push(craft.name) }
  names
}

test "drops and launches are taken back latest first, but not the opening fleet" {
  var sea = opening.fleet()
  before = copy sea
  expect not sea.can_undo()
  drop(edit sea, vec2(830, 300))
  _ = sea.launch(ring(400))
  drop(edit sea, vec2(830, 500))
  expect undo_all(edit sea) == ["Instrument 6", "Sprat", "Instrument 5"]
  expect sea.fleet == before.fleet and sea.network.carriers == before.network.carriers

  _ = sea.launch(ring(400))
  drop(edit sea, vec2(830, 300))
  expect undo_all(edit sea) == ["Instrument 7", "Sprat"]
}

test "a drop or a launch that was refused doesn't count" {
  var sea = Expedition()
  for _ in 0..20 {
    _ = sea.drop_instrument(vec2(600, 500))
    _ = sea.launch(ring(200))
  }

  names = undo_all(edit sea)
  expect names.size == 28 and names[0] == "Instrument 16" and names[4] == "Krill"
  expect sea.fleet.is_empty()
}

test "nothing from before a recall or a new order is taken back" {
  var sea = two_rings(310)
  match each("recall", "loop", "move") {
    "recall" => sea.recall(1)
    "loop" => sea.give_loop(1, ring(500))
    else => sea.move_instrument(3, vec2(830, 500))
  }

  expect not sea.can_undo()
  drop(edit sea, vec2(830, 600))
  expect undo_all(edit sea) == ["Instrument 2"]
}

test "a craft that holds the only copies takes them home, and the one before can still be undone" {
  var sea = Expedition()
  _ = sea.launch(ring(140))
  id = drop(edit sea, vec2(830, 700))
  _ = sea.advance(60)
  expect sea.undo()?.id == id
  expect sea.network.carriers[id].copies.size == 10 and sentences(sea) == ["Linked directly."]
  expect undo_all(edit sea) == ["Minnow"] and sea.fleet.size == 1

  _ = sea.advance(15)
  expect sea.fleet.is_empty() and sea.chart.entries.size == 10
}

// Minnow goes to and fro between the instrument and the buoy.
test "a delivered copy only lets its craft be lifted out once word has reached it" {
  var sea = Expedition()
  _ = sea.launch(opening.oval(vec2(830, 300), vec2(40, 250), 0))
  id = drop(edit sea, vec2(830, 600))
  _ = sea.advance(60)
  var unheard = 0, heard = 0
  for _ in 0..120 * 8 {
    _ = sea.advance(0.125)
    held = sea.network.carriers[id].copies.keys()
    if held.is_empty() or held.any(one => sea.network.readings[one].delivery is none) { continue }

    var undone = copy sea
    _ = undone.undo()
    if held.all(one => sea.network.has_word(id, one)) {
      heard += 1
      expect undone.craft(id) is none
    } else {
      unheard += 1
      expect undone.craft(id)?.stage == :homeward
    }
  }

  expect unheard > 0 and heard > 0
}

test "a submersible no longer stops for a station that has been taken back" {
  var sea = Expedition()
  _ = sea.launch(ring(400))
  drop(edit sea, vec2(830, 557))
  expect sea.fleet[0].stops.places.grazes.size == 1
  _ = sea.advance(each(F32(0), 30))
  _ = sea.undo()
  expect sea.fleet[0].stops.places.grazes.is_empty()
}
