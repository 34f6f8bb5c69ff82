import ./opening

const frame: F32 = 1.0 / 60.0

fn submersible(patrol: Path) -> Craft {
  at = trench.hydrophone
  Craft { id: 1, name: "Minnow", job: :patrol(patrol), at, course: path.between(at, patrol.at(0)) }
}

// Watches every frame, since a short jump would be lost in a longer step.
fn swim_smoothly(edit craft: Craft, frames: Int) {
  for _ in 0..frames {
    from = craft.at
    craft.swim(frame)
    expect (craft.at - from).length() <= 120 * frame + 0.01
    expect trench.is_water(craft.at)
  }
}

fn recall_smoothly(edit craft: Craft) {
  from = craft.at
  craft.recall()
  expect craft.at == from
  for _ in 0..20 * 60 {
    if not craft.is_home() { swim_smoothly(edit craft, 1) }
  }

  expect craft.is_home() and (craft.at - trench.hydrophone).length() < 0.01
}

test "a craft that's recalled from 10 km down takes seven seconds to come up" {
  var craft = submersible(opening.oval(vec2(800, 850), vec2(0, 90), 0))
  swim_smoothly(edit craft, 7 * 60)
  expect craft.at.y > 800
  craft.recall()
  swim_smoothly(edit craft, 6 * 60)
  expect not craft.is_home()
  swim_smoothly(edit craft, 60)
  expect craft.is_home()
}

// Rounding this loop's corners takes it nearer to the rock than a straight course may go.
test "a craft doesn't jump onto a loop that hugs the rock, or off it" {
  patrol = path.loop_along([vec2(470, 2000), vec2(600, 2000), vec2(400, 2000)])
    else panic("it's long enough")
  var craft = submersible(patrol)
  for _ in 0..40 {
    swim_smoothly(edit craft, 30)
    var recalled = copy craft
    recall_smoothly(edit recalled)
  }
}

test "a craft never jumps or runs aground, whatever its loop and whenever it's recalled" (
  scribble: [(u8, u8); 4],
  frames: u8,
  frames_until_second_recall: u8,
) {
  stroke = scribble.map(((x, y)) => vec2(F32(x) * 8 - 200, F32(y) * 5 - 150))
  var craft = submersible(path.loop_along(stroke) else return)
  swim_smoothly(edit craft, Int(frames) * 10)
  craft.recall()
  swim_smoothly(edit craft, frames_until_second_recall)
  recall_smoothly(edit craft)
}

test "a craft never jumps or runs aground, wherever it's sent and however soon it's sent on" (
  orders: [([(u8, u8); 3], u8, Bool); 4],
) {
  var craft = submersible(opening.oval(vec2(800, 300), vec2(100, 100), 0))
  for (scribble, frames, is_a_loop) in orders {
    stroke = scribble.map(((x, y)) => vec2(F32(x) * 8 - 200, F32(y) * 5 - 150))
    if is_a_loop and path.loop_along(stroke) is some(patrol) {
      craft.set_out(:patrol(patrol), patrol.at(0))
    } else {
      craft.set_out(:survey(Survey {}), trench.in_open_water(stroke[0]))
    }

    swim_smoothly(edit craft, Int(frames) * 5)
  }

  recall_smoothly(edit craft)
}

test "a submersible goes all the way round its loop, again and again" {
  var craft = submersible(opening.oval(vec2(800, 300), vec2(100, 100), 0))
  for _ in 0..3 {
    for mark in [vec2(800, 400), vec2(700, 300), vec2(800, 200), vec2(900, 300)] {
      var frames = 0
      while (craft.at - mark).length() > 8 {
        swim_smoothly(edit craft, 1)
        frames += 1
        expect frames < 6 * 60
      }
    }
  }
}
