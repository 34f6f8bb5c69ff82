import shading { vec2 }

test "a course is followed at a steady speed, and stops at its end" {
  course = between(vec2(800, 100), vec2(800, 300))
  expect (course.at(50) - vec2(800, 150)).length() < 0.01
  expect (course.at(999) - vec2(800, 300)).length() < 0.01
}

test "a course from the shelf to the bottom goes over the terraces" {
  expect between(vec2(60, 150), vec2(830, 860)).points.all(trench.is_water)
}

test "a dot or a twitch isn't a loop, but a line is patrolled out and back" {
  expect loop_along([]) is none
  expect loop_along([vec2(800, 300)]) is none
  expect loop_along([vec2(800, 300), vec2(820, 300)]) is none
  patrol = loop_along([vec2(600, 200), vec2(1000, 200)]) else panic("it's long enough")
  expect 700 < patrol.length() < 810
}

test "any scribble makes a closed loop that stays in the water" (scribble: List<(u8, u8)>) {
  stroke = scribble.map(((x, y)) => vec2(F32(x) * 8 - 200, F32(y) * 5 - 150))
  patrol = loop_along(stroke) else return
  expect patrol.points.last() == patrol.points[0]
  expect patrol.points.all(trench.is_water)
}
