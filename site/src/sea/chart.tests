test "the chart is only complete when every patch is, however often the others are read" {
  var chart = Chart()
  expect chart.percent() == 0
  for patch in 1..patches.size { chart.color_in(patch, 1.0) }
  chart.color_in(1, 2.0)
  expect chart.entries[1] == Entry { first: 1.0, latest: 2.0 }
  expect chart.percent() == 99
  chart.color_in(0, 3.0)
  expect chart.percent() == 100
}

test "a survey starts at the station, unless that's been charted" {
  var chart = Chart()
  expect chart.plan_survey(patches[200]).first() == 200
  chart.color_in(200, 0.0)
  expect chart.plan_survey(patches[200]).last() == 200
}

test "every patch can be read from somewhere" {
  for patch, at in patches {
    expect Chart().plan_survey(trench.in_open_water(at)).has(patch)
  }
}

test "every station has something to read" (x: i16, y: i16) {
  expect not Chart().plan_survey(trench.in_open_water(vec2(F32(x), F32(y)))).is_empty()
}
