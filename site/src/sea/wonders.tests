test "wonders are found by charting where they are, and the latest is listed first" {
  var charted = Chart()
  expect found(charted).is_empty()
  for k, wonder in Wonder.all {
    for patch, at in chart.patches {
      if (at - wonder.place()).length() < 50 { charted.color_in(patch, F64(k)) }
    }

    expect found(charted).size == k + 1 and found(charted).first() == wonder
  }
}

test "reading a wonder's patch again doesn't make it news again" {
  var charted = Chart()
  for time, wonder in [Wonder.whale, :squid, :whale] {
    charted.color_in(nearest_patches[Int(wonder)], F64(time))
  }

  expect found(charted) == [:squid, :whale]
}
