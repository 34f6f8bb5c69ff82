// Some of a scribble is in the rock or the sky, which flattens its loop there.
pub fn scribbled(scribble: [(u8, u8)], scale: F32 = 1) -> Path? {
  path.loop_along(
    scribble.map(((x, y)) => vec2(800 + (F32(x) - 128) * 7 * scale, F32(y) * 4 * scale))
  )
}

fn expect_exact_outline(scribble: [(u8, u8)]) {
  patrol = scribbled(scribble, scale: 0.3) else return
  spots = of_loop(patrol).spots
  for k in 1..spots.size {
    expect Gap { from: spots[k - 1], to: spots[k] }.length() <= longest_step
  }

  steps = (patrol.length() * 20).to_int_clamped()
  passed = Set.of(List.filled_by(steps, k => spot(patrol.at(F32(k) / 20))))
  listed = Set.of(spots)
  for at in passed { expect listed.has(at) }

  // Those steps can miss a Spot whose very corner is cut.
  for at in spots {
    if passed.has(at) { continue }
    expect List.filled_by(patrol.points.size - 1, k => k).any(k => {
      (from, to) = (patrol.points[k], patrol.points[k + 1])
      (from - place(at)).length() < 9
        and List
          .filled_by(161, step => from.mix(to, F32(step) / 160))
          .any(near => (near - place(at)).max_abs_component() < 0.55)
    })
  }
}

test "a loop's outline has each Spot that a craft on it passes, and no others" (
  scribble: [(u8, u8); 4],
) {
  expect_exact_outline(scribble)
}

test "so does that of a loop that's drawn with a corner or a side halfway between two Spots" {
  expect_exact_outline([(4, 165), (104, 185), (115, 194), (141, 28)])
  expect_exact_outline([(183, 0), (183, 0), (183, 158), (0, 0)])
}

fn squared(gap: Gap) -> Int {
  (gap.to.x - gap.from.x).pow(2) + (gap.to.y - gap.from.y).pow(2)
}

test "the searches agree with trying every pair of Spots" (
  first: [(u8, u8); 3],
  second: [(u8, u8); 3],
  shift: u8,
) {
  set_time_limit(120s)
  ours = of_loop(scribbled(first, scale: 0.15) else return)
  beside = of_loop(scribbled(second, scale: 0.15) else return)
  shifted = Outline { spots: beside.spots.map(at => Spot { x: at.x + shift, y: at.y + shift / 2 }) }
  for theirs in [shifted, of_place(place(shifted.spots[0]))] {
    var least = Int.max_value()
    for from in ours.spots {
      for to in theirs.spots { least = min(least, squared(Gap { from, to })) }
    }

    gap = ours.gap_to(theirs)
    expect squared(gap) == least and ours.spots.has(gap.from) and theirs.spots.has(gap.to)
    whole = gap.length().to_int_clamped()
    for distance in [40, 80, whole, whole + 1] {
      expect ours.is_within(distance, theirs) == (least <= distance * distance)
      expect theirs.is_within(distance, ours) == (least <= distance * distance)
    }
  }
}
