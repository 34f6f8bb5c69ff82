const window = vec2(390, 750)

fn overlap(a: Tag, b: Tag) -> Bool {
  a.middle.x - a.width / 2 < b.middle.x + b.width / 2
    and b.middle.x - b.width / 2 < a.middle.x + a.width / 2
    and a.middle.y < b.middle.y + 16
    and b.middle.y < a.middle.y + 16
}

test "no two tags overlap, and one only moves if an earlier one is in its way" (
  crowd: [(u8, u8, Bool); 28],
) {
  wanted = List.filled_by(28, k => Tag {
    craft: k,
    middle: vec2(F32(crowd[k].0), F32(crowd[k].1) / 2),
    width: if crowd[k].2 { 52 } else { 17 },
  })

  placed = spread(wanted, window).values()
  expect placed.map(tag => (tag.craft, tag.width)) == wanted.map(tag => (tag.craft, tag.width))
  for k, tag in placed {
    expect not placed[..k].any(earlier => overlap(tag, earlier))
    expect (tag == wanted[k]) != placed[..k].any(earlier => overlap(wanted[k], earlier))
  }
}

test "of two that meet, the later goes just below, or aside at the bottom of the window" {
  (y, expected) = each((F32(300), vec2(110, 317)), (F32(740), vec2(153, 740)))
  meeting =
    [(1, F32(100)), (2, F32(110))].map(((craft, x)) => Tag { craft, middle: vec2(x, y), width: 52 })
  expect spread(meeting, window)[2].middle == expected
}
