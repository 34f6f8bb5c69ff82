import random

const window = vec2(390, 750)

fn tag_at(craft: Int, middle: Vec2, width: F32, below: F32 = 14) -> Tag {
  Tag { craft, craft_at: middle - vec2(0, below), middle, width }
}

fn overlap(a: Tag, b: Tag) -> Bool {
  a.middle.x - a.width / 2 < b.middle.x + b.width / 2
    and b.middle.x - b.width / 2 < a.middle.x + a.width / 2
    and a.middle.y < b.middle.y + 16
    and b.middle.y < a.middle.y + 16
}

test "no two tags overlap, and one only moves if an earlier one is in its way" (
  crowd: [(u8, u8, Bool); 28],
) {
  wanted = List.filled_by(
    28,
    k => tag_at(k, vec2(F32(crowd[k].0), F32(crowd[k].1) / 2), if crowd[k].2 { 52 } else { 17 }),
  )

  placed = spread(wanted, window).values()
  expect placed.map(tag => (tag.craft, tag.width)) == wanted.map(tag => (tag.craft, tag.width))
  for k, tag in placed {
    expect not placed[..k].any(earlier => overlap(tag, earlier))
    expect (tag == wanted[k]) != placed[..k].any(earlier => overlap(wanted[k], earlier))
  }
}

test "of two that meet, the later goes just below, or aside at the bottom of the window" {
  (y, expected) = each((F32(300), vec2(110, 317)), (F32(740), vec2(153, 740)))
  meeting = [(1, F32(100)), (2, F32(110))].map(((craft, x)) => tag_at(craft, vec2(x, y), 52))
  expect spread(meeting, window)[2].middle == expected
}

// Crowds gather on the window's edges and corners, in its middle, and far outside it.
fn crowds(seed: Int) -> List<Tag> {
  var rng = random.new(seed)
  centers = List.filled_by(4, _ => vec2(F32(rng.below(5) - 1), F32(rng.below(5) - 1)) * window / 2)
  below = F32(14 + rng.below(120))
  List.filled_by(28, k => {
    jitter = vec2(F32(rng.below(81) - 40), F32(rng.below(81) - 40))
    tag_at(
      k,
      centers[rng.below(4)] + jitter + vec2(0, below),
      F32(17 + rng.below(49)),
      below: below,
    )
  })
}

// A tag keeps a pixel's margin from those that it's moved past.
fn has_room(tag: Tag, others: [Tag]) -> Bool {
  [vec2(-2, 0), vec2(2, 0), vec2(0, -2), vec2(0, 2)].all(
    nudge => not others.any(other => overlap(Tag { ..tag, middle: tag.middle + nudge }, other))
  )
}

test "a tag that's moved shows only if its craft does, and is never moved across open water" (
  seed: u32,
) {
  wanted = crowds(seed)
  placed = spread(wanted, window).values()
  expect placed.size == wanted.size
  for k, tag in placed {
    expect not placed[..k].any(earlier => overlap(tag, earlier))
    is_in_sight =
      -tag.width / 2 < tag.middle.x < window.x + tag.width / 2 and -8 < tag.middle.y < window.y + 8
    if tag == wanted[k] or not is_in_sight { continue }
    expect 0 <= tag.craft_at.x <= window.x and 0 <= tag.craft_at.y <= window.y
    for step in 0..50 {
      on_the_way = Tag { ..tag, middle: wanted[k].middle.mix(tag.middle, F32(step) / 50) }
      expect not has_room(on_the_way, placed[..k])
    }
  }
}
