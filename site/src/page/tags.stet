// Keeps the craft's names from covering each other. All of this is in the window's pixels.
import shading { Vec2, abs, vec2 }
import ../rules/carrier { CarrierId }

pub const height: F32 = 16
const margin: F32 = 1

pub data Tag { craft: CarrierId, craft_at: Vec2, middle: Vec2, width: F32 }

pub fn Tag.covers(self, pixel: Vec2) -> Bool {
  abs(pixel.x - @middle.x) <= @width / 2 and abs(pixel.y - @middle.y) <= height / 2
}

// Earlier tags get the places that they want.
pub fn spread(wanted: [Tag], window: Vec2) -> Map<CarrierId, Tag> {
  var placed = List<Tag>()
  for tag in wanted {
    placed.push(
      if placed.any(other => tag.overlaps(other)) { tag.moved(placed, window) } else { tag }
    )
  }

  Map.of(placed, tag => (tag.craft, tag))
}

// A tag never goes up, where it would cover its own craft.
type Way = down | left | right

// The nearest free place. That's in the window if it can be, but out of sight if its craft is.
fn Tag.moved(self, others: [Tag], window: Vec2) -> Tag {
  var choices = Way.all.map(way => @slid(way, others))
  if not (0 <= @craft_at.x <= window.x and 0 <= @craft_at.y <= window.y) {
    choices.retain(choice => not choice.shows_in(window))
    choices.push(Tag { ..self, middle: vec2(@middle.x, window.y + height) }.slid(:down, others))
  }

  choices.min_by(choice => (not choice.is_inside(window), (choice.middle - @middle).length()))
    else panic("there's always room below")
}

// The same tag, moved just past each of the others that's in its way.
fn Tag.slid(self, way: Way, others: [Tag]) -> Tag {
  var tag = copy self
  while others.first_where(other => tag.overlaps(other)) is some(blocker) {
    across = (@width + blocker.width) / 2 + margin
    match way {
      :down => tag.middle.y = blocker.middle.y + height + margin
      :left => tag.middle.x = blocker.middle.x - across
      :right => tag.middle.x = blocker.middle.x + across
    }
  }

  tag
}

fn Tag.overlaps(self, other: Tag) -> Bool {
  abs(@middle.y - other.middle.y) < height
    and abs(@middle.x - other.middle.x) < (@width + other.width) / 2
}

fn Tag.shows_in(self, window: Vec2) -> Bool {
  abs(@middle.x - window.x / 2) < (window.x + @width) / 2
    and abs(@middle.y - window.y / 2) < (window.y + height) / 2
}

fn Tag.is_inside(self, window: Vec2) -> Bool {
  @width / 2 <= @middle.x <= window.x - @width / 2 and @middle.y <= window.y - height / 2
}
