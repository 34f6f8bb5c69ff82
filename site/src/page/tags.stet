// Keeps the craft's names from covering each other. All of this is in the window's pixels.
import shading { Vec2, abs, vec2 }
import ../rules/carrier { CarrierId }

pub const height: F32 = 16
const margin: F32 = 1

pub data Tag { craft: CarrierId, craft_at: Vec2, middle: Vec2, width: F32 }

pub fn Tag.covers(self, pixel: Vec2) -> Bool {
  abs(pixel.x - @middle.x) <= @width / 2 and abs(pixel.y - @middle.y) <= height / 2
}

// Earlier tags get the places that they want. A later one takes the nearest that's free, but never
// one higher up, where it would cover its own craft.
pub fn spread(wanted: [Tag], window: Vec2) -> Map<CarrierId, Tag> {
  var placed = List<Tag>()
  for tag in wanted {
    if tag.is_clear_of(placed) {
      placed.push(tag)
      continue
    }

    nearest = placed
        .flat_map(other => tag.moved_off(other))
        .filter(moved => moved.is_clear_of(placed))
        .min_by(moved => (not moved.is_inside(window), (moved.middle - tag.middle).length()))
      else panic("there's always room below the lowest")
    placed.push(nearest)
  }

  Map.of(placed, tag => (tag.craft, tag))
}

fn Tag.is_clear_of(self, others: [Tag]) -> Bool {
  others.all(
    other => abs(@middle.y - other.middle.y) >= height
      or abs(@middle.x - other.middle.x) >= (@width + other.width) / 2
  )
}

// The same tag, moved straight down, left or right until it's just past the other.
fn Tag.moved_off(self, other: Tag) -> List<Tag> {
  across = (@width + other.width) / 2 + margin
  [
    vec2(@middle.x, max(@middle.y, other.middle.y + height + margin)),
    vec2(other.middle.x - across, @middle.y),
    vec2(other.middle.x + across, @middle.y),
  ].map(middle => Tag { ..self, middle })
}

fn Tag.is_inside(self, window: Vec2) -> Bool {
  @width / 2 <= @middle.x <= window.x - @width / 2 and @middle.y <= window.y - height / 2
}
