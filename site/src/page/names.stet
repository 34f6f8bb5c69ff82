// Each craft's name is on a tag below it, in its color, and marked if it isn't firmly linked.
import icons { Icon }
import shading { Vec2, vec2 }
import ../picture/vessels
import ../rules/carrier { CarrierId }
import ../sea/craft { Craft }
import ../sea/linkage { State }
import ./helm
import ./tags { Tag }
import ./world

// Instruments go first, so that their tags stay still as submersibles pass.
live placed = tags.spread(
  world.sea.fleet.sorted_by(craft => craft.kind() != :instrument).map(wanted_tag),
  helm.sight.window,
)

// The craft that a tap there is on. Names lie over the chart, so they come first.
pub fn craft_at(at: Vec2) -> CarrierId? {
  pixel = helm.sight.to_window(at)
  for craft, tag in @placed {
    if tag.covers(pixel) { return craft }
  }

  nearest = try world.sea.fleet.min_by(craft => (craft.at - at).length())
  if (nearest.at - at).length() < 32 { nearest.id } else { none }
}

pub view Names() {
  <div>
    for craft in world.sea.fleet {
      tag = @placed.get(craft.id) else continue
      color = vessels.color_of(craft).to_srgb() * 255
      <span
        class="name {state_of(craft)?.name else "recalled"}"
        style.transform="translate({tag.middle.x}px, {tag.middle.y}px)"
        style.width="{tag.width}px"
        style.height="{tags.height}px"
        style.color="rgb({color.r} {color.g} {color.b})"
      >
        if state_of(craft) is some(state) { <StateMark state={state}/> }
        {short_name(craft)}
      </span>
    }
  </div>
}

pub view StateMark(state: State) {
  if state == :weak { <Icon class="state" name={icons.equal_approximately}/> }
  if state == :cut_off { <Icon class="state" name={icons.x}/> }
}

fn state_of(craft: Craft) -> State? { world.links.get(craft.id)?.state() }

// An instrument goes by its number alone, so as not to cover what it has found.
fn short_name(craft: Craft) -> Text { craft.name.strip_prefix("Instrument ") else craft.name }

fn wanted_tag(craft: Craft) -> Tag {
  mark = if (state_of(craft) else :linked) == :linked { 0 } else { 13 }

  // In a small window it hangs a little lower, or it would hide its craft.
  below = max(30 / helm.sight.units_per_pixel(), 14)
  craft_at = helm.sight.to_window(craft.at)
  Tag {
    craft: craft.id,
    craft_at,
    middle: craft_at + vec2(0, below),
    width: F32(short_name(craft).size * 7 + 10 + mark),
  }
}
