// What the pointer does. A tap drops an instrument or picks a craft, a drag draws a loop, and the
// wheel, a pinch or a drag with Shift moves the view.
import shading { Vec2, gray, vec2 }
import extra/gestures { Motion, Pointers }
import ../picture/sketch { Sketch }
import ../rules/carrier { CarrierId }
import ../sea/chart
import ../sea/trench
import ./lens { Lens }
import ./names
import ./news
import ./world

pub var sight = Lens {}
var pointers = Pointers.new()
pub var stroke: List<Vec2> = []
pub var hovered: Vec2? = none

// A tap is on what was there when it began, since a craft may have swum on by the time it ends.
var pressed_craft: CarrierId? = none
var pressed_headlines = false

// An abandoned tap or drag lasts until the pointer is lifted.
var is_abandoned = false
pub live is_in_use = @is_abandoned or not @stroke.is_empty()

pub fn resize(width: F32, height: F32) {
  window = vec2(max(width, 1), max(height, 1))
  if window == @sight.window { return }
  @sight.window = window

  // The whole trench would be tiny on an upright phone, which gets a closer view instead.
  @sight.zoom = max(@sight.zoom, window.y / window.x)
  zoom(1.0)
}

pub fn follow(motion: Motion) { @sight.follow(motion) }

pub fn zoom(scale: F64) {
  follow(Motion { x: F64(@sight.window.x / 2), y: F64(@sight.window.y / 2), scale })
}

pub fn press(event: PointerEvent) {
  @pointers.press(event)
  is_drawing = @pointers.count() == 1 and event.button == 0 and not event.shift
  at = @sight.to_trench(event.x, event.y)
  @pressed_craft = names.craft_at(at)
  @pressed_headlines = news.headlines_cover(event.client_x, event.client_y)
  @hovered = if @pressed_headlines { none } else { at }
  end_gesture()
  if is_drawing { @stroke.push(at) }
}

pub fn move(event: PointerEvent) {
  if @is_abandoned { return }
  at = @sight.to_trench(event.x, event.y)

  // A tap lands where it began, though the pointer may wobble.
  if @stroke.size != 1 {
    @hovered = if news.headlines_cover(event.client_x, event.client_y) { none } else { at }
  }

  motion = @pointers.move(event) else return
  if @stroke.is_empty() { follow(motion) } else { @stroke.push(at) }
}

pub fn lift(event: PointerEvent) {
  @pointers.lift(event)
  if @stroke.size == 1 and not @pressed_headlines { world.tap(@stroke[0], @pressed_craft) }
  if @stroke.size > 1 { world.finish_loop(@stroke) }
  end_gesture()
}

pub fn cancel(event: PointerEvent) {
  @pointers.cancel(event)
  end_gesture()
}

fn end_gesture() {
  @stroke.clear()
  @is_abandoned = false
}

// The rest of the gesture does nothing.
pub fn abandon() {
  if @is_in_use { (@is_abandoned, @hovered) = (true, none) }
  @pointers = Pointers.new()
  @stroke.clear()
}

pub fn leave() { @hovered = none }

pub fn preview() -> Sketch { guides_for(@stroke, @hovered) }

// Shows the loop that's being drawn, or else what an instrument would reach from the aim.
pub fn guides_for(drawn: [Vec2], aim: Vec2?) -> Sketch {
  var guides = Sketch()
  if drawn.size > 1 and not world.takes_loops { return guides }
  for k in 1..drawn.size {
    guides.line(trench.in_open_water(drawn[k - 1]), trench.in_open_water(drawn[k]), 1.8, gray(0.9))
  }

  if drawn.size > 1 {
    for id, _ in world.sea.network.carriers { world.show_range(edit guides, id) }
  } else if aim is some(at) and trench.is_water(at) and world.takes_taps {
    if world.awaited is none and names.craft_at(at) is some(id) {
      world.show_range(edit guides, id)
    } else {
      guides.ring(trench.in_open_water(at), chart.reach, gray(0.07))
    }
  }

  guides
}
