// What the pointer does. A tap drops an instrument or picks a craft, a drag draws a loop, and the
// wheel, a pinch or a drag with Shift moves the view.
import shading { Vec2, gray, vec2 }
import extra/gestures { Motion, Pointers }
import ../picture/sketch { Sketch }
import ../rules/carrier { CarrierId }
import ../sea/chart
import ../sea/trench
import ./lens { Lens }
import ./names
import ./news
import ./world

pub var sight = Lens {}
var pointers = Pointers.new()
pub var stroke: List<Vec2> = []

// The pointer is kept in the window's pixels, so the place that's under it follows the view.
var pixel = (0.0, 0.0)
var is_hovering = false
live under_pointer = @sight.to_trench(@pixel.0, @pixel.1)
pub live hovered = if @is_hovering { some(@under_pointer) } else { none }

// A tap is on what was there when it began, since a craft may have swum on by the time it ends.
var pressed_craft: CarrierId? = none

// An abandoned tap or drag lasts until the pointer is lifted.
var is_abandoned = false
pub live is_in_use = @is_abandoned or not @stroke.is_empty()

pub fn resize(width: F32, height: F32) {
  window = vec2(max(width, 1), max(height, 1))
  if window == @sight.window { return }
  @sight.window = window

  // The whole trench would be tiny on an upright phone, which gets a closer view instead.
  @sight.zoom = max(@sight.zoom, window.y / window.x)
  zoom(1.0)
}

// A tap or a loop that's under way keeps up with the pointer, as the chart moves beneath it.
pub fn follow(motion: Motion) {
  @sight.follow(motion)
  if @stroke.size == 1 { begin_tap() }
  if @stroke.size > 1 { @stroke.push(@under_pointer) }
}

pub fn zoom(scale: F64) {
  follow(Motion { x: F64(@sight.window.x / 2), y: F64(@sight.window.y / 2), scale })
}

fn point(event: PointerEvent) {
  @pixel = (event.x, event.y)
  @is_hovering = not news.headlines_cover(event.client_x, event.client_y)
}

fn begin_tap() {
  (@stroke, @pressed_craft) = ([@under_pointer], names.craft_at(@under_pointer))
}

// The craft that a tap there would pick, or that the tap that's under way will.
pub fn craft_aimed_at(at: Vec2) -> CarrierId? {
  if @stroke.size == 1 { @pressed_craft } else { names.craft_at(at) }
}

pub fn press(event: PointerEvent) {
  @pointers.press(event)
  point(event)
  end_gesture()
  if @pointers.count() == 1 and event.button == 0 and not event.shift { begin_tap() }
}

pub fn move(event: PointerEvent) {
  if @is_abandoned { return }
  moved = @pointers.move(event)

  // A tap lands where it began, though the pointer may wobble.
  if moved is not none or @stroke.size != 1 { point(event) }
  motion = moved else return
  if @stroke.is_empty() { follow(motion) } else { @stroke.push(@under_pointer) }
}

pub fn lift(event: PointerEvent) {
  @pointers.lift(event)
  if @stroke.size == 1 and @is_hovering { world.tap(@stroke[0], @pressed_craft) }
  if @stroke.size > 1 { world.finish_loop(@stroke) }
  end_gesture()
}

pub fn cancel(event: PointerEvent) {
  @pointers.cancel(event)
  end_gesture()
}

fn end_gesture() {
  @stroke.clear()
  @is_abandoned = false
}

// The rest of the gesture does nothing.
pub fn abandon() {
  if @is_in_use { (@is_abandoned, @is_hovering) = (true, false) }
  @pointers = Pointers.new()
  @stroke.clear()
}

pub fn leave() { @is_hovering = false }

pub fn preview() -> Sketch { guides_for(@stroke, @hovered) }

// Shows the loop that's being drawn, or else what an instrument would reach from the aim.
pub fn guides_for(drawn: [Vec2], aim: Vec2?) -> Sketch {
  var guides = Sketch()
  if drawn.size > 1 and not world.takes_loops { return guides }
  for k in 1..drawn.size {
    guides.line(trench.in_open_water(drawn[k - 1]), trench.in_open_water(drawn[k]), 1.8, gray(0.9))
  }

  if drawn.size > 1 {
    for id, _ in world.sea.network.carriers { world.show_range(edit guides, id) }
  } else if aim is some(at) and trench.is_water(at) and world.takes_taps {
    if world.awaited is none and craft_aimed_at(at) is some(id) {
      world.show_range(edit guides, id)
    } else {
      guides.ring(trench.in_open_water(at), chart.reach, gray(0.07))
    }
  }

  guides
}
