// What the pointer does. A tap or a drag takes aim and lets go, and the wheel, a pinch or a drag
// with Shift moves the view.
import shading { Vec2, vec2 }
import extra/gestures { Motion, Pointers }
import ../rules/carrier { CarrierId }
import ./aim { Aim }
import ./lens { Lens }
import ./names
import ./news

// A pointer is `free` while it rests or moves the view. A tap is on the craft that was there when
// it began, which may have swum on by the time it ends. The rest of a tap or a drag that's been
// `abandoned` does nothing.
type Gesture = free | tap(at: Vec2, craft: CarrierId?) | drag(stroke: List<Vec2>) | abandoned

// What the pointer is over. A drag may cross anything, but a tap only counts on the chart.
type Surface = chart | headlines | nothing

pub var sight = Lens {}
var pointers = Pointers.new()
var gesture = Gesture.free
var surface = Surface.nothing
pub live is_in_use = @gesture is not :free

// The pointer is kept in the window's pixels, so the place that's under it follows the view.
var pixel = (0.0, 0.0)
live under_pointer = @sight.to_trench(@pixel.0, @pixel.1)

pub live aimed_at: Aim? = match @gesture {
  :free if @surface == :chart => :place(@under_pointer, names.craft_at(@under_pointer))
  :tap(at, craft) if @surface == :chart => :place(at, craft)
  :drag(stroke) => :stroke(stroke)
  else => none
}

pub fn resize(width: F32, height: F32) {
  window = vec2(max(width, 1), max(height, 1))
  if window == @sight.window { return }
  @sight.window = window

  // The whole trench would be tiny on an upright phone, which gets a closer view instead.
  @sight.zoom = max(@sight.zoom, window.y / window.x)
  zoom(1.0)
}

// A tap or a loop that's under way keeps up with the pointer, as the chart moves beneath it.
pub fn follow(motion: Motion) {
  @sight.follow(motion)
  if @gesture is :tap(_, _) { begin_tap() }
  if edit @gesture is :drag(stroke) { stroke.push(@under_pointer) }
}

pub fn zoom(scale: F64) {
  follow(Motion { x: F64(@sight.window.x / 2), y: F64(@sight.window.y / 2), scale })
}

fn point(event: PointerEvent) {
  @pixel = (event.x, event.y)
  @surface = if news.headlines_cover(event.client_x, event.client_y) { :headlines } else { :chart }
}

fn begin_tap() {
  @gesture = :tap(@under_pointer, names.craft_at(@under_pointer))
}

pub fn press(event: PointerEvent) {
  @pointers.press(event)
  point(event)
  @gesture = :free
  if @pointers.count() == 1 and event.button == 0 and not event.shift { begin_tap() }
}

pub fn move(event: PointerEvent) {
  if @gesture is :abandoned { return }
  moved = @pointers.move(event)

  // A tap lands where it began, though the pointer may wobble.
  if moved is none and @gesture is :tap(_, _) { return }
  point(event)
  motion = moved else return
  if @gesture is :tap(start, _) { @gesture = :drag([start]) }
  if edit @gesture is :drag(stroke) { stroke.push(@under_pointer) } else { follow(motion) }
}

pub fn lift(event: PointerEvent) {
  @pointers.lift(event)
  if @gesture is :tap(_, _) | :drag(_) { aim.let_go() }
  @gesture = :free
}

pub fn cancel(event: PointerEvent) {
  @pointers.cancel(event)
  @gesture = :free
}

// Once it's lifted, the pointer aims at nothing until it next moves.
pub fn abandon() {
  if @is_in_use { (@gesture, @surface) = (:abandoned, :nothing) }
  @pointers = Pointers.new()
}

pub fn leave() { @surface = :nothing }
