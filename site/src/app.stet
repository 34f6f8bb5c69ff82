// The page: it finds a GPU, and then moves the world on and draws it for each frame.
import browser
import gpu
import graphics
import extra/gestures
import extra/zoomable/buttons
import widgets/shortcuts
import widgets/toasts
import ./page/crosshair { Crosshair }
import ./page/drawing
import ./page/forecast { Forecast }
import ./page/helm
import ./page/lens
import ./page/lettering { Lettering }
import ./page/masthead { Masthead }
import ./page/orders
import ./page/panels { Panels }
import ./page/selection
import ./page/world

var screen: HTMLCanvasElement? = none
var has_gpu: Bool? = none

// A browser may take its GPU away, as after a long sleep, and then have none for a while.
task find_gpu {
  loop {
    @has_gpu = await gpu.start()
    if @has_gpu == true {
      await gpu.lost()
      @has_gpu = none
    }

    await sleep(2s)
  }
}

task play {
  run while @has_gpu == true and @screen is some(canvas)

  var last_frame = await Window.next_frame()
  loop {
    now = await Window.next_frame()

    // A hidden tab gets no frames, so the gap is limited.
    world.advance(F32(min(now - last_frame, 250.0) / 1000.0))
    last_frame = now
    graphics.resize_to_display(canvas)
    helm.resize(F32(canvas.client_width), F32(canvas.client_height))
    drawing.seen_by(helm.sight.camera()).draw(canvas)
  }
}

// There's no redo, so keys that are held down take back only one craft.
fn undo_by_keys(event: KeyEvent) {
  if shortcuts.keys_of(event) != "mod+z" { return }
  event.prevent_default()
  if not event.repeat { orders.undo() }
}

fn escape() {
  helm.abandon()
  selection.stop_waiting()
}

view Page() {
  <main class="dark" on.keydown={undo_by_keys(event)} on.keydown.escape={escape()}>
    <Trench/>
    <Lettering/>
    <Masthead/>
    <Panels/>
    <Crosshair/>
    <Forecast/>
    <buttons.Buttons
      can_zoom_in={helm.sight.zoom < lens.most_zoom}
      can_zoom_out={helm.sight.zoom > 1}
      on.zoom={helm.zoom(value)}
    />
    <toasts.ToastList/>
    if @has_gpu == false { <p class="alert">"This page needs WebGPU."</p> }
  </main>
}

view Trench() {
  <canvas
    id="chart"
    role="img"
    aria-label="A gray chart of an ocean trench, which is colored in as submersibles carry glowing readings up to a buoy."
    tabindex="0"
    on.mount={@screen = element}
    on.pointerdown={
      crosshair.hide()
      helm.press(event)
    }
    on.pointermove={
      crosshair.give_way()
      helm.move(event)
    }
    on.pointerup={helm.lift(event)}
    on.pointercancel={helm.cancel(event)}
    on.pointerleave={helm.leave()}
    // A browser follows a finger's tap with a click on whatever is there by then, such as a panel
    // that the tap opened. Preventing that also keeps it from giving the chart the focus.
    on.touchend.prevent={Window.focus("chart")}
    on.wheel.prevent={helm.follow(gestures.wheel(event, always_zooms: true))}
    on.keydown={
      window = helm.sight.window.to_f64()
      if gestures.key(event, window.x, window.y) is some(motion) { helm.follow(motion) }
      crosshair.press(event)
    }
    on.keyup={if event.key == "Tab" { crosshair.show() }}
    on.blur={crosshair.hide()}
  ></canvas>
}
