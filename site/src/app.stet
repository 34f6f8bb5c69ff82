// The page: it finds a GPU, and then moves the world on and draws it for each frame.
import browser
import gpu
import graphics
import shading { vec2 }
import ./page/lens { Lens }
import ./page/world

var screen: HTMLCanvasElement? = none
var has_gpu: Bool? = none

// A browser may take its GPU away, as after a long sleep, and then have none for a while.
task find_gpu {
  loop {
    @has_gpu = await gpu.start()
    if @has_gpu == true {
      await gpu.lost()
      @has_gpu = none
    }

    await sleep(2s)
  }
}

task play {
  run while @has_gpu == true and @screen is some(canvas)

  var last_frame = await Window.next_frame()
  loop {
    now = await Window.next_frame()

    // A hidden tab gets no frames, so the gap is limited.
    world.advance(F32(min(now - last_frame, 250.0) / 1000.0))
    last_frame = now
    graphics.resize_to_display(canvas)
    world.seen_by(Lens { window: vec2(F32(canvas.width), F32(canvas.height)) }.camera())
      .draw(canvas)
  }
}

view Page() {
  <main class="dark">
    <canvas
      role="img"
      aria-label="A chart of an ocean trench"
      on.mount={@screen = element}
    ></canvas>
    if @has_gpu == false { <p class="alert">"This page needs WebGPU."</p> }
  </main>
}
