// Puts a frame together: the true colors, the ink that lets them through, and the fleet on top.
import browser
import gpu
import graphics { Frame, Texture }
import shading { Camera2d, black, transparent }
import ./backdrop
import ./ink { Blot }
import ./sketch { Sketch }

// `hidden` only shows where the chart has been colored in, and `overlay` shows everywhere.
pub data Scene { camera: Camera2d, time: F32, blots: List<Blot>, hidden: Sketch, overlay: Sketch }

pub fn Scene.draw(self, canvas: HTMLCanvasElement) {
  var frame = Frame.new(canvas)
  (time, pixel) = (@time, @camera.size.y / F32(frame.height))
  colors = frame.render_to_texture(frame.width, frame.height, transparent, (edit pass) => {
    pass.camera = @camera
    pass.fill(fragment => backdrop.true_color(fragment.position_2d(), time, pixel))
    @hidden.draw(edit pass, pixel)
  })

  inked = @draw_ink(edit frame)
  frame.render_to_screen(black, (edit pass) => {
    pass.camera = @camera
    pass.fill(fragment => {
      (at, uv) = (fragment.position_2d(), fragment.uv)
      paper = backdrop.gray_chart(at, pixel)
      sea = ink.soak(paper, fragment.sample(colors, uv).rgb(), fragment.sample(inked, uv), at)
      backdrop.under_sky(sea, at, time, pixel)
    })

    @overlay.draw(edit pass, pixel)
  })
}

fn Scene.draw_ink(self, edit frame: Frame) -> Texture {
  frame.render_to_texture(512, 512, transparent, (edit pass) => {
    pass.camera = @camera
    pass.draw_quads(
      gpu.Buffer.of(@blots),
      :sum,
      blot => blot.quad(),
      (fragment, blot) => blot.ink_at(fragment.position_2d()),
    )
  })
}
