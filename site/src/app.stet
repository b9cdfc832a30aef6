// Polish as You Go: a game of tuning a giant slide while skating on it.
import browser
import ./camera { Camera, Screen }
import ./paint/scene
import ./rules/jobs { Job }
import ./rules/shift { Shift }

var shift = Shift(Job(:tiddler))

fn animate(canvas: HTMLCanvasElement) {
  pen = canvas.get_context("2d") else return
  loop {
    now = await Window.next_frame()
    (width, height) = Window.size()
    screen = Screen { width: F64(width), height: F64(height) }
    scene.draw(pen, screen, Camera.overview(screen, @shift.job.slide), @shift, now / 1000.0)
  }
}

view Page() {
  <main>
    <canvas
      class="scene"
      role="img"
      aria-label="The slide"
      on.mount={await animate(element)}
    ></canvas>
  </main>
}
