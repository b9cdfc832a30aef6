// The main canvas, and the loop that moves the game on and paints it.
import browser
import ../camera { Camera, Screen }
import ../game
import ../paint/scene
import ../replay { Pose }
import ../rules/ride { Trousers }

// A hidden tab gets no frames, so a long gap counts as this many seconds.
const longest_frame = 0.25

pub view Stage() {
  <canvas
    class="scene"
    role="img"
    aria-label="The slide"
    on.mount={await animate(element)}
  ></canvas>
}

fn animate(canvas: HTMLCanvasElement) {
  pen = canvas.get_context("2d") else return
  var last_frame = await Window.next_frame()
  var camera = wanted_view(current_screen())
  loop {
    now = await Window.next_frame()
    seconds = min((now - last_frame) / 1000.0, longest_frame)
    last_frame = now
    game.advance(seconds)
    screen = current_screen()
    camera.approach(wanted_view(screen), seconds)
    scene.draw(pen, screen, camera, game.shift, dummies(), now / 1000.0)
  }
}

fn current_screen() -> Screen {
  (width, height) = Window.size()
  Screen { width: F64(max(width, 1)), height: F64(max(height, 1)) }
}

fn wanted_view(screen: Screen) -> Camera {
  slide = game.shift.job.slide
  match game.phase {
    :briefing | :judged => Camera.overview(screen, slide)
    :ready | :working => Camera.following(screen, slide, game.shift.skater)
    :watching => Camera.framing(screen, dummies_to_watch()) else Camera.overview(screen, slide)
  }
}

fn dummies() -> List<(Trousers, Pose)> {
  game.runs.map(run => (run.ride.trousers, run.pose(game.shift.job.slide, game.replay_time)))
}

fn dummies_to_watch() -> List<(F64, F64)> {
  game.runs.filter(run => game.replay_time < run.curtain_time()).map(run => {
    pose = run.pose(game.shift.job.slide, game.replay_time)
    (pose.x, pose.y)
  })
}
