// The main canvas, and the loop that moves the game on and paints it.
import browser
import page
import ../camera { Camera, Card, Gap, Screen }
import ../game
import ../paint/scene { Cast }
import ../rules/skater { Skater }

// A hidden tab gets no frames, so a long gap counts as this many seconds.
const longest_frame = 0.25

pub view Stage() {
  <canvas
    class="scene"
    role="img"
    aria-label="The slide"
    on.mount={await animate(element)}
  ></canvas>
}

fn animate(canvas: HTMLCanvasElement) {
  pen = canvas.get_context("2d") else return
  var last_frame = await Window.next_frame()
  var camera = wanted_view(current_screen())
  loop {
    now = await Window.next_frame()
    seconds = min((now - last_frame) / 1000.0, longest_frame)
    last_frame = now
    game.advance(seconds)
    screen = current_screen()
    camera.approach(wanted_view(screen), seconds)
    if current_gap() is some(gap) {
      camera.keep_in_view(screen, gap, game.shift.job.slide, game.shift.skater)
    }

    // The picture's own clock only drives decoration, so it can stand still for those who ask.
    time = if Window.matches_media("(prefers-reduced-motion: reduce)") { 0.0 } else { now / 1000.0 }
    scene.draw(pen, screen, camera, game.shift, cast(), time)
  }
}

fn current_screen() -> Screen {
  (width, height) = Window.size()
  card = page.rect(".sheet").map(box => Card { left: box.x, bottom: box.y + box.height })
  Screen { width: F64(max(width, 1)), height: F64(max(height, 1)), card }
}

// This is none unless she's on the job. Between the thumbs, a long tip stands above the buttons.
fn current_gap() -> Gap? {
  if not game.is_on_the_job { return none }
  (top, bottom, tip) = (try page.rect(".top"), try page.rect(".bottom"), try page.rect(".tip"))
  Gap { top: top.y + top.height, bottom: min(bottom.y, tip.y) }
}

fn wanted_view(screen: Screen) -> Camera {
  slide = game.shift.job.slide
  match game.phase {
    :briefing | :judged => Camera.overview(screen, slide)
    :waiting | :working => Camera.following(screen, slide, game.shift.skater)
    :watching => Camera.framing(screen, dummies_to_watch()) else Camera.overview(screen, slide)
  }
}

fn cast() -> Cast {
  (slide, time) = (game.shift.job.slide, game.replay_time)
  if game.is_on_the_job {
    return Cast { skater: game.shift.skater, dummies: [], flagged: game.latest_rides }
  }

  // While the dummies ride, she watches from the far end of the mat.
  Cast {
    skater: Skater { place: slide.length() + 6500, facing: :back },
    dummies: game.runs.map(run => (run.ride.trousers, run.pose(slide, time))),
    flagged: game.runs.filter(run => run.has_ended(time)).map(run => run.ride),
  }
}

fn dummies_to_watch() -> List<(F64, F64)> {
  game.runs.filter(run => game.replay_time < run.curtain_time()).map(run => {
    pose = run.pose(game.shift.job.slide, game.replay_time)
    (pose.x, pose.y)
  })
}
