// Puts the whole picture together, from the back to the front.
import browser
import ../camera { Camera, Screen }
import ../replay { Pose }
import ../rules/ride { Ride, Trousers }
import ../rules/shift { Shift }
import ../rules/skater { Skater }
import ../rules/slide { Slide, meters }
import ../sparks
import ./apprentice
import ./backdrop
import ./chute
import ./dummy
import ./flags
import ./humps
import ./pen { Pen, moved, twinkle }
import ./pier

// Who's in the picture, and the rides whose endings are flagged.
pub data Cast { skater: Skater, dummies: List<(Trousers, Pose)>, flagged: List<Ride> }

pub fn draw(pen: Pen, screen: Screen, camera: Camera, shift: Shift, cast: Cast, time: F64) {
  // The sign, the chalk and the polish are this shift's own.
  claim pier.draw(job: shift.job) called
  claim chute.draw(job: shift.job, surface: shift.surface) called

  fit(pen, screen)
  backdrop.draw(pen, screen, camera, shift.is_night(), time)
  moved(pen, (screen.width / 2.0, screen.height / 2.0), () => {
    pen.scale(camera.scale, -camera.scale)
    pen.translate(-camera.x, -camera.y)
    (left, right) = camera.edges(screen)
    pier.draw(pen, shift.job, left, right, time)
    chute.draw(pen, shift.job, shift.surface, left, right, time)
    humps.draw(pen, shift.job.slide)
    people(pen, shift.job.slide, cast, time)
    for spark in sparks.all {
      size = spark.size * min(spark.seconds_left * 2.5, 1.0)
      twinkle(pen, "hsl({spark.hue} 100% 80%)", (spark.x, spark.y), size)
    }
  })
}

fn people(pen: Pen, slide: Slide, cast: Cast, time: F64) {
  flags.draw(pen, cast.flagged, x => (x, slide.height(x) + 0.2))
  if cast.dummies.is_empty() { pier.bumpers(pen, slide) }
  dummy.foreman(pen, meters(slide.length()) + 1.9, time)
  apprentice.draw(pen, slide, cast.skater, time)
  for (trousers, pose) in cast.dummies { dummy.draw(pen, trousers, pose, time) }
}

// Gives the canvas a pixel for each of the screen's, up to two to a CSS pixel.
fn fit(pen: Pen, screen: Screen) {
  (canvas, density) = (pen.canvas, min(window.device_pixel_ratio, 2.0))
  width = (screen.width * density).to_int_clamped(1, 8192)
  height = (screen.height * density).to_int_clamped(1, 8192)
  if canvas.width != width { canvas.width = width }
  if canvas.height != height { canvas.height = height }
  pen.set_transform(F64(width) / screen.width, 0, 0, F64(height) / screen.height, 0, 0)
  pen.line_cap = :round
  pen.line_join = :round
}
