import ./rules/jobs { Job, JobName }

test "an overview shows the whole slide on any screen" {
  (width, height) = each((1280.0, 720.0), (390.0, 800.0), (800.0, 390.0))
  (screen, slide) = (Screen { width, height }, Job(each(JobName.all)).slide)
  camera = Camera.overview(screen, slide)
  (left, right) = camera.edges(screen)
  expect left < 0.0 and right > meters(slide.length()) + mat_length
  expect camera.screen_y(screen, slide.height(0.0) + 2.0) > 0.0
  expect camera.screen_y(screen, sea_level) < height
}

test "keeping her in view leaves the camera alone if she already is" {
  (screen, slide) = (Screen { width: 1280.0, height: 800.0 }, Job(:tiddler).slide)
  var camera = Camera.following(screen, slide, Skater {})
  camera.keep_in_view(screen, Gap { top: 90.0, bottom: 690.0 }, slide, Skater {})
  expect camera == Camera.following(screen, slide, Skater {})
}

test "in a window with no room to spare, she stays below the gauges at a size that can be seen" {
  (width, bottom) = each((400.0, 195.0), (400.0, 100.0), (1.0, 180.0))
  (screen, slide) = (Screen { width, height: 300.0 }, Job(:tiddler).slide)
  var camera = Camera.following(screen, slide, Skater {})
  camera.keep_in_view(screen, Gap { top: 180.0, bottom }, slide, Skater {})
  expect camera.scale == 10.0 and camera.screen_y(screen, slide.height(0.45) + 2.45) >= 180.0
}
