import ./rules/jobs { Job, JobName }

test "an overview shows the whole slide on any screen" {
  (width, height) = each((1280.0, 720.0), (390.0, 800.0), (800.0, 390.0))
  (screen, slide) = (Screen { width, height }, Job(each(JobName.all)).slide)
  camera = Camera.overview(screen, slide)
  (left, right) = camera.edges(screen)
  expect left < 0.0 and right > meters(slide.length()) + mat_length
  expect camera.screen_y(screen, slide.height(0.0) + 2.0) > 0.0
  expect camera.screen_y(screen, sea_level) < height
}
