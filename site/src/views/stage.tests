// Nothing covers the apprentice while she works. cards.tests has the rest of what the camera does.
import random
import test_tabs { BoundingBox, BrowserTab, css, wait }
import ../page_helpers {
  encloses, hold, load_save, many_windows, open_game, open_on_phone, pick, starred_save, tip_on,
}
import ../paint/pixels { pixel_of, scene_color }
import ../rules/helpers { after_ticks, coated }
import ../rules/jobs { Job, JobName }
import ../rules/shift { Shift }
import ../rules/skater { Controls, Direction }
import ../rules/slide { Slide, meters, panel_length }

with test_tabs

// A window with all that lies over the picture while she works.
data Dashboard { screen: Screen, gap: Gap, parts: List<BoundingBox> }

fn dashboard_of(tab: BrowserTab) -> Dashboard {
  [scene, top, bottom, tip] =
    tab.bounding_boxes(css(".scene, .top, .bottom, .tip")) else panic("she isn't on the job")
  Dashboard {
    screen: Screen { width: scene.width, height: scene.height },
    gap: Gap { top: top.y + top.height, bottom: min(bottom.y, tip.y) },
    parts: tab.bounding_boxes(css(".panel, button, [role=alert], [role=status]")),
  }
}

// Moves the camera on by a frame, as the page does.
fn Dashboard.follow(self, edit camera: Camera, slide: Slide, skater: Skater, seconds: F64) {
  camera.approach(Camera.following(@screen, slide, skater), seconds)
  camera.keep_in_view(@screen, @gap, slide, skater)
}

fn Dashboard.holds(self, box: BoundingBox) -> Bool {
  encloses(BoundingBox { x: 0.0, y: 0.0, width: @screen.width, height: @screen.height }, box)
}

// She's 2.45 m tall, and reaches less than 2 m to either side. A panel's bulbs are in a rail that
// ends 1.05 m below it.
fn Dashboard.shows_her(self, camera: Camera, slide: Slide, skater: Skater) -> Bool {
  start = skater.place / panel_length * panel_length
  lowest = min(slide.height(meters(start)), slide.height(meters(start + panel_length))) - 1.05
  (left, top) = pixel_of(@screen, camera, (skater.x() - 2.0, skater.height(slide) + 2.45))
  (right, bottom) = pixel_of(@screen, camera, (skater.x() + 2.0, lowest))
  box = BoundingBox { x: left, y: top, width: right - left, height: bottom - top }
  @holds(box) and not @parts.any(part => part.overlaps(box))
}

// Whether the page has painted her dungarees where this camera would put them.
fn is_painted(tab: BrowserTab, screen: Screen, camera: Camera, shift: Shift) -> Bool {
  (skater, slide) = (shift.skater, shift.job.slide)
  tilt = slide.contour(skater.x()).gradient.atan()
  [0.95, 1.1, 0.8].any(up => {
    across = tilt * 0.375
    x = skater.x() + across * tilt.cos() - up * tilt.sin()
    y = skater.height(slide) + across * tilt.sin() + up * tilt.cos()
    scene_color(tab, screen, camera, (x, y)) == "#23c4b0"
  })
}

test "on a small phone, she and her panel are in view from the top to the end" {
  set_time_limit(180s)
  (width, height) = each((568, 320), (592, 336), (320, 568))
  (name, is_night) = each((JobName.tiddler, false), (JobName.leviathan, true))
  tab = open_on_phone(width, height)
  load_save(tab, starred_save)
  pick(tab, name)
  tab.tap(if is_night { "Night shift" } else { "Start the shift" })
  tab.set_frame_rate(8)
  wait(3s)

  // The gauges, the plan, the tip and six buttons.
  dashboard = dashboard_of(tab)
  expect dashboard.parts.size == 9 and tab.bounding_box(css(".plan canvas")).width > 150.0
  for part in dashboard.parts {
    expect dashboard.holds(part) and dashboard.parts.count(other => other.overlaps(part)) == 1
  }

  // This shift and camera keep in step with the page's.
  (screen, slide) = (dashboard.screen, Job(name).slide)
  var model = Shift(Job(name)), camera = Camera.following(screen, slide, Skater {})
  tab.key_down("right")
  while model.skater.place < slide.length() - panel_length {
    now = dashboard_of(tab)
    now.follow(edit camera, slide, model.skater, 0.125)
    expect now.shows_her(camera, slide, model.skater)
    if model.skater.posture == :upright { expect is_painted(tab, screen, camera, model) }
    wait(125ms)
    model = after_ticks(model, Controls { push: :onward }, 15)
  }

  // Starting over takes her back to the top, and she's in view in the very first frame.
  dashboard_of(tab).follow(edit camera, slide, model.skater, 0.125)
  tab.key_up("right")
  tab.tap("Pause")
  tab.tap("Start over")
  dashboard.follow(edit camera, slide, Skater {}, 0.0)
  expect dashboard.shows_her(camera, slide, Skater {})
  expect is_painted(tab, screen, camera, Shift(Job(name)))
}

// Where she is at each frame of some wild skating, on a slide with any number of coats.
fn skate_at_random(slide: Slide, seed: Int) -> List<Skater> {
  var rng = random.new(seed), skater = Skater {}, track = List<Skater>()
  coats = rng.below(4)
  surface = coated(slide, _ => coats)
  for turn in 0..16 {
    way: Direction = if rng.chance(if turn < 10 { 0.85 } else { 0.2 }) { :onward } else { :back }
    controls = Controls { push: way, is_crouching: rng.chance(0.5) }
    for _ in 0..20 {
      for _ in 0..12 { skater.advance(slide, surface, controls) }
      track.push(skater)
    }
  }

  track
}

// The camera comes from the whole slide as work starts, and from anywhere on starting over.
fn expect_her_in_view(dashboard: Dashboard, slide: Slide, track: [Skater]) {
  screen = dashboard.screen
  at_the_end = Camera.following(screen, slide, Skater { place: slide.length() - 500 })
  for (first, frames) in [(Camera.overview(screen, slide), track.size), (at_the_end, 20)] {
    var camera = copy first
    for skater in track[..frames] {
      dashboard.follow(edit camera, slide, skater, 0.1)
      if skater.posture is :airborne(_, _) { continue }
      expect dashboard.shows_her(camera, slide, skater)
    }

    // She hasn't been shrunk to a speck to get there.
    expect camera.scale > 16.0
  }
}

test "in any window, however she skates, nothing covers her or her panel" {
  set_time_limit(240s)
  tab = if each(true, false) { open_on_phone(320, 568) } else { open_game() }
  tab.set_frame_rate(4)
  tab.click("Start the shift")

  // His longest line takes the most room.
  tab.key_down("space")
  hold(tab, "right", 6s)
  hold(tab, "left", 9s)
  expect tip_on(tab).ends_with("coats extra. Fingers crossed!")

  // Switching the sound with the storage full brings up a notice and its button.
  has_notice = each(false, true)
  tab.set_storage_full(true)
  if has_notice { tab.press("m") }
  slides = JobName.all.map(name => Job(name).slide)
  for i, (width, height) in many_windows() {
    tab.resize(width, height)
    dashboard = dashboard_of(tab)
    expect dashboard.parts.size == if has_notice { 11 } else { 9 }
    expect dashboard.parts.all(part => dashboard.holds(part))
    for j, slide in slides {
      expect_her_in_view(dashboard, slide, skate_at_random(slide, i * 6 + j))
    }
  }
}
