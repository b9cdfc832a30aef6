import random
import test_tabs { BoundingBox, BrowserTab, css, wait }
import ../camera { mat_length }
import ../page_helpers {
  encloses, hold, load_save, many_windows, moons_on_tabs, open_game, open_on_phone, pick,
  polish_patches, starred_save, tip_on, whistle_and_skip,
}
import ../paint/dummy { cloth_color }
import ../paint/pixels { hex_at, pixel_of, scene_color, screen_with_card }
import ../replay { Run }
import ../rules/helpers { after_ticks, at_par, coated }
import ../rules/jobs { Job, JobName }
import ../rules/shift { Shift }
import ../rules/skater { Controls, Direction }
import ../rules/slide { Slide, meters, panel_length }

with test_tabs

// Searches a band of the picture to the left of the card, without asking the camera where to look.
fn shows_beside_the_card(tab: BrowserTab, color: Str, top: Int, bottom: Int) -> Bool {
  columns = tab.bounding_box(css(".sheet")).x.to_int_clamped(0, 1000) / 4
  for column in reverse 0..columns {
    for y in top..bottom by 4 {
      if hex_at(tab, "The slide", F64(column * 4), F64(y)) == color { return true }
    }
  }

  false
}

test "on a phone, the leading dummy rides where the card doesn't hide it" {
  set_time_limit(120s)
  tab = open_on_phone(667, 320)
  tab.tap("Start the shift")
  tab.tap("Whistle")
  wait(3s)
  expect shows_beside_the_card(tab, cloth_color(:denim), 120, 240)
}

test "on a phone, the first screen shows the slide as far as its green mat" {
  set_time_limit(120s)
  tab = open_on_phone(667, 320)
  wait(2s)
  expect shows_beside_the_card(tab, "#39b3a3", 220, 300)
}

// A window with the card that it's showing now.
data Layout { screen: Screen, card: BoundingBox }

fn layout_of(tab: BrowserTab) -> Layout {
  Layout { screen: screen_with_card(tab), card: tab.bounding_box(css(".sheet")) }
}

fn Layout.shows(self, camera: Camera, point: (F64, F64)) -> Bool {
  (x, y) = pixel_of(@screen, camera, point)
  0.0 <= x <= @screen.width
    and 0.0 <= y <= @screen.height
    and not @card.overlaps(BoundingBox { x, y, width: 1.0, height: 1.0 })
}

// A flag is 2 m tall, and the top of the speed sign is 4.7 m above the finish.
fn expect_the_whole_slide(layout: Layout, slide: Slide) {
  (camera, finish) = (Camera.overview(layout.screen, slide), meters(slide.length()))
  for x in List.filled_by(101, i => (finish + mat_length) * F64(i) / 100.0) {
    expect [0.0, 2.0].all(above => layout.shows(camera, (x, slide.height(x) + above)))
  }

  expect layout.shows(camera, (finish, 4.7))

  // It hasn't been shrunk to a speck to get there.
  expect camera.scale * finish > layout.screen.width / 5.0
}

// The camera lags behind, as it does on the page. A dummy is 1.6 m tall as it sits.
fn expect_every_dummy(layout: Layout, job: Job, coats: fn(Int) -> Int) {
  rides = job.send_dummies(coated(job.slide, coats))
  runs = List.filled_by(rides.size, order => Run(job.slide, rides[order], order))
  var camera = Camera.following(layout.screen, job.slide, Skater {}), time = 0.0
  loop {
    time += 0.13
    poses = runs.filter(run => time < run.curtain_time()).map(run => run.pose(job.slide, time))
    wanted = Camera.framing(layout.screen, poses.map(pose => (pose.x, pose.y))) else return
    camera.approach(wanted, 0.1)
    if time < 1.1 { continue }
    for pose in poses {
      expect [0.0, 1.6].all(above => layout.shows(camera, (pose.x, pose.y + above)))
    }

    expect camera.scale > 3.0
  }
}

const windows = [
  (320, 568), (390, 664), (568, 320), (667, 320), (844, 340), (900, 540), (768, 950), (1280, 650),
]

test "in any window, no card hides a dummy that's riding, or any part of the whole slide" {
  set_time_limit(180s)
  (width, height) = each(windows)
  tab = open_on_phone(width, height)
  for name in JobName.all {
    job = Job(name)
    pick(tab, name)
    expect_the_whole_slide(layout_of(tab), job.slide)
    tab.tap("Start the shift")
    tab.tap("Whistle")
    riding = layout_of(tab)
    expect_every_dummy(riding, job, panel => job.coats_wanted(panel))
    for coats in 0..=3 { expect_every_dummy(riding, job, _ => coats) }
    tab.tap("Skip to the verdict")
    expect_the_whole_slide(layout_of(tab), job.slide)
    tab.tap("All slides")
  }
}

// Every line and button is inside the card, with no scrolling, and the card is clear of the slide.
fn expect_it_all_to_fit(tab: BrowserTab, slide: Slide) {
  layout = layout_of(tab)
  expect encloses(tab.bounding_box(css(".scene")), layout.card)
  for box in tab.bounding_boxes(css(".sheet p, .sheet li, .sheet button, .score strong, .moon")) {
    if box.width > 0.0 { expect encloses(layout.card, box) }
  }

  expect not tab.overflows_horizontally(css(".sheet"))
  expect_the_whole_slide(layout, slide)
}

test "in any window, orders that offer a night and a night's verdict fit, and hide none of the slide" {
  set_time_limit(180s)
  (width, height) = each(windows)
  tab = open_on_phone(width, height)
  load_save(tab, starred_save)
  for name in JobName.all {
    pick(tab, name)
    expect_it_all_to_fit(tab, Job(name).slide)
    tab.tap("Night shift")
    whistle_and_skip(tab)
    expect_it_all_to_fit(tab, Job(name).slide)
    tab.tap("All slides")
  }
}

test "the longest report, of par on the Leviathan, fits any window, as do its record and moon" {
  set_time_limit(240s)
  (tab, slide) = (open_on_phone(320, 568), Job(:leviathan).slide)
  load_save(tab, starred_save)
  pick(tab, :leviathan)
  tab.tap("Night shift")
  polish_patches(tab, :leviathan, at_par(:leviathan))
  whistle_and_skip(tab)
  expect tab.is_visible("28 coats used · par 28") and tab.is_visible("New record!")
  expect tab.texts(css(".hump-speeds b")) == ["6.2, 8.0, 7.8, 9.5"]
  for (width, height) in windows {
    tab.resize(width, height)
    expect_it_all_to_fit(tab, slide)
  }

  tab.tap("All slides")
  for (width, height) in windows {
    tab.resize(width, height)
    expect moons_on_tabs(tab) == [6]
    expect_it_all_to_fit(tab, slide)
  }
}

// A window with all that lies over the picture while she works.
data Dashboard { screen: Screen, gap: Gap, parts: List<BoundingBox> }

fn dashboard_of(tab: BrowserTab) -> Dashboard {
  [scene, top, bottom, tip] =
    tab.bounding_boxes(css(".scene, .top, .bottom, .tip")) else panic("she isn't on the job")
  Dashboard {
    screen: Screen { width: scene.width, height: scene.height },
    gap: Gap { top: top.y + top.height, bottom: min(bottom.y, tip.y) },
    parts: tab.bounding_boxes(css(".panel, button, [role=alert], [role=status]")),
  }
}

// Moves the camera on by a frame, as the page does.
fn Dashboard.follow(self, edit camera: Camera, slide: Slide, skater: Skater, seconds: F64) {
  camera.approach(Camera.following(@screen, slide, skater), seconds)
  camera.keep_in_view(@screen, @gap, slide, skater)
}

fn Dashboard.holds(self, box: BoundingBox) -> Bool {
  encloses(BoundingBox { x: 0.0, y: 0.0, width: @screen.width, height: @screen.height }, box)
}

// She's 2.45 m tall, and reaches less than 2 m to either side. A panel's bulbs are in a rail that
// ends 1.05 m below it.
fn Dashboard.shows_her(self, camera: Camera, slide: Slide, skater: Skater) -> Bool {
  start = skater.place / panel_length * panel_length
  lowest = min(slide.height(meters(start)), slide.height(meters(start + panel_length))) - 1.05
  (left, top) = pixel_of(@screen, camera, (skater.x() - 2.0, skater.height(slide) + 2.45))
  (right, bottom) = pixel_of(@screen, camera, (skater.x() + 2.0, lowest))
  box = BoundingBox { x: left, y: top, width: right - left, height: bottom - top }
  @holds(box) and not @parts.any(part => part.overlaps(box))
}

// Whether the page has painted her dungarees where this camera would put them.
fn is_painted(tab: BrowserTab, screen: Screen, camera: Camera, shift: Shift) -> Bool {
  (skater, slide) = (shift.skater, shift.job.slide)
  tilt = slide.contour(skater.x()).gradient.atan()
  [0.95, 1.1, 0.8].any(up => {
    across = tilt * 0.375
    x = skater.x() + across * tilt.cos() - up * tilt.sin()
    y = skater.height(slide) + across * tilt.sin() + up * tilt.cos()
    scene_color(tab, screen, camera, (x, y)) == "#23c4b0"
  })
}

test "on a small phone, she and her panel are in view from the top to the end" {
  set_time_limit(180s)
  (width, height) = each((568, 320), (592, 336), (320, 568))
  (name, is_night) = each((JobName.tiddler, false), (JobName.leviathan, true))
  tab = open_on_phone(width, height)
  load_save(tab, starred_save)
  pick(tab, name)
  tab.tap(if is_night { "Night shift" } else { "Start the shift" })
  tab.set_frame_rate(8)
  wait(3s)

  // The gauges, the plan, the tip and six buttons.
  dashboard = dashboard_of(tab)
  expect dashboard.parts.size == 9 and tab.bounding_box(css(".plan canvas")).width > 150.0
  for part in dashboard.parts {
    expect dashboard.holds(part) and dashboard.parts.count(other => other.overlaps(part)) == 1
  }

  // This shift and camera keep in step with the page's.
  (screen, slide) = (dashboard.screen, Job(name).slide)
  var model = Shift(Job(name)), camera = Camera.following(screen, slide, Skater {})
  tab.key_down("right")
  while model.skater.place < slide.length() - panel_length {
    now = dashboard_of(tab)
    now.follow(edit camera, slide, model.skater, 0.125)
    expect now.shows_her(camera, slide, model.skater)
    if model.skater.posture == :upright { expect is_painted(tab, screen, camera, model) }
    wait(125ms)
    model = after_ticks(model, Controls { push: :onward }, 15)
  }

  // Starting over takes her back to the top, and she's in view in the very first frame.
  dashboard_of(tab).follow(edit camera, slide, model.skater, 0.125)
  tab.key_up("right")
  tab.tap("Pause")
  tab.tap("Start over")
  dashboard.follow(edit camera, slide, Skater {}, 0.0)
  expect dashboard.shows_her(camera, slide, Skater {})
  expect is_painted(tab, screen, camera, Shift(Job(name)))
}

// Where she is at each frame of some wild skating, on a slide with any number of coats.
fn skate_at_random(slide: Slide, seed: Int) -> List<Skater> {
  var rng = random.new(seed), skater = Skater {}, track = List<Skater>()
  coats = rng.below(4)
  surface = coated(slide, _ => coats)
  for turn in 0..16 {
    way: Direction = if rng.chance(if turn < 10 { 0.85 } else { 0.2 }) { :onward } else { :back }
    controls = Controls { push: way, is_crouching: rng.chance(0.5) }
    for _ in 0..20 {
      for _ in 0..12 { skater.advance(slide, surface, controls) }
      track.push(skater)
    }
  }

  track
}

// The camera comes from the whole slide as work starts, and from anywhere on starting over.
fn expect_her_in_view(dashboard: Dashboard, slide: Slide, track: [Skater]) {
  screen = dashboard.screen
  at_the_end = Camera.following(screen, slide, Skater { place: slide.length() - 500 })
  for (first, frames) in [(Camera.overview(screen, slide), track.size), (at_the_end, 20)] {
    var camera = copy first
    for skater in track[..frames] {
      dashboard.follow(edit camera, slide, skater, 0.1)
      if skater.posture is :airborne(_, _) { continue }
      expect dashboard.shows_her(camera, slide, skater)
    }

    // She hasn't been shrunk to a speck to get there.
    expect camera.scale > 16.0
  }
}

test "in any window, however she skates, nothing covers her or her panel" {
  set_time_limit(240s)
  tab = if each(true, false) { open_on_phone(320, 568) } else { open_game() }
  tab.set_frame_rate(4)
  tab.click("Start the shift")

  // His longest line takes the most room.
  tab.key_down("space")
  hold(tab, "right", 6s)
  hold(tab, "left", 9s)
  expect tip_on(tab).ends_with("coats extra. Fingers crossed!")

  // Switching the sound with the storage full brings up a notice and its button.
  has_notice = each(false, true)
  tab.set_storage_full(true)
  if has_notice { tab.press("m") }
  slides = JobName.all.map(name => Job(name).slide)
  for i, (width, height) in many_windows() {
    tab.resize(width, height)
    dashboard = dashboard_of(tab)
    expect dashboard.parts.size == if has_notice { 11 } else { 9 }
    expect dashboard.parts.all(part => dashboard.holds(part))
    for j, slide in slides {
      expect_her_in_view(dashboard, slide, skate_at_random(slide, i * 6 + j))
    }
  }
}
