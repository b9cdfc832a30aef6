// The cards fit their windows, and hide neither the slide nor a dummy that's riding.
import test_tabs { BoundingBox, BrowserTab, css, wait }
import ../camera { Camera, Screen, mat_length }
import ../page_helpers {
  encloses, load_save, moons_on_tabs, open_on_phone, pick, polish_patches, starred_save,
  whistle_and_skip,
}
import ../paint/dummy { cloth_color }
import ../paint/pixels { hex_at, pixel_of, screen_with_card }
import ../replay { Run }
import ../rules/helpers { at_par, coated }
import ../rules/jobs { Job, JobName }
import ../rules/skater { Skater }
import ../rules/slide { Slide, meters }

with test_tabs

// Searches a band of the picture to the left of the card, without asking the camera where to look.
fn shows_beside_the_card(tab: BrowserTab, color: Str, top: Int, bottom: Int) -> Bool {
  columns = tab.bounding_box(css(".sheet")).x.to_int_clamped(0, 1000) / 4
  for column in reverse 0..columns {
    for y in top..bottom by 4 {
      if hex_at(tab, "The slide", F64(column * 4), F64(y)) == color { return true }
    }
  }

  false
}

test "on a phone, the leading dummy rides where the card doesn't hide it" {
  set_time_limit(120s)
  tab = open_on_phone(667, 320)
  tab.tap("Start the shift")
  tab.tap("Whistle")
  wait(3s)
  expect shows_beside_the_card(tab, cloth_color(:denim), 120, 240)
}

test "on a phone, the first screen shows the slide as far as its green mat" {
  set_time_limit(120s)
  tab = open_on_phone(667, 320)
  wait(2s)
  expect shows_beside_the_card(tab, "#39b3a3", 220, 300)
}

// A window with the card that it's showing now.
data Layout { screen: Screen, card: BoundingBox }

fn layout_of(tab: BrowserTab) -> Layout {
  Layout { screen: screen_with_card(tab), card: tab.bounding_box(css(".sheet")) }
}

fn Layout.shows(self, camera: Camera, point: (F64, F64)) -> Bool {
  (x, y) = pixel_of(@screen, camera, point)
  0.0 <= x <= @screen.width
    and 0.0 <= y <= @screen.height
    and not @card.overlaps(BoundingBox { x, y, width: 1.0, height: 1.0 })
}

// A flag is 2 m tall, and the top of the speed sign is 4.7 m above the finish.
fn expect_the_whole_slide(layout: Layout, slide: Slide) {
  (camera, finish) = (Camera.overview(layout.screen, slide), meters(slide.length()))
  for x in List.filled_by(101, i => (finish + mat_length) * F64(i) / 100.0) {
    expect [0.0, 2.0].all(above => layout.shows(camera, (x, slide.height(x) + above)))
  }

  expect layout.shows(camera, (finish, 4.7))

  // It hasn't been shrunk to a speck to get there.
  expect camera.scale * finish > layout.screen.width / 5.0
}

// The camera lags behind, as it does on the page. A dummy is 1.6 m tall as it sits.
fn expect_every_dummy(layout: Layout, job: Job, coats: fn(Int) -> Int) {
  rides = job.send_dummies(coated(job.slide, coats))
  runs = List.filled_by(rides.size, order => Run(job.slide, rides[order], order))
  var camera = Camera.following(layout.screen, job.slide, Skater {}), time = 0.0
  loop {
    time += 0.13
    poses = runs.filter(run => time < run.curtain_time()).map(run => run.pose(job.slide, time))
    wanted = Camera.framing(layout.screen, poses.map(pose => (pose.x, pose.y))) else return
    camera.approach(wanted, 0.1)
    if time < 1.1 { continue }
    for pose in poses {
      expect [0.0, 1.6].all(above => layout.shows(camera, (pose.x, pose.y + above)))
    }

    expect camera.scale > 3.0
  }
}

const windows = [
  (320, 568), (390, 664), (568, 320), (667, 320), (844, 340), (900, 540), (768, 950), (1280, 650),
]

test "in any window, no card hides a dummy that's riding, or any part of the whole slide" {
  set_time_limit(180s)
  (width, height) = each(windows)
  tab = open_on_phone(width, height)
  for name in JobName.all {
    job = Job(name)
    pick(tab, name)
    expect_the_whole_slide(layout_of(tab), job.slide)
    tab.tap("Start the shift")
    tab.tap("Whistle")
    riding = layout_of(tab)
    expect_every_dummy(riding, job, panel => job.coats_wanted(panel))
    for coats in 0..=3 { expect_every_dummy(riding, job, _ => coats) }
    tab.tap("Skip to the verdict")
    expect_the_whole_slide(layout_of(tab), job.slide)
    tab.tap("All slides")
  }
}

// Every line and button is inside the card, with no scrolling, and the card is clear of the slide.
fn expect_it_all_to_fit(tab: BrowserTab, slide: Slide) {
  layout = layout_of(tab)
  expect encloses(tab.bounding_box(css(".scene")), layout.card)
  for box in tab.bounding_boxes(css(".sheet p, .sheet li, .sheet button, .score strong, .moon")) {
    if box.width > 0.0 { expect encloses(layout.card, box) }
  }

  expect not tab.overflows_horizontally(css(".sheet"))
  expect_the_whole_slide(layout, slide)
}

test "in any window, orders that offer a night and a night's verdict fit, and hide none of the slide" {
  set_time_limit(180s)
  (width, height) = each(windows)
  tab = open_on_phone(width, height)
  load_save(tab, starred_save)
  for name in JobName.all {
    pick(tab, name)
    expect_it_all_to_fit(tab, Job(name).slide)
    tab.tap("Night shift")
    whistle_and_skip(tab)
    expect_it_all_to_fit(tab, Job(name).slide)
    tab.tap("All slides")
  }
}

test "the longest report, of par on the Leviathan, fits any window, as do its record and moon" {
  set_time_limit(240s)
  (tab, slide) = (open_on_phone(320, 568), Job(:leviathan).slide)
  load_save(tab, starred_save)
  pick(tab, :leviathan)
  tab.tap("Night shift")
  polish_patches(tab, :leviathan, at_par(:leviathan))
  whistle_and_skip(tab)
  expect tab.is_visible("28 coats used · par 28") and tab.is_visible("New record!")
  expect tab.texts(css(".hump-speeds b")) == ["6.2, 8.0, 7.8, 9.5"]
  for (width, height) in windows {
    tab.resize(width, height)
    expect_it_all_to_fit(tab, slide)
  }

  tab.tap("All slides")
  for (width, height) in windows {
    tab.resize(width, height)
    expect moons_on_tabs(tab) == [6]
    expect_it_all_to_fit(tab, slide)
  }
}
