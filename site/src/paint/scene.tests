import test_tabs { BrowserTab, role, wait }
import ../page_helpers {
  hold, open_game, polish_the_hump, start_game, start_night, whistle_and_skip,
}
import ../rules/jobs { Job }
import ./pixels {
  coats_colored, current_overview, hex_at, middle_of, plan_chalk_color, plan_color, scene_color,
}

with test_tabs

// The coats that `polish_the_hump` leaves on each panel.
const polished = "0000000011122210000000"

test "the plan shows the coats on every panel" {
  tab = start_game()
  polish_the_hump(tab)
  colors = List.filled_by(22, panel => plan_color(tab, Job(:tiddler).slide, middle_of(panel), -2.0))
  expect colors.map(color => "{coats_colored(color)}").join("") == polished
}

test "the slide lights a bulb for each coat, and a dummy that passed sits on the mat" {
  tab = start_game()
  polish_the_hump(tab)
  whistle_and_skip(tab)
  wait(4s)
  overview = current_overview(tab, :tiddler)
  lit = List.filled_by(22, panel => {
    [-0.4, 0.0, 0.4].count(bulb => overview.color(middle_of(panel) + bulb, -0.77) == "#fff6c2")
  })

  expect lit.map(count => "{count}").join("") == polished
  expect [5, 9, 12].map(panel => overview.color(middle_of(panel), -0.33))
    == ["#8b6f6b", "#d1833f", "#ffc23d"]

  // Denim has passed, and sits 4.8 m along the mat with its knee just beyond.
  expect overview.color(38.15, 0.33) == "#4f8cf0"
}

test "the plan shows the chalk, and a flag where denim stuck" {
  tab = start_game()
  wait(500ms)
  chalk = [5, 10, 15, 19].map(panel => plan_chalk_color(tab, Job(:tiddler).slide, panel))
  expect chalk == ["#9fdcff", "#ffd257", "#000000", "#9fdcff"]
  expect plan_color(tab, Job(:tiddler).slide, 18.3, 31.0) == "#4f8cf0"
}

test "a ring goes round each bulb that the chalk asks for" {
  tab = open_game()
  wait(3s)  // The camera has to settle after the window is resized.
  overview = current_overview(tab, :tiddler)

  // A ring is only a pixel wide, so this looks for its green, which the red around it lacks.
  has_ring = [-0.4, 0.0, 0.4].map(bulb => [0.11, 0.135, 0.16].any(radius => {
    green = overview.color(middle_of(11) + bulb, radius - 0.77)[3..5]
    green > "78"
  }))

  expect has_ring == [true, true, false]
}

test "her slippers are drawn where she stands, on the slide and on the plan" {
  tab = start_game()
  wait(4s)
  (screen, slide) = (Screen { width: 900.0, height: 600.0 }, Job(:tiddler).slide)
  camera = Camera.following(screen, slide, Skater {})
  expect scene_color(tab, screen, camera, (0.72, slide.height(0.45) + 0.1)) == "#ff8fc7"
  expect plan_color(tab, Job(:tiddler).slide, 0.45, 12.0) == "#ff8fc7"
  hold(tab, "right", 1s)
  expect plan_color(tab, Job(:tiddler).slide, 0.45, 12.0) != "#ff8fc7"
}

// Down the right of the picture, from the top of the sky to just over the far shore.
fn sky_brightness(tab: BrowserTab) -> List<Int> {
  wait(2s)
  [8.0, 120.0, 200.0].map(y => {
    color = tab.color_at(role(:img, "The slide"), 895.0, y)
    color.r + color.g + color.b
  })
}

test "the sky is less than half as bright at night, until she's back at the orders" {
  day = sky_brightness(start_game())
  tab = start_night(:tiddler)
  working = sky_brightness(tab)
  whistle_and_skip(tab)
  judged = sky_brightness(tab)
  tab.click("All slides")
  orders = sky_brightness(tab)
  expect day.size.all_below(i => max(working[i], judged[i]) * 2 < min(day[i], orders[i]))
}

// The colors on a grid over the whole of a picture that's 568 by 320.
fn sample_the_picture(tab: BrowserTab) -> List<Text> {
  List.filled_by(71 * 40, i => hex_at(tab, "The slide", F64(i % 71 * 8), F64(i / 71 * 8)))
}

test "while the clock waits, the picture stands still just if the browser asks for reduced motion" {
  set_time_limit(120s)
  (tab, is_reduced) = (open_game(), each(true, false))
  tab.resize(568, 320)
  tab.set_reduced_motion(is_reduced)
  tab.click("Start the shift")
  wait(8s)  // The camera has to settle.
  before = sample_the_picture(tab)
  wait(3s)
  expect (sample_the_picture(tab) == before) == is_reduced
}
