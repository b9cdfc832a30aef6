import test_tabs { BrowserTab, role, wait }
import ../page_helpers { hold, open_game, start_game, start_night, whistle_and_skip }
import ../rules/jobs { Job }
import ./pixels { hex_at, plan_color, scene_color }

with test_tabs

test "her slippers are drawn where she stands, on the slide and on the plan" {
  tab = start_game()
  wait(4s)
  (screen, slide) = (Screen { width: 900.0, height: 600.0 }, Job(:tiddler).slide)
  camera = Camera.following(screen, slide, Skater {})
  expect scene_color(tab, screen, camera, (0.72, slide.height(0.45) + 0.1)) == "#ff8fc7"
  expect plan_color(tab, Job(:tiddler).slide, 0.45, 12.0) == "#ff8fc7"
  hold(tab, "right", 1s)
  expect plan_color(tab, Job(:tiddler).slide, 0.45, 12.0) != "#ff8fc7"
}

// Down the right of the picture, from the top of the sky to just over the far shore.
fn sky_brightness(tab: BrowserTab) -> List<Int> {
  wait(2s)
  [8.0, 120.0, 200.0].map(y => {
    color = tab.color_at(role(:img, "The slide"), 895.0, y)
    color.r + color.g + color.b
  })
}

test "the sky is less than half as bright at night, until she's back at the orders" {
  day = sky_brightness(start_game())
  tab = start_night(:tiddler)
  working = sky_brightness(tab)
  whistle_and_skip(tab)
  judged = sky_brightness(tab)
  tab.click("All slides")
  orders = sky_brightness(tab)
  expect day.size.all_below(i => max(working[i], judged[i]) * 2 < min(day[i], orders[i]))
}

// The colors on a grid over the whole of a picture that's 568 by 320.
fn sample_the_picture(tab: BrowserTab) -> List<Text> {
  List.filled_by(71 * 40, i => hex_at(tab, "The slide", F64(i % 71 * 8), F64(i / 71 * 8)))
}

test "while the clock waits, the picture stands still just if the browser asks for reduced motion" {
  set_time_limit(120s)
  (tab, is_reduced) = (open_game(), each(true, false))
  tab.resize(568, 320)
  tab.set_reduced_motion(is_reduced)
  tab.click("Start the shift")
  wait(8s)  // The camera has to settle.
  before = sample_the_picture(tab)
  wait(3s)
  expect (sample_the_picture(tab) == before) == is_reduced
}
