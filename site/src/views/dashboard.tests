import test_tabs { css, wait }
import ../page_helpers {
  gauge, load_save, open_on_phone, scuff_onward, starred_save, outcomes, pick, polish_exactly,
  start_game, start_night, tip_on, whistle_and_skip,
}
import ../rules/helpers { chalked, chalked_and, mirrored }
import ../rules/jobs { Job }

with test_tabs

test "just the chalk's coats are good news" {
  set_time_limit(120s)
  tab = start_game()
  polish_exactly(tab, :tiddler, chalked(Job(:tiddler)))
  expect tip_on(tab) == "That's all the chalk. Blow the whistle!"
  expect tab.count(css(".is-good-news")) == 1
  whistle_and_skip(tab)
  expect outcomes(tab) == ["Arrived at 15.8 km/h", "Arrived at 11.8 km/h"]
}

test "extra coats aren't good news, even on a slide that will pass" {
  set_time_limit(120s)
  tab = start_game()
  polish_exactly(tab, :tiddler, chalked_and(Job(:tiddler), [6, 7]))
  expect tip_on(tab) == "That's all the chalk, and 2 coats extra. Fingers crossed!"
  expect tab.count(css(".is-good-news")) == 0
  whistle_and_skip(tab)
  expect outcomes(tab) == ["Arrived at 17.7 km/h", "Arrived at 14.4 km/h"]
  expect tab.is_visible("Open for riders!")
}

test "on a small phone, either way up, his count of extra coats shows whole and covers no button" {
  set_time_limit(180s)
  tab = open_on_phone(320, 568)
  pick(tab, :camel)
  tab.tap("Start the shift")
  polish_exactly(tab, :camel, mirrored(Job(:camel)))
  for (width, height) in [(320, 568), (320, 400), (568, 320), (667, 320)] {
    tab.resize(width, height)
    wait(250ms)
    expect tip_on(tab) == "That's all the chalk, and 20 coats extra. Fingers crossed!"
    tip = tab.bounding_box(css(".tip"))
    expect 0.0 <= tip.x and tip.x + tip.width <= F64(width)
    expect 0.0 <= tip.y and tip.y + tip.height <= F64(height)
    expect not tab.overflows_horizontally(css(".tip"))
    buttons = tab.bounding_boxes(css("button"))
    expect buttons.size == 6 and not buttons.any(button => button.overlaps(tip))
  }

  whistle_and_skip(tab)
  expect outcomes(tab) == ["Too fast, at 22.4 km/h", "Arrived at 20.1 km/h", "Arrived at 16.9 km/h"]
  expect tab.is_visible("Too slick")
}

test "scuffing down the Tiddler at night takes the gauge from 8 to 0, and the foreman says so" {
  set_time_limit(120s)
  tab = start_night(:tiddler)
  expect gauge(tab, "clock") == "1:00" and tip_on(tab) == "The clock waits until you move."
  var readings: List<Text> = [gauge(tab, "tin")]
  tab.key_down("space")
  tab.key_down("right")
  for _ in 0..60 {
    wait(100ms)
    left = gauge(tab, "tin")
    if readings.last() != some(left) { readings.push(left) }
    expect tip_on(tab)
      == if left == "0" {
        "The tin's empty. Blow the whistle!"
      } else {
        "A coat does most in a dip."
      }
  }

  expect readings.join(" ") == "8 7 6 5 4 3 2 1 0"
  expect gauge(tab, "underfoot") == "Dull" and tab.count(css(".is-good-news")) == 0
  tab.click("Pause")
  tab.click("Back to work")
  expect tip_on(tab) == "The clock waits until you move."
}

test "on a small phone, either way up, the tin's gauge and tip show whole and cover no button" {
  set_time_limit(120s)
  (width, height) = each((320, 568), (568, 320))
  tab = open_on_phone(width, height)
  load_save(tab, starred_save)
  pick(tab, :camel)
  tab.tap("Night shift")
  for (left, tip) in [
    ("14", "The clock waits until you move."),
    ("0", "The tin's empty. Blow the whistle!"),
  ] {
    if left == "0" { scuff_onward(tab, 6s) }
    expect gauge(tab, "tin") == left and tip_on(tab) == tip
    boxes = tab.bounding_boxes(css(".tin, .tip, .plan, button"))
    expect boxes.size == 9
    for box in boxes {
      expect 0.0 <= box.x and box.x + box.width <= F64(width)
      expect 0.0 <= box.y and box.y + box.height <= F64(height)
      expect boxes.count(other => other.overlaps(box)) == 1
    }
  }
}
