import test_tabs { BrowserTab, css, wait }
import ../page_helpers {
  encloses, gauge, load_save, open_on_phone, outcomes, pick, polish_exactly, polish_from,
  polish_patches, scuff_onward, starred_save, start_game, start_job, start_night, tip_on,
  whistle_and_skip, window_of,
}
import ../rules/helpers { after_ticks, chalked, chalked_and, mirrored, patched, work }
import ../rules/jobs { Job }
import ../rules/shift { Shift }
import ../rules/skater { Controls }

with test_tabs

test "just the chalk's coats are good news" {
  set_time_limit(120s)
  tab = start_game()
  polish_exactly(tab, :tiddler, chalked(Job(:tiddler)))
  expect tip_on(tab) == "That's all the chalk. Blow the whistle!"
  expect tab.count(css(".is-good-news")) == 1
  whistle_and_skip(tab)
  expect outcomes(tab) == ["Arrived at 15.8 km/h", "Arrived at 11.8 km/h"]
}

test "extra coats aren't good news, even on a slide that will pass" {
  set_time_limit(120s)
  tab = start_game()
  polish_exactly(tab, :tiddler, chalked_and(Job(:tiddler), [6, 7]))
  expect tip_on(tab) == "That's all the chalk, and 2 coats extra. Fingers crossed!"
  expect tab.count(css(".is-good-news")) == 0
  whistle_and_skip(tab)
  expect outcomes(tab) == ["Arrived at 17.7 km/h", "Arrived at 14.4 km/h"]
  expect tab.is_visible("Open for riders!")
}

test "on a small phone, either way up, his count of extra coats shows whole and covers no button" {
  set_time_limit(180s)
  tab = open_on_phone(320, 568)
  pick(tab, :camel)
  tab.tap("Start the shift")
  polish_exactly(tab, :camel, mirrored(Job(:camel)))
  for (width, height) in [(320, 568), (320, 400), (568, 320), (667, 320)] {
    tab.resize(width, height)
    wait(250ms)
    expect tip_on(tab) == "That's all the chalk, and 20 coats extra. Fingers crossed!"
    tip = tab.bounding_box(css(".tip"))
    expect encloses(window_of(width, height), tip)
    expect not tab.overflows_horizontally(css(".tip"))
    buttons = tab.bounding_boxes(css("button"))
    expect buttons.size == 6 and not buttons.any(button => button.overlaps(tip))
  }

  whistle_and_skip(tab)
  expect outcomes(tab) == ["Too fast, at 22.4 km/h", "Arrived at 20.1 km/h", "Arrived at 16.9 km/h"]
  expect tab.is_visible("Too slick")
}

test "scuffing down the Tiddler at night takes the gauge from 8 to 0, and the foreman says so" {
  set_time_limit(120s)
  tab = start_night(:tiddler)
  expect gauge(tab, "clock") == "1:00" and tip_on(tab) == "The clock waits until you move."
  var readings: List<Text> = [gauge(tab, "tin")]
  tab.key_down("space")
  tab.key_down("right")
  for _ in 0..60 {
    wait(100ms)
    left = gauge(tab, "tin")
    if readings.last() != some(left) { readings.push(left) }
    expect tip_on(tab)
      == if left == "0" {
        "The tin's empty. Blow the whistle!"
      } else {
        "A coat does most in a dip."
      }
  }

  expect readings.join(" ") == "8 7 6 5 4 3 2 1 0"
  expect gauge(tab, "underfoot") == "Dull" and tab.count(css(".is-good-news")) == 0
  tab.click("Pause")
  tab.click("Back to work")
  expect tip_on(tab) == "The clock waits until you move."
}

// This part, the tip, the plan and the six buttons are all in the window, and clear of each other.
fn expect_no_overlaps(tab: BrowserTab, part: Str, width: Int, height: Int) {
  boxes = tab.bounding_boxes(css("{part}, .tip, .plan, button"))
  expect boxes.size == 9
  for box in boxes {
    expect encloses(window_of(width, height), box)
    expect boxes.count(other => other.overlaps(box)) == 1
  }
}

test "on a small phone, either way up, the tin's gauge and tip show whole and cover no button" {
  set_time_limit(120s)
  (width, height) = each((320, 568), (568, 320))
  tab = open_on_phone(width, height)
  load_save(tab, starred_save)
  pick(tab, :camel)
  tab.tap("Night shift")
  for (left, tip) in [
    ("14", "The clock waits until you move."),
    ("0", "The tin's empty. Blow the whistle!"),
  ] {
    if left == "0" { scuff_onward(tab, 6s) }
    expect gauge(tab, "tin") == left and tip_on(tab) == tip
    expect_no_overlaps(tab, ".tin", width, height)
  }
}

test "the Tiddler's coats to go fall from 12 to 6, and on to 0 in a touch-up" {
  set_time_limit(180s)
  tab = start_game()
  expect tab.texts(css(".gauges dt")) == ["Time", "km/h", "Underfoot", "To go"]
  expect gauge(tab, "to-go") == "12" and tip_on(tab) == "The clock waits until you move."
  one_coat = patched(:tiddler, [(9, 14, 1)])
  polish_exactly(tab, :tiddler, one_coat)
  expect gauge(tab, "to-go") == "6"
  whistle_and_skip(tab)
  expect tab.is_visible("Not shiny enough")
  tab.click("Touch it up")
  expect gauge(tab, "to-go") == "6"

  var model = Shift(Job(:tiddler))
  work(edit model, one_coat)
  model.blow_whistle()
  model.touch_up()
  polish_from(tab, model, patched(:tiddler, [(9, 14, 2)]))
  expect gauge(tab, "to-go") == "0" and tip_on(tab) == "That's all the chalk. Blow the whistle!"
  whistle_and_skip(tab)
  expect outcomes(tab) == ["Arrived at 15.8 km/h", "Arrived at 11.8 km/h"]
  expect tab.count(css(".award .is-earned")) == 2
}

test "scuffing all the way down counts only panels 9 to 14, and starting over brings back 12" {
  set_time_limit(180s)
  tab = start_game()
  tab.set_frame_rate(8)
  wait(1s)
  tab.key_down("space")
  tab.key_down("right")

  // The gauge for each panel that she has got to, by a shift that keeps in step with the page's.
  var model = Shift(Job(:tiddler)), readings = Map<Int, Text>()
  while model.surface.total_coats() < 22 {
    model = after_ticks(model, Controls { push: :onward, is_scuffing: true }, 15)
    wait(125ms)
    readings[model.surface.total_coats()] = gauge(tab, "to-go")
  }

  expect readings.keys() == List.filled_by(22, i => i + 1)
  expect readings.values().join(" ") == "12 12 12 12 12 12 12 12 11 10 9 8 7 6 6 6 6 6 6 6 6 6"
  tab.key_up("right")
  tab.key_up("space")
  whistle_and_skip(tab)
  expect tab.is_visible("Too slick")
  tab.click("Start over")
  expect gauge(tab, "to-go") == "12"
}

test "three coats on half the yellow leave 6 to go, and the slide passes all the same" {
  set_time_limit(120s)
  tab = start_game()
  polish_patches(tab, :tiddler, [(9, 11, 3)])
  expect gauge(tab, "to-go") == "6"
  whistle_and_skip(tab)
  expect outcomes(tab) == ["Arrived at 14.7 km/h", "Arrived at 10.0 km/h"]
  expect tab.count(css(".award .is-earned")) == 3
}

test "with extra coats, the Camel's 19 to go still end at 0, in the usual color" {
  set_time_limit(180s)
  tab = start_job(:camel)
  classes = tab.attribute(css(".to-go"), "class")
  expect gauge(tab, "to-go") == "19"
  polish_patches(tab, :camel, [(9, 15, 2), (22, 27, 2)])
  expect gauge(tab, "to-go") == "0" and tab.attribute(css(".to-go"), "class") == classes
  expect tab.count(css(".is-urgent, .is-good-news")) == 0
  expect tip_on(tab) == "That's all the chalk, and 7 coats extra. Fingers crossed!"
}

test "one coat missed on the Sea Serpent leaves 1 to go" {
  set_time_limit(180s)
  tab = start_job(:sea_serpent)
  tab.resize(568, 320)
  var wanted = chalked(Job(:sea_serpent))
  wanted[33] -= 1
  polish_exactly(tab, :sea_serpent, wanted)
  expect gauge(tab, "to-go") == "1"
}

test "on a small phone, either way up, the coats to go show whole and cover no button" {
  set_time_limit(120s)
  (width, height) = each((320, 568), (568, 320), (667, 320))
  tab = open_on_phone(width, height)
  pick(tab, :sea_serpent)
  tab.tap("Start the shift")
  expect gauge(tab, "to-go") == "36"
  expect_no_overlaps(tab, ".gauges", width, height)

  // The label takes one line, so the number is level with the clock's.
  expect tab.bounding_box(css(".to-go dd")).y == tab.bounding_box(css(".clock dd")).y
  expect not [".gauges", ".to-go"].any(part => tab.overflows_horizontally(css(part)))
}

test "a night has the tin's gauge, and the day after it has the coats to go" {
  tab = start_night(:tiddler)
  expect tab.texts(css(".gauges dt")) == ["Time", "km/h", "Underfoot", "Tin"]
  expect gauge(tab, "tin") == "8"
  tab.click("Pause")
  tab.click("All slides")
  tab.click("Start the shift")
  expect tab.texts(css(".gauges dt")) == ["Time", "km/h", "Underfoot", "To go"]
  expect gauge(tab, "to-go") == "12"
}

test "the slides that hide their coats have no gauge to give them away" {
  tab = start_job(each(:kraken, :leviathan))
  expect tab.texts(css(".gauges dt")) == ["Time", "km/h", "Underfoot"]
}

// test/gauge-colors.mjs checks the color that this class gives.
fn warns(tab: BrowserTab, name: Str) -> Bool { tab.is_visible(css(".{name}.is-urgent")) }

test "the clock warns from 0:10, and a touch-up's 0:30 doesn't" {
  set_time_limit(120s)
  tab = start_job(:camel)
  tab.set_frame_rate(4)
  tab.press("left")
  wait(34500ms)
  expect gauge(tab, "clock") == "0:11" and not warns(tab, "clock")
  wait(1s)
  expect gauge(tab, "clock") == "0:10" and warns(tab, "clock")
  whistle_and_skip(tab)
  tab.click("Touch it up")
  expect gauge(tab, "clock") == "0:30" and not warns(tab, "clock")
}

test "the tin's gauge warns at 0, and not at 1" {
  set_time_limit(120s)
  (last_panel, left, is_warning) = each((7, "1", false), (8, "0", true))
  tab = start_night(:tiddler)
  polish_patches(tab, :tiddler, [(1, last_panel, 1)])
  expect gauge(tab, "tin") == left and warns(tab, "tin") == is_warning
}

test "Scuff answers the left mouse button, and not the right" {
  tab = start_game()
  tab.right_click("Scuff")
  wait(2s)
  expect gauge(tab, "clock") == "1:00" and gauge(tab, "underfoot") == "Dull"
  expect tab.attribute("Scuff", "aria-pressed") == "false"
  expect tip_on(tab) == "The clock waits until you move."
  tab.click("Scuff")
  wait(200ms)
  expect gauge(tab, "underfoot") == "Buffed"
}
