import test_tabs { becomes_true, role, wait }
import ./page_helpers {
  encloses, gauge, hold, open_game, open_on_phone, outcomes, polish_the_hump, start_game,
  start_night, window_of,
}
import ./paint/pixels { coats_colored, middle_of, plan_color }
import ./rules/helpers { after_ticks }
import ./rules/jobs { Job }
import ./rules/shift { Shift }
import ./rules/skater { Controls }

with test_tabs

test "the page opens on an evening sky" {
  tab = open_game()
  wait(300ms)
  sky = tab.color_at(role(:img, "The slide"), 5.0, 5.0)
  expect sky.a == 255 and sky.b > sky.r
}

test "README.md's first game passes the Tiddler, even if T comes a little early or late" {
  set_time_limit(120s)
  (tab, to_go) = (start_game(), each("11", "10", "9", "8", "7"))
  tab.set_frame_rate(20)
  tab.key_down("space")
  tab.key_down("right")
  expect becomes_true(5s, () => gauge(tab, "to-go") == to_go)
  tab.press("t")
  tab.click("Skip to the verdict")
  expect tab.is_visible("Open for riders!") and tab.is_visible(role(:img, "3 stars"))
  if to_go == "10" {
    expect outcomes(tab) == ["Arrived at 16.7 km/h", "Arrived at 12.5 km/h"]
  }
}

test "the clock waits for her first move" {
  tab = start_game()
  wait(3s)
  expect gauge(tab, "clock") == "1:00" and tab.is_visible("The clock waits until you move.")
  tab.press("space")
  wait(2500ms)
  expect gauge(tab, "clock") == "0:58" and tab.is_visible("Skate to the yellow chalk.")
}

test "a tap of Space gives the panel underfoot one coat" {
  tab = start_game()
  expect gauge(tab, "underfoot") == "Dull"
  for _ in 0..2 {
    tab.press("space")
    wait(200ms)
    expect gauge(tab, "underfoot") == "Buffed"
  }
}

test "she skates by the arrows or the letters, and is faster in a crouch" {
  (push, crouch) = each(("right", "down"), ("d", "s"))
  upright = start_game()
  hold(upright, push, 1500ms)
  upright_speed = gauge(upright, "speed").to_int() else panic("no speed shows")
  upright.close()
  crouched = start_game()
  crouched.key_down(crouch)
  hold(crouched, push, 1500ms)
  crouched_speed = gauge(crouched, "speed").to_int() else panic("no speed shows")
  expect 20 < upright_speed < crouched_speed - 5
}

test "the gauge gives her speed in km/h" {
  shift = after_ticks(Shift(Job(:tiddler)), Controls { push: :onward }, 240)
  tab = start_game()
  hold(tab, "right", 2s)
  shown = gauge(tab, "speed").to_float() else panic("no speed shows")

  // The page may be a frame ahead or behind.
  expect shown.is_near(shift.skater.speed * 3600.0 / 1000.0, 2.0)
}

test "she skates back by the arrow, the letter or the button, and the gauge has no minus sign" {
  tab = start_game()
  hold(tab, "right", 1s)
  match each("left", "a", "button") {
    "button" => tab.finger_down("Back", 10.0, 10.0)
    key => tab.key_down(key)
  }

  expect tab.attribute("Back", "aria-pressed") == "true"
  pushed_off = after_ticks(Shift(Job(:tiddler)), Controls { push: :onward }, 120)
  shift = after_ticks(pushed_off, Controls { push: :back }, 240)
  wait(2s)
  shown = gauge(tab, "speed").to_float() else panic("no speed shows")
  expect shift.skater.speed < -2.0 and shown.is_near(shift.skater.speed * -3.6, 2.0)
}

test "a skating key with Ctrl, Alt or Meta is left to the browser" {
  tab = start_game()
  for key in ["ctrl+s", "alt+d", "meta+a"] { tab.press(key) }
  expect tab.is_visible("The clock waits until you move.")
  tab.press("s")
  expect not tab.is_visible("The clock waits until you move.")
}

test "the clock keeps time at any frame rate" {
  set_time_limit(120s)
  tab = start_game()
  tab.resize(400, 300)
  tab.set_frame_rate(each(4, 70, 144))
  wait(250ms)
  tab.press("space")
  wait(700ms)
  expect gauge(tab, "clock") == "1:00"
  wait(550ms)
  expect gauge(tab, "clock") == "0:59"
}

test "the gauge names each coat underfoot" {
  tab = start_game()
  for name in ["Buffed", "Glossy", "Mirror", "Mirror"] {
    tab.press("space")
    wait(200ms)
    expect gauge(tab, "underfoot") == name

    // Going on to the next panel and back makes a new pass.
    hold(tab, "right", 600ms)
    hold(tab, "left", 1500ms)
  }
}

test "scuffing over the hump and back by the keys coats just the panels that she crosses" {
  tab = start_game()
  polish_the_hump(tab)
  colors = List.filled_by(22, panel => plan_color(tab, Job(:tiddler).slide, middle_of(panel), -2.0))
  expect colors.map(color => "{coats_colored(color)}").join("") == "0000000011122210000000"
}

test "two fingers work two buttons, and an interrupted touch lets go" {
  tab = start_game()
  tab.finger_down("Onward", 10.0, 10.0)
  tab.finger_down("Scuff", 10.0, 10.0, finger: 2)
  wait(300ms)
  expect gauge(tab, "underfoot") == "Buffed" and gauge(tab, "speed") != "0"
  tab.finger_up(finger: 2)
  expect tab.attribute("Scuff", "aria-pressed") == "false"
  expect tab.attribute("Onward", "aria-pressed") == "true"
  tab.cancel_touch()
  expect tab.attribute("Onward", "aria-pressed") == "false"
}

test "a mouse button that's let go away from its pad still lets go" {
  tab = start_game()
  tab.point_at("Crouch", 10.0, 10.0)
  tab.pointer_down()
  tab.point_at(role(:img, "The slide"), 450.0, 200.0)
  expect tab.attribute("Crouch", "aria-pressed") == "true"
  tab.pointer_up()
  expect tab.attribute("Crouch", "aria-pressed") == "false"
}

test "the controls fit on a phone, either way up" {
  (width, height) = each((360, 700), (800, 370))
  (tab, window) = (open_on_phone(width, height), window_of(width, height))
  expect ["Start the shift", "How to play"].all(label => encloses(window, tab.bounding_box(label)))
  tab.tap("Start the shift")
  labels = ["Back", "Onward", "Crouch", "Scuff", "Whistle", "Pause"]
  expect labels.all(label => encloses(window, tab.bounding_box(label)))
}

test "pressing things at random breaks nothing" {
  set_time_limit(120s)
  tab = if each(false, true) { start_night(:tiddler) } else { start_game() }
  tab.set_frame_rate(1)
  tab.run_random_steps(60)
}
