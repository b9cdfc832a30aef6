import test_tabs { BrowserTab, css, role, wait }
import ./page_helpers { gauge, load_save, open_on_phone, outline, pick, starred_save, tip_on }
import ./rules/jobs { JobName }

with test_tabs

fn start_on_phone(width: Int, height: Int) -> BrowserTab {
  tab = open_on_phone(width, height)
  tab.tap("Start the shift")
  tab
}

// The thumb is finger 1.
fn hold_with_thumb(tab: BrowserTab, pad: Str) { tab.finger_down(pad, 20.0, 20.0) }

fn tap_with_finger(tab: BrowserTab, button: Str) {
  tab.finger_down(button, 15.0, 15.0, finger: 2)
  tab.finger_up(finger: 2)
}

test "Pause answers a finger while a thumb holds Onward, and lifting the thumb does nothing" {
  set_time_limit(120s)
  (width, height) = each((390, 664), (844, 340))
  tab = start_on_phone(width, height)
  hold_with_thumb(tab, "Onward")
  wait(1250ms)
  tap_with_finger(tab, "Pause")
  expect tab.is_visible(role(:dialog, "Paused"))
  tab.finger_up()
  wait(1s)
  expect tab.is_visible(role(:dialog, "Paused"))
  tab.tap("Back to work")
  wait(2s)
  expect tab.attribute("Onward", "aria-pressed") == "false"
  expect gauge(tab, "clock") == "0:59" and tip_on(tab) == "The clock waits until you move."
}

test "Whistle answers a finger while a thumb holds Onward, and lifting the thumb skips nothing" {
  set_time_limit(120s)
  (width, height) = each((390, 664), (844, 340))
  tab = start_on_phone(width, height)
  hold_with_thumb(tab, "Onward")
  wait(1s)
  tap_with_finger(tab, "Whistle")
  expect tab.is_visible("Here they come…")
  tab.finger_up()
  wait(500ms)
  expect tab.is_visible("Here they come…")
  tab.tap("Skip to the verdict")
  expect tab.is_visible("Not shiny enough") and tab.is_visible("The Tiddler · whistle 1 of 3")
}

test "a finger that slides off Whistle blows no whistle, with or without a thumb on Onward" {
  set_time_limit(120s)
  (width, height) = each((390, 664), (844, 340))
  tab = start_on_phone(width, height)
  if each(true, false) { hold_with_thumb(tab, "Onward") }
  tab.finger_down("Whistle", 15.0, 15.0, finger: 2)
  tab.finger_move("Whistle", 15.0, 130.0, finger: 2)
  tab.finger_up(finger: 2)
  wait(500ms)
  expect tab.is_visible("Whistle") and tab.count(css(".report")) == 0
}

// When the thumb is down, as the finger taps.
type Overlap = around_the_tap | lands_midway | lifts_midway | all_along

// This goes through every screen, and presses each button that doesn't need a pass.
const tour = [
  "How to play", "Sound", "Got it", "The Camel 0 stars", "Start the shift", "Pause", "Sound",
  "Back to work", "Whistle", "Skip to the verdict", "Touch it up", "Whistle", "Skip to the verdict",
  "Start over", "Pause", "Start over", "Pause", "All slides",
]

// On a skating button if there's one in reach, and otherwise on the heading.
fn rest_thumb(tab: BrowserTab, pad: Str) {
  if tab.is_visible(role(:dialog)) {
    tab.finger_down(css("dialog h2"), 5.0, 5.0)
  } else if tab.is_visible(css(".pads")) {
    hold_with_thumb(tab, pad)
  } else {
    tab.finger_down(css("h2"), 5.0, 5.0)
  }
}

test "every button does what it does for a lone finger, once, whenever a thumb is down too" {
  set_time_limit(180s)
  lone = open_on_phone(390, 664)
  wanted = tour.map(button => {
    lone.tap(button)
    outline(lone)
  })

  lone.store(:local, "muted", none)
  lone.close()
  (tab, overlap) = (open_on_phone(390, 664), each(Overlap.all))
  if overlap == :all_along { rest_thumb(tab, "") }
  for step, button in tour {
    pad = ["Back", "Onward", "Crouch", "Scuff"][step % 4]
    if overlap is :around_the_tap | :lifts_midway { rest_thumb(tab, pad) }
    tab.finger_down(button, 15.0, 15.0, finger: 2)
    if overlap == :lands_midway { rest_thumb(tab, pad) }
    if overlap == :lifts_midway { tab.finger_up() }
    tab.finger_up(finger: 2)
    if overlap is :around_the_tap | :lands_midway { tab.finger_up() }
    expect outline(tab) == wanted[step]
  }
}

test "a thumb that rests on Whistle blows none as it lifts, once the game has been paused" {
  set_time_limit(120s)
  tab = start_on_phone(390, 664)
  tab.finger_down("Whistle", 15.0, 15.0)
  if each(true, false) {
    tap_with_finger(tab, "Pause")
    tap_with_finger(tab, "Back to work")
  } else {
    tap_with_finger(tab, "Scuff")
    tab.press("escape")
  }

  tab.finger_up()
  expect tab.count(css(".report")) == 0
}

test "a tap that's interrupted, or that wanders off and comes back, presses nothing" {
  set_time_limit(120s)
  tab = start_on_phone(390, 664)
  hold_with_thumb(tab, "Onward")
  tab.finger_down("Whistle", 15.0, 15.0, finger: 2)
  if each(true, false) {
    tab.cancel_touch()
  } else {
    tab.finger_move("Whistle", 15.0, 130.0, finger: 2)
    tab.finger_move("Whistle", 15.0, 15.0, finger: 2)
    tab.finger_up(finger: 2)
  }

  expect tab.count(css(".report")) == 0
}

test "a double tap on Whistle doesn't skip the ride, though a later tap there does" {
  set_time_limit(120s)
  tab = start_on_phone(390, 664)
  whistle = tab.bounding_box("Whistle")
  hold_with_thumb(tab, "Onward")
  tab.finger_down("Whistle", 30.0, 36.0, finger: 2)
  tab.finger_up(finger: 2)
  skip = tab.bounding_box("Skip to the verdict")
  (x, y) = (whistle.x + 30.0 - skip.x, whistle.y + 36.0 - skip.y)
  for (delay, heading) in [(250ms, "Here they come…"), (500ms, "Not shiny enough")] {
    wait(delay)
    tab.finger_down("Skip to the verdict", x, y, finger: 2)
    tab.finger_up(finger: 2)
    expect tab.texts(css("h2")) == [heading]
  }
}

test "on a phone, a second tap on Skip doesn't throw the polish away" {
  tab = open_on_phone(740, 280)
  pick(tab, :leviathan)
  tab.tap("Start the shift")
  tab.tap("Scuff")
  wait(500ms)
  tab.tap("Whistle")
  tab.point_at("Skip to the verdict", 220.0, 20.0)
  for _ in 0..2 {
    tab.pointer_down()
    tab.pointer_up()
    wait(250ms)
  }

  expect tab.is_visible("Not shiny enough")
  tab.tap("Touch it up")
  expect gauge(tab, "underfoot") == "Buffed"
}

// Taps a button, and expects that none of those which it brings up is where the finger still is.
fn tap_clear_of(tab: BrowserTab, tapped: Str, costly: [Text]) {
  finger = tab.bounding_box(tapped)
  tab.tap(tapped)
  expect costly.filter(label => tab.bounding_box(label).overlaps(finger)) == []
}

test "in any window, tapping a button twice never costs the polish or a whistle" {
  set_time_limit(120s)
  (width, height) = each((320, 568), (390, 664), (568, 260), (740, 280), (844, 340), (1280, 650))
  is_night = each(false, true)
  tab = open_on_phone(width, height)
  if is_night { load_save(tab, starred_save) }
  for name in JobName.all {
    pick(tab, name)
    tap_clear_of(tab, if is_night { "Night shift" } else { "Start the shift" }, ["Whistle"])
    tap_clear_of(tab, "Pause", ["Start over", "All slides"])
    tap_clear_of(tab, "Back to work", ["Whistle"])
    tab.tap("Whistle")
    tap_clear_of(tab, "Skip to the verdict", ["Start over", "All slides"])
    tap_clear_of(tab, "Touch it up", ["Whistle"])
    tab.tap("Pause")
    tab.tap("All slides")
  }
}
