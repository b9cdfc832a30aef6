import test_tabs { css, role, wait }
import ../page_helpers { encloses, gauge, open_game, open_on_phone, start_game, start_night }

with test_tabs

test "the instructions open from the first screen, and close again" {
  tab = open_game()
  tab.click("How to play")
  expect tab.is_visible(role(:dialog, "How to play")) and not tab.is_visible("Start over")
  expect tab.is_visible("The “To go” gauge") and tab.is_visible("The night shift")
  tab.click("Got it")
  expect not tab.is_visible(role(:dialog))
}

test "in any window, the instructions open at their start, with every button in reach" {
  (width, height) = each((320, 568), (390, 664), (667, 320), (1280, 500))
  tab = open_on_phone(width, height)
  opener = each("How to play", "Pause")
  if opener == "Pause" { tab.tap("Start the shift") }
  tab.tap(opener)
  wait(500ms)
  dialog = tab.bounding_box(role(:dialog))
  for box in tab.bounding_boxes(css("dialog h2, dialog button")) { expect encloses(dialog, box) }
}

test "a pause stops the clock and lets go of the keys, until she moves again" {
  tab = start_game()
  tab.key_down("right")
  wait(1500ms)
  tab.press("escape")
  tab.key_up("right")
  expect tab.is_visible(role(:dialog, "Paused"))
  speed = gauge(tab, "speed")
  tab.press("left")
  tab.press("t")
  wait(2s)
  tab.press("escape")
  wait(2s)
  expect not tab.is_visible(role(:dialog)) and tab.attribute("Onward", "aria-pressed") == "false"
  expect gauge(tab, "clock") == "0:59" and gauge(tab, "speed") == speed
  tab.press("left")
  wait(1s)
  expect gauge(tab, "clock") == "0:58"
}

test "the pause screen can start over, or go back to the slides" {
  tab = start_game()
  tab.press("space")
  wait(1500ms)
  tab.click("Pause")
  tab.click("Start over")
  expect gauge(tab, "underfoot") == "Dull" and gauge(tab, "clock") == "1:00"
  tab.click("Pause")
  tab.click("All slides")
  expect tab.is_visible("Start the shift") and not tab.is_visible(role(:dialog))
}

test "Space scuffs after a pause, and doesn't press the button that has the focus" {
  tab = start_game()
  tab.click("Pause")
  tab.click("Back to work")
  tab.press("space")
  wait(200ms)
  expect gauge(tab, "underfoot") == "Buffed" and not tab.is_visible(role(:dialog))
}

test "starting over from a pause at night stays at night, with the tin full again" {
  tab = start_night(:tiddler)
  tab.press("space")
  wait(200ms)
  expect gauge(tab, "tin") == "7"
  tab.click("Pause")
  tab.click("Start over")
  expect gauge(tab, "tin") == "8" and gauge(tab, "underfoot") == "Dull"
}
