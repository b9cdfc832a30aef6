// What becomes of a shift when the player leaves. test/leaving.mjs has the ways that need a real
// browser, and saving.tests has the stars and records.
import test_tabs { role, wait }
import ./page_helpers { gauge, open_game, start_game }

with test_tabs

test "leaving the tab pauses the shift" {
  tab = start_game()
  tab.key_down("right")
  wait(500ms)
  tab.hide()
  wait(1s)
  tab.show()
  wait(2s)
  expect gauge(tab, "clock") == "1:00" and tab.attribute("Onward", "aria-pressed") == "false"
}

test "leaving the tab while the dummies ride doesn't put her back to work" {
  tab = start_game()
  tab.click("Whistle")
  tab.hide()
  tab.show()
  tab.press("escape")
  tab.press("space")
  expect not tab.is_visible("Whistle") and not tab.is_visible(role(:dialog))
  tab.click("Skip to the verdict")
  expect tab.is_visible("Not shiny enough") and tab.is_visible("The Tiddler · whistle 1 of 3")
}

test "a shift doesn't outlast a reload" {
  tab = start_game()
  tab.press("space")
  wait(200ms)
  expect gauge(tab, "underfoot") == "Buffed"
  wait(2300ms)
  expect gauge(tab, "clock") == "0:58"
  tab.reload()
  tab.click("Start the shift")
  expect gauge(tab, "underfoot") == "Dull" and gauge(tab, "clock") == "1:00"
}

test "a shift doesn't outlast Back and Forward, in a browser that loads the page afresh" {
  tab = open_game()
  tab.visit("/?again")
  tab.click("Start the shift")
  tab.key_down("space")
  wait(1500ms)
  tab.back()
  tab.key_up("space")
  tab.forward()
  tab.click("Start the shift")
  expect gauge(tab, "underfoot") == "Dull" and gauge(tab, "clock") == "1:00"
}
