import test_tabs { wait }
import ./page_helpers { gauge, open_game, start_game }

with test_tabs

test "a shift doesn't outlast a reload" {
  tab = start_game()
  tab.press("space")
  wait(200ms)
  expect gauge(tab, "underfoot") == "Buffed"
  wait(2300ms)
  expect gauge(tab, "clock") == "0:58"
  tab.reload()
  tab.click("Start the shift")
  expect gauge(tab, "underfoot") == "Dull" and gauge(tab, "clock") == "1:00"
}

test "a shift doesn't outlast Back and Forward, in a browser that loads the page afresh" {
  tab = open_game()
  tab.visit("/?again")
  tab.click("Start the shift")
  tab.key_down("space")
  wait(1500ms)
  tab.back()
  tab.key_up("space")
  tab.forward()
  tab.click("Start the shift")
  expect gauge(tab, "underfoot") == "Dull" and gauge(tab, "clock") == "1:00"
}
