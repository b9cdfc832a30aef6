import test_tabs { role, wait }
import ./page_helpers { open_game, start_game }

with test_tabs

test "M switches the sound on the screen that says it does" {
  tab = open_game()
  tab.click("How to play")
  tab.press("m")
  expect tab.attribute("Sound", "aria-pressed") == "false"
}

test "Esc pauses while the tooltip that names it is showing" {
  tab = start_game()
  tab.press("right")
  tab.hover("Pause")
  wait(1s)
  tab.press("escape")
  expect tab.is_visible(role(:dialog, "Paused"))
}
