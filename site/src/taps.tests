import test_tabs { BrowserTab, css, role, wait }
import ./page_helpers { gauge, open_on_phone, tip_on }

with test_tabs

fn start_on_phone(width: Int, height: Int) -> BrowserTab {
  tab = open_on_phone(width, height)
  tab.tap("Start the shift")
  tab
}

// The thumb is finger 1.
fn hold_with_thumb(tab: BrowserTab, pad: Str) { tab.finger_down(pad, 20.0, 20.0) }

fn tap_with_finger(tab: BrowserTab, button: Str) {
  tab.finger_down(button, 15.0, 15.0, finger: 2)
  tab.finger_up(finger: 2)
}

test "Pause answers a finger while a thumb holds Onward, and lifting the thumb does nothing" {
  set_time_limit(120s)
  (width, height) = each((390, 664), (844, 340))
  tab = start_on_phone(width, height)
  hold_with_thumb(tab, "Onward")
  wait(1250ms)
  tap_with_finger(tab, "Pause")
  expect tab.is_visible(role(:dialog, "Paused"))
  tab.finger_up()
  wait(1s)
  expect tab.is_visible(role(:dialog, "Paused"))
  tab.tap("Back to work")
  wait(2s)
  expect tab.attribute("Onward", "aria-pressed") == "false"
  expect gauge(tab, "clock") == "0:59" and tip_on(tab) == "The clock waits until you move."
}

test "Whistle answers a finger while a thumb holds Onward, and lifting the thumb skips nothing" {
  set_time_limit(120s)
  (width, height) = each((390, 664), (844, 340))
  tab = start_on_phone(width, height)
  hold_with_thumb(tab, "Onward")
  wait(1s)
  tap_with_finger(tab, "Whistle")
  expect tab.is_visible("Here they come…")
  tab.finger_up()
  wait(500ms)
  expect tab.is_visible("Here they come…")
  tab.tap("Skip to the verdict")
  expect tab.is_visible("Not shiny enough") and tab.is_visible("The Tiddler · whistle 1 of 3")
}

test "a finger that slides off Whistle blows no whistle, with or without a thumb on Onward" {
  set_time_limit(120s)
  (width, height) = each((390, 664), (844, 340))
  tab = start_on_phone(width, height)
  if each(true, false) { hold_with_thumb(tab, "Onward") }
  tab.finger_down("Whistle", 15.0, 15.0, finger: 2)
  tab.finger_move("Whistle", 15.0, 130.0, finger: 2)
  tab.finger_up(finger: 2)
  wait(500ms)
  expect tab.is_visible("Whistle") and tab.count(css(".report")) == 0
}
