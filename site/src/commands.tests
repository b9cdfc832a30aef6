import test_tabs { BrowserTab, css, role, wait }
import ./page_helpers { gauge, open_game, outline, start_game }

with test_tabs

test "M switches the sound while the instructions are open" {
  tab = open_game()
  tab.click("How to play")
  tab.press("m")
  expect tab.attribute("Sound", "aria-pressed") == "false"
}

test "the sound is switched by M or by its button, and the choice is kept" {
  tab = start_game()
  tab.press("m")
  tab.reload()
  tab.click("How to play")
  expect tab.attribute("Sound", "aria-pressed") == "false"
  tab.click("Sound")
  expect tab.attribute("Sound", "aria-pressed") == "true"
}

test "T blows one whistle however often it's pressed, and none before the shift" {
  tab = open_game()
  tab.press("t")
  tab.click("Start the shift")
  for _ in 0..3 { tab.press("t") }
  expect tab.is_visible("The Tiddler · whistle 1 of 3")
}

test "Esc pauses while the tooltip that names it is showing" {
  tab = start_game()
  tab.press("right")
  tab.hover("Pause")
  wait(1s)
  tab.press("escape")
  expect tab.is_visible(role(:dialog, "Paused"))
}

type Scene = briefing | instructions | waiting | working | paused | rides | verdict

fn open_at(scene: Scene) -> BrowserTab {
  tab = if scene is :briefing | :instructions { open_game() } else { start_game() }
  if scene == :instructions { tab.click("How to play") }
  if scene is :working | :paused { tab.press("right") }
  if scene == :paused { tab.click("Pause") }
  if scene is :rides | :verdict { tab.click("Whistle") }
  if scene == :verdict { tab.click("Skip to the verdict") }
  tab
}

test "M switches the sound off and on again on every screen" {
  tab = open_at(each(Scene.all))
  for muted in ["true", "false"] {
    tab.press("m")
    expect tab.stored(:local, "muted") == muted
  }
}

test "one Esc stops a running clock, wherever the pointer or the focus is" {
  tab = open_at(:working)
  control = each("Whistle", "Pause", "Scuff")
  if each(true, false) { tab.hover(control) } else { tab.focus(control) }
  wait(1500ms)
  tab.press("escape")
  wait(2s)
  expect tab.is_visible(role(:dialog, "Paused")) and gauge(tab, "clock") == "0:59"
}

test "the buttons have their tooltips while the clock waits" {
  tab = open_at(:waiting)
  tab.hover("Pause")
  wait(1s)
  expect tab.has_text(role(:tooltip), "Esc")
}

test "Space that's still held from scuffing doesn't dismiss the verdict" {
  tab = start_game()
  tab.key_down("space")
  tab.press("t")
  wait(8s)
  tab.key_repeat("space")
  tab.key_up("space")
  expect tab.is_visible("Not shiny enough")
}

test "holding Esc leaves the game paused" {
  tab = open_at(:working)
  tab.key_down("escape")
  tab.key_repeat("escape")
  expect tab.is_visible(role(:dialog, "Paused"))
}

test "on every screen, a key's repeats do nothing that its press didn't" {
  set_time_limit(120s)
  tab = open_at(each(Scene.all))
  for key in ["m", "escape", "escape", "t", "enter"] {
    tab.key_down(key)
    pressed = outline(tab)
    for _ in 0..2 {
      tab.key_repeat(key)
      expect outline(tab) == pressed
    }

    tab.key_up(key)
  }
}

test "a key that's held from an earlier screen presses nothing on the next" {
  set_time_limit(120s)
  tab = open_at(:working)
  tab.key_down("space")
  route = ["Pause", "Back to work", "Whistle", "Skip to the verdict", "All slides"]
  steps = each(1..=5)
  for button in route[..steps] { tab.click(button) }
  reached = outline(tab)
  tab.key_repeat("space")
  tab.key_up("space")
  expect outline(tab) == reached
}

test "Space presses the pause screen's button" {
  tab = start_game()
  tab.press("escape")
  expect tab.is_focused("Back to work")
  tab.press("space")
  expect not tab.is_visible(role(:dialog))
}

test "on every screen that isn't for skating, Space and Enter both press the focused button" {
  set_time_limit(120s)
  (scene, button, shown): (Scene, Str, List<Text>) = each(
    (:briefing, "Start the shift", ["Whistle"]),
    (:instructions, "Got it", ["The Tiddler", "60 seconds · arrive below 18 km/h"]),
    (:paused, "Sound", ["Whistle", "Paused"]),
    (:rides, "Skip to the verdict", ["The Tiddler · whistle 1 of 3", "Not shiny enough"]),
    (:verdict, "Touch it up", ["Whistle"]),
  )
  tab = open_at(scene)
  before = outline(tab)
  tab.press_in(button, each("space", "enter"))
  expect outline(tab) != before and outline(tab).0 == shown
}
