import test_tabs { BrowserTab, css, wait }
import ./page_helpers { open_game, outcomes, pick, polish_patches, stars_on_tabs, whistle_and_skip }

with test_tabs

const words = "Your changes couldn't be saved on this device."

fn pass_the_tiddler(tab: BrowserTab, shift: Str) {
  pick(tab, :tiddler)
  tab.click(shift)
  polish_patches(tab, :tiddler, [(7, 8, 2)])
  whistle_and_skip(tab)
  expect outcomes(tab) == ["Arrived at 15.3 km/h", "Arrived at 10.4 km/h"]
}

fn pass_the_camel(tab: BrowserTab) {
  tab.click("Next slide")
  tab.click("Start the shift")
  polish_patches(tab, :camel, [(6, 10, 1), (19, 23, 1)])
  whistle_and_skip(tab)
  expect outcomes(tab) == ["Arrived at 19.4 km/h", "Arrived at 15.7 km/h", "Arrived at 8.9 km/h"]
}

fn dismiss(tab: BrowserTab) {
  expect tab.is_visible(words)
  tab.click("Dismiss")
  expect not tab.is_visible(words)
}

test "each pass that can't be saved shows the notice, whatever was dismissed before" {
  set_time_limit(180s)
  tab = open_game()
  tab.resize(568, 320)
  tab.set_storage_full(true)
  pass_the_tiddler(tab, "Start the shift")
  dismiss(tab)
  pass_the_camel(tab)
  dismiss(tab)
  tab.click("All slides")
  pass_the_tiddler(tab, "Night shift")
  expect tab.is_visible("New record!") and tab.is_visible(words)
}

test "once the storage is freed, a pass shows no notice, and saves the earlier stars too" {
  set_time_limit(180s)
  tab = open_game()
  tab.resize(568, 320)
  tab.set_storage_full(true)
  pass_the_tiddler(tab, "Start the shift")
  dismiss(tab)
  tab.set_storage_full(false)
  pass_the_camel(tab)
  expect not tab.is_visible(words)
  tab.reload()
  expect stars_on_tabs(tab) == [3, 3, 0, 0, 0, 0]
}
