import json
import test_tabs { BrowserTab, css, wait }
import ./page_helpers {
  load_save, open_game, outcomes, pick, polish_patches, stars_on_tabs, whistle_and_skip,
}
import ./rules/progress { Progress }

with test_tabs

const words = "Your changes couldn't be saved on this device."

fn pass_the_tiddler(tab: BrowserTab, shift: Str) {
  pick(tab, :tiddler)
  tab.click(shift)
  polish_patches(tab, :tiddler, [(7, 8, 2)])
  whistle_and_skip(tab)
  expect outcomes(tab) == ["Arrived at 15.3 km/h", "Arrived at 10.4 km/h"]
}

fn pass_the_camel(tab: BrowserTab) {
  tab.click("Next slide")
  tab.click("Start the shift")
  polish_patches(tab, :camel, [(6, 10, 1), (19, 23, 1)])
  whistle_and_skip(tab)
  expect outcomes(tab) == ["Arrived at 19.4 km/h", "Arrived at 15.7 km/h", "Arrived at 8.9 km/h"]
}

fn dismiss(tab: BrowserTab) {
  expect tab.is_visible(words)
  tab.click("Dismiss")
  expect not tab.is_visible(words)
}

test "each pass that can't be saved shows the notice, whatever was dismissed before" {
  set_time_limit(180s)
  tab = open_game()
  tab.resize(568, 320)
  tab.set_storage_full(true)
  pass_the_tiddler(tab, "Start the shift")
  dismiss(tab)
  pass_the_camel(tab)
  dismiss(tab)
  tab.click("All slides")
  pass_the_tiddler(tab, "Night shift")
  expect tab.is_visible("New record!") and tab.is_visible(words)
}

test "once the storage is freed, a pass shows no notice, and saves the earlier stars too" {
  set_time_limit(180s)
  tab = open_game()
  tab.resize(568, 320)
  tab.set_storage_full(true)
  pass_the_tiddler(tab, "Start the shift")
  dismiss(tab)
  tab.set_storage_full(false)
  pass_the_camel(tab)
  expect not tab.is_visible(words)
  tab.reload()
  expect stars_on_tabs(tab) == [3, 3, 0, 0, 0, 0]
}

// What a reload would find.
fn kept(tab: BrowserTab) -> Progress {
  json.decode<Progress>(tab.stored(:local, "progress") else "")
}

// The passes are a fair one, a better one, and that one again, which has nothing new to save unless
// it was lost the first time.
test "whenever the storage fills or is freed, the notice shows just if the pass wasn't saved" {
  set_time_limit(180s)
  is_night = each(false, true)
  fillings = each([true, true, true], [true, true, false], [true, false, true], [false, true, true])
  tab = open_game()
  tab.resize(568, 320)
  load_save(tab, `{"best":[["tiddler",1]]}`)
  pick(tab, :tiddler)
  tab.click(if is_night { "Night shift" } else { "Start the shift" })
  for pass, is_full in fillings {
    tab.set_storage_full(is_full)
    (stars, coats) = if pass == 0 { (2, 4) } else { (3, 3) }
    if stars == 2 {
      whistle_and_skip(tab)
      tab.click("Touch it up")
    }

    polish_patches(tab, :tiddler, [(6, 5 + coats, 1)])
    whistle_and_skip(tab)
    is_saved = if is_night {
      kept(tab).night_record(:tiddler) == some(coats)
    } else {
      kept(tab).stars(:tiddler) == stars
    }

    expect tab.is_visible("Open for riders!") and (is_saved or is_full)
    expect tab.is_visible(words) == not is_saved

    // She dismisses only the first notice.
    if pass == 0 and not is_saved { dismiss(tab) }
    tab.click("Play again")
  }
}

test "each switch of the sound that can't be saved shows the notice, and one that's saved doesn't" {
  tab = open_game()
  tab.set_storage_full(true)
  for _ in 0..2 {
    tab.press("m")
    dismiss(tab)
  }

  tab.press("m")
  tab.set_storage_full(false)
  tab.press("m")
  expect not tab.is_visible(words)
}

test "saving the sound doesn't take away the notice of stars that weren't saved" {
  set_time_limit(120s)
  tab = open_game()
  tab.resize(568, 320)
  tab.set_storage_full(true)
  pass_the_tiddler(tab, "Start the shift")
  tab.set_storage_full(false)
  tab.press("m")
  expect tab.stored(:local, "progress") is none and tab.is_visible(words)
}
