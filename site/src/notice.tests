import json
import test_tabs { BrowserTab, css, role }
import ./page_helpers {
  encloses, load_save, many_windows, open_game, open_on_phone, outcomes, pick, polish_patches,
  starred_save, stars_on_tabs, whistle_and_skip,
}
import ./rules/progress { Progress }

with test_tabs

const words = "Your changes couldn't be saved on this device."
const the_notice = css("[role=alert], [role=status]", showing: words)

fn pass_the_tiddler(tab: BrowserTab, shift: Str) {
  pick(tab, :tiddler)
  tab.click(shift)
  polish_patches(tab, :tiddler, [(7, 8, 2)])
  whistle_and_skip(tab)
  expect outcomes(tab) == ["Arrived at 15.3 km/h", "Arrived at 10.4 km/h"]
}

fn pass_the_camel(tab: BrowserTab) {
  tab.click("Next slide")
  tab.click("Start the shift")
  polish_patches(tab, :camel, [(6, 10, 1), (19, 23, 1)])
  whistle_and_skip(tab)
  expect outcomes(tab) == ["Arrived at 19.4 km/h", "Arrived at 15.7 km/h", "Arrived at 8.9 km/h"]
}

fn dismiss(tab: BrowserTab) {
  expect tab.is_visible(words)
  tab.click("Dismiss")
  expect not tab.is_visible(words)
}

test "each pass that can't be saved shows the notice, whatever was dismissed before" {
  set_time_limit(180s)
  tab = open_game()
  tab.resize(568, 320)
  tab.set_storage_full(true)
  pass_the_tiddler(tab, "Start the shift")
  dismiss(tab)
  pass_the_camel(tab)
  dismiss(tab)
  tab.click("All slides")
  pass_the_tiddler(tab, "Night shift")
  expect tab.is_visible("New record!") and tab.is_visible(words)
}

test "once the storage is freed, a pass shows no notice, and saves the earlier stars too" {
  set_time_limit(180s)
  tab = open_game()
  tab.resize(568, 320)
  tab.set_storage_full(true)
  pass_the_tiddler(tab, "Start the shift")
  dismiss(tab)
  tab.set_storage_full(false)
  pass_the_camel(tab)
  expect not tab.is_visible(words)
  tab.reload()
  expect stars_on_tabs(tab) == [3, 3, 0, 0, 0, 0]
}

// What a reload would find.
fn kept(tab: BrowserTab) -> Progress {
  json.decode<Progress>(tab.stored(:local, "progress") else "")
}

// The passes are a fair one, a better one, and that one again, which has nothing new to save unless
// it was lost the first time.
test "whenever the storage fills or is freed, the notice shows just if the pass wasn't saved" {
  set_time_limit(180s)
  is_night = each(false, true)
  fillings = each([true, true, true], [true, true, false], [true, false, true], [false, true, true])
  tab = open_game()
  tab.resize(568, 320)
  load_save(tab, `{"best":[["tiddler",1]]}`)
  pick(tab, :tiddler)
  tab.click(if is_night { "Night shift" } else { "Start the shift" })
  for pass, is_full in fillings {
    tab.set_storage_full(is_full)
    (stars, coats) = if pass == 0 { (2, 4) } else { (3, 3) }
    if stars == 2 {
      whistle_and_skip(tab)
      tab.click("Touch it up")
    }

    polish_patches(tab, :tiddler, [(6, 5 + coats, 1)])
    whistle_and_skip(tab)
    is_saved = if is_night {
      kept(tab).night_record(:tiddler) == some(coats)
    } else {
      kept(tab).stars(:tiddler) == stars
    }

    expect tab.is_visible("Open for riders!") and (is_saved or is_full)
    expect tab.is_visible(words) == not is_saved

    // She dismisses only the first notice.
    if pass == 0 and not is_saved { dismiss(tab) }
    tab.click("Play again")
  }
}

test "each switch of the sound that can't be saved shows the notice, and one that's saved doesn't" {
  tab = open_game()
  tab.set_storage_full(true)
  for _ in 0..2 {
    tab.press("m")
    dismiss(tab)
  }

  tab.press("m")
  tab.set_storage_full(false)
  tab.press("m")
  expect not tab.is_visible(words)
}

test "saving the sound doesn't take away the notice of stars that weren't saved" {
  set_time_limit(120s)
  tab = open_game()
  tab.resize(568, 320)
  tab.set_storage_full(true)
  pass_the_tiddler(tab, "Start the shift")
  tab.set_storage_full(false)
  tab.press("m")
  expect tab.stored(:local, "progress") is none and tab.is_visible(words)
}

fn expect_a_whole_notice(tab: BrowserTab) {
  (window, notice) = (tab.bounding_box(css(".scene")), tab.bounding_box(the_notice))
  expect encloses(window, notice) and not tab.overflows_horizontally(the_notice)
  expect encloses(notice, tab.bounding_box("Dismiss"))
}

// These parts are all in the window, and clear of the notice.
fn expect_clear(tab: BrowserTab, parts: Str) {
  (window, notice) = (tab.bounding_box(css(".scene")), tab.bounding_box(the_notice))
  dismiss_button = tab.bounding_box("Dismiss")
  for box in tab.bounding_boxes(css(parts)).filter(box => box != dismiss_button) {
    expect encloses(window, box) and not box.overlaps(notice)
  }
}

// A finger's step fails if something else is in its way.
fn expect_the_buttons_to_answer(tab: BrowserTab) {
  for pad in ["Back", "Onward", "Crouch", "Scuff"] {
    tab.finger_down(pad, 20.0, 20.0)
    expect tab.attribute(pad, "aria-pressed") == "true"
    tab.finger_up()
  }

  tab.tap("Pause")
  expect tab.is_visible(role(:dialog, "Paused"))
  tab.tap("Back to work")
  tab.tap("Whistle")
  expect tab.is_visible("Here they come…")
}

test "on a phone, the notice covers no button of the verdict, and doesn't stop her skating" {
  set_time_limit(180s)
  (width, height) = each((390, 664), (320, 568), (568, 320))
  tab = open_on_phone(width, height)
  tab.set_storage_full(true)
  pass_the_tiddler(tab, "Start the shift")
  expect_a_whole_notice(tab)
  expect_clear(tab, "button")
  tab.tap("Play again")
  expect_the_buttons_to_answer(tab)

  for button in ["Skip to the verdict", "Touch it up", "Pause", "Sound"] { tab.tap(button) }
  expect_a_whole_notice(tab)
  expect_clear(tab, "dialog button")
  tab.tap("Back to work")
  expect_the_buttons_to_answer(tab)
}

// The Leviathan has the tallest cards. That the notice doesn't cover her is tested in
// views/stage.tests.
test "in any window and on every screen, the notice shows whole and covers no button" {
  set_time_limit(180s)
  (route, parts): (List<Text>, Str) = each(
    ([], ".sheet"),
    (["How to play"], "dialog button"),
    (["Start the shift"], "button, .gauges, .plan, .tip"),
    (["Start the shift", "Pause"], "dialog button"),
    (["Start the shift", "Whistle"], ".sheet"),
    (["Start the shift", "Whistle", "Skip to the verdict"], ".sheet"),
    (["Night shift", "Whistle", "Skip to the verdict"], ".sheet, button"),
  )
  tab = open_on_phone(320, 568)
  load_save(tab, starred_save)
  pick(tab, :leviathan)
  for button in route { tab.tap(button) }
  tab.set_storage_full(true)
  tab.press("m")
  for (width, height) in many_windows() {
    tab.resize(width, height)
    expect_a_whole_notice(tab)
    expect_clear(tab, parts)
  }

  dismiss(tab)
}

test "a notice that's left alone stays through the orders and the instructions, until work starts" {
  set_time_limit(120s)
  tab = open_game()
  tab.resize(568, 320)
  tab.set_storage_full(true)
  pass_the_tiddler(tab, "Start the shift")
  tab.click("Next slide")
  expect tab.is_visible(words)
  tab.click("How to play")
  expect tab.count(css(".notice")) == 1 and tab.is_visible(css("dialog .notice", showing: words))
  tab.click("Got it")
  expect tab.is_visible(words) and not tab.is_visible(role(:dialog))
  tab.click("Start the shift")
  expect not tab.is_visible(words)
}
