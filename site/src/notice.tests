// Where the notice of a failed save goes, and how long it stays. saving.tests has when it comes up.
import test_tabs { BrowserTab, css, role }
import ./page_helpers {
  dismiss_notice, encloses, load_save, many_windows, notice_words, open_game, open_on_phone,
  pass_the_tiddler, pick, starred_save,
}

with test_tabs

const the_notice = css("[role=alert], [role=status]", showing: notice_words)

fn expect_a_whole_notice(tab: BrowserTab) {
  (window, notice) = (tab.bounding_box(css(".scene")), tab.bounding_box(the_notice))
  expect encloses(window, notice) and not tab.overflows_horizontally(the_notice)
  expect encloses(notice, tab.bounding_box("Dismiss"))
}

// These parts are all in the window, and clear of the notice.
fn expect_clear(tab: BrowserTab, parts: Str) {
  (window, notice) = (tab.bounding_box(css(".scene")), tab.bounding_box(the_notice))
  dismiss_button = tab.bounding_box("Dismiss")
  for box in tab.bounding_boxes(css(parts)).filter(box => box != dismiss_button) {
    expect encloses(window, box) and not box.overlaps(notice)
  }
}

// A finger's step fails if something else is in its way.
fn expect_the_buttons_to_answer(tab: BrowserTab) {
  for pad in ["Back", "Onward", "Crouch", "Scuff"] {
    tab.finger_down(pad, 20.0, 20.0)
    expect tab.attribute(pad, "aria-pressed") == "true"
    tab.finger_up()
  }

  tab.tap("Pause")
  expect tab.is_visible(role(:dialog, "Paused"))
  tab.tap("Back to work")
  tab.tap("Whistle")
  expect tab.is_visible("Here they come…")
}

test "on a phone, the notice covers no button of the verdict, and doesn't stop her skating" {
  set_time_limit(180s)
  (width, height) = each((390, 664), (320, 568), (568, 320))
  tab = open_on_phone(width, height)
  tab.set_storage_full(true)
  pass_the_tiddler(tab, "Start the shift")
  expect_a_whole_notice(tab)
  expect_clear(tab, "button")
  tab.tap("Play again")
  expect_the_buttons_to_answer(tab)

  for button in ["Skip to the verdict", "Touch it up", "Pause", "Sound"] { tab.tap(button) }
  expect_a_whole_notice(tab)
  expect_clear(tab, "dialog button")
  tab.tap("Back to work")
  expect_the_buttons_to_answer(tab)
}

// The Leviathan has the tallest cards. That the notice doesn't cover her is tested in
// views/stage.tests.
test "in any window and on every screen, the notice shows whole and covers no button" {
  set_time_limit(180s)
  (route, parts): (List<Text>, Str) = each(
    ([], ".sheet"),
    (["How to play"], "dialog button"),
    (["Start the shift"], "button, .gauges, .plan, .tip"),
    (["Start the shift", "Pause"], "dialog button"),
    (["Start the shift", "Whistle"], ".sheet"),
    (["Start the shift", "Whistle", "Skip to the verdict"], ".sheet"),
    (["Night shift", "Whistle", "Skip to the verdict"], ".sheet, button"),
  )
  tab = open_on_phone(320, 568)
  load_save(tab, starred_save)
  pick(tab, :leviathan)
  for button in route { tab.tap(button) }
  tab.set_storage_full(true)
  tab.press("m")
  for (width, height) in many_windows() {
    tab.resize(width, height)
    expect_a_whole_notice(tab)
    expect_clear(tab, parts)
  }

  dismiss_notice(tab)
}

test "a notice that's left alone stays through the orders and the instructions, until work starts" {
  set_time_limit(120s)
  tab = open_game()
  tab.resize(568, 320)
  tab.set_storage_full(true)
  pass_the_tiddler(tab, "Start the shift")
  tab.click("Next slide")
  expect tab.is_visible(notice_words)
  tab.click("How to play")
  expect tab.count(css(".notice")) == 1
    and tab.is_visible(css("dialog .notice", showing: notice_words))
  tab.click("Got it")
  expect tab.is_visible(notice_words) and not tab.is_visible(role(:dialog))
  tab.click("Start the shift")
  expect not tab.is_visible(notice_words)
}
