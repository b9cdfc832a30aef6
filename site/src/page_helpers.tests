import test_tabs { BrowserTab, css, open_blank_tab, open_tab, wait }
import ./rules/jobs { JobName }

// Every frame has to be painted, so the tests use a small window and few frames.
pub fn open_game() -> BrowserTab {
  tab = open_tab("/")
  tab.resize(900, 600)
  tab.set_frame_rate(10)
  tab
}

// A touch screen makes the buttons, and so the cards, taller.
pub fn open_on_phone(width: Int, height: Int) -> BrowserTab {
  tab = open_blank_tab()
  tab.add_touch_screen()
  tab.resize(width, height)
  tab.visit("/")
  tab.set_frame_rate(4)
  tab
}

pub fn start_game() -> BrowserTab {
  tab = open_game()
  tab.click("Start the shift")
  tab
}

pub fn pick(tab: BrowserTab, name: JobName) {
  tab.click(css("[role=tab]:nth-child({Int(name) + 1})"))
}

pub fn start_job(name: JobName) -> BrowserTab {
  tab = open_game()
  pick(tab, name)
  tab.click("Start the shift")
  tab
}

pub fn gauge(tab: BrowserTab, name: Str) -> Text { tab.texts(css(".{name} dd")).join("") }

pub fn hold(tab: BrowserTab, key: Str, time: Duration) {
  tab.key_down(key)
  wait(time)
  tab.key_up(key)
}

pub fn outcomes(tab: BrowserTab) -> List<Text> { tab.texts(css(".outcome")) }

pub fn stars_on_tabs(tab: BrowserTab) -> List<Int> {
  List.filled_by(6, i => tab.count(css("[role=tab]:nth-child({i + 1}) .is-earned")))
}

pub fn whistle_and_skip(tab: BrowserTab) {
  tab.click("Whistle")
  tab.click("Skip to the verdict")
}

pub fn scuff_onward(tab: BrowserTab, time: Duration) {
  tab.key_down("space")
  hold(tab, "right", time)
  tab.key_up("space")
}

// Gives one coat to every panel of the first slide.
pub fn polish_everything(tab: BrowserTab) { scuff_onward(tab, 10s) }

// Follows the chalk on the first slide: over the hump, and back again.
pub fn polish_the_hump(tab: BrowserTab) {
  hold(tab, "right", 2500ms)
  tab.key_down("space")
  hold(tab, "right", 1900ms)
  hold(tab, "left", 3s)
  tab.key_up("space")
}
