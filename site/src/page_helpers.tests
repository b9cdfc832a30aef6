import random
import test_tabs { BoundingBox, BrowserTab, css, open_blank_tab, open_tab, wait }
import ./rules/helpers { Patch, after_ticks, exact_controls, patched }
import ./rules/jobs { Job, JobName }
import ./rules/shift { Shift }
import ./rules/skater { Controls }

// Every frame has to be painted, so the tests use a small window and few frames.
pub fn open_game() -> BrowserTab {
  tab = open_tab("/")
  tab.resize(900, 600)
  tab.set_frame_rate(10)
  tab
}

// A touch screen makes the buttons, and so the cards, taller.
pub fn open_on_phone(width: Int, height: Int) -> BrowserTab {
  tab = open_blank_tab()
  tab.add_touch_screen()
  tab.resize(width, height)
  tab.visit("/")
  tab.set_frame_rate(4)
  tab
}

// The smallest windows, each side of every size at which the styles change, and some at random.
pub fn many_windows() -> List<(Int, Int)> {
  var rng = random.new(1), sizes: List<(Int, Int)> = [(320, 568), (390, 664), (567, 568)]
  for width in [568, 600, 601, 659, 660, 1280] {
    for height in [320, 520, 521, 568] { sizes.push((width, height)) }
  }

  for _ in 0..8 {
    (long, short) = (rng.between(568, 1600), rng.between(320, 700))
    sizes.extend([(long, short), (short, long)])
  }

  sizes
}

pub fn start_game() -> BrowserTab {
  tab = open_game()
  tab.click("Start the shift")
  tab
}

pub fn pick(tab: BrowserTab, name: JobName) {
  tab.click(css("[role=tab]:nth-child({Int(name) + 1})"))
}

pub fn start_job(name: JobName) -> BrowserTab {
  tab = open_game()
  pick(tab, name)
  tab.click("Start the shift")
  tab
}

// Three stars on the Tiddler and one on the Camel, and no records.
pub const two_slides_save = `{"best":[["tiddler",3],["camel",1]]}`

pub const starred_save = `{"best":[["tiddler",1],["camel",1],["red_herring",1],["sea_serpent",1],["kraken",1],["leviathan",1]]}`

pub fn load_save(tab: BrowserTab, save: Str) {
  tab.store(:local, "progress", save)
  tab.reload()
}

pub fn start_night(name: JobName, save: Str = starred_save) -> BrowserTab {
  tab = open_game()
  load_save(tab, save)
  pick(tab, name)
  tab.click("Night shift")
  tab
}

pub fn tip_on(tab: BrowserTab) -> Text { tab.texts(css(".tip")).join("") }

pub fn gauge(tab: BrowserTab, name: Str) -> Text { tab.texts(css(".{name} dd")).join("") }

// Which screen is showing, with its slide and whistle, and whether the sound is off.
pub fn outline(tab: BrowserTab) -> (List<Text>, Text?) {
  (tab.texts(css("h2, .eyebrow, .tools")), tab.stored(:local, "muted"))
}

pub fn window_of(width: Int, height: Int) -> BoundingBox {
  BoundingBox { x: 0.0, y: 0.0, width: F64(width), height: F64(height) }
}

pub fn encloses(outer: BoundingBox, inner: BoundingBox) -> Bool {
  outer.x <= inner.x
    and inner.x + inner.width <= outer.x + outer.width
    and outer.y <= inner.y
    and inner.y + inner.height <= outer.y + outer.height
}

pub fn hold(tab: BrowserTab, key: Str, time: Duration) {
  tab.key_down(key)
  wait(time)
  tab.key_up(key)
}

pub fn outcomes(tab: BrowserTab) -> List<Text> { tab.texts(css(".outcome")) }

pub fn stars_on_tabs(tab: BrowserTab) -> List<Int> {
  List.filled_by(6, i => tab.count(css("[role=tab]:nth-child({i + 1}) .is-earned")))
}

// The slides whose tabs have a moon, counted from 1.
pub fn moons_on_tabs(tab: BrowserTab) -> List<Int> {
  [1, 2, 3, 4, 5, 6].filter(n => tab.is_visible(css("[role=tab]:nth-child({n}) .moon")))
}

pub fn whistle_and_skip(tab: BrowserTab) {
  tab.click("Whistle")
  tab.click("Skip to the verdict")
}

pub fn scuff_onward(tab: BrowserTab, time: Duration) {
  tab.key_down("space")
  hold(tab, "right", time)
  tab.key_up("space")
}

// Gives one coat to every panel of the first slide.
pub fn polish_everything(tab: BrowserTab) { scuff_onward(tab, 10s) }

// Follows the chalk on the first slide: over the hump, and back again.
pub fn polish_the_hump(tab: BrowserTab) {
  hold(tab, "right", 2500ms)
  tab.key_down("space")
  hold(tab, "right", 1900ms)
  hold(tab, "left", 3s)
  tab.key_up("space")
}

// An eighth of a second is a whole number of ticks, so the page and the rules stay in step.
const ticks_per_frame = 15

fn keys_for(controls: Controls) -> List<Text> {
  var keys: List<Text> = [if controls.push == some(:back) { "left" } else { "right" }]
  if controls.is_crouching { keys.push("down") }
  if controls.is_scuffing { keys.push("space") }
  keys
}

// Puts on just these coats by the keyboard, and keeps a shift of its own to know where she is.
pub fn polish_exactly(tab: BrowserTab, name: JobName, wanted: [Int]) {
  polish_from(tab, Shift(Job(name)), wanted)
}

pub fn polish_patches(tab: BrowserTab, name: JobName, patches: [Patch]) {
  polish_exactly(tab, name, patched(name, patches))
}

// `model` is the shift that the page is at.
pub fn polish_from(tab: BrowserTab, take model: Shift, wanted: [Int]) {
  var held = List<Text>()
  tab.set_frame_rate(8)
  wait(1s)
  while model.awaits_whistle {
    controls = exact_controls(model, wanted, ticks_per_frame) else break
    keys = keys_for(controls)
    for key in held.filter(key => not keys.has(key)) { tab.key_up(key) }
    for key in keys.filter(key => not held.has(key)) { tab.key_down(key) }
    held = keys
    model = after_ticks(model, controls, ticks_per_frame)
    wait(125ms)
  }

  for key in held { tab.key_up(key) }
}

pub fn pass_the_tiddler(tab: BrowserTab, shift: Str) {
  pick(tab, :tiddler)
  tab.click(shift)
  polish_patches(tab, :tiddler, [(7, 8, 2)])
  whistle_and_skip(tab)
  expect outcomes(tab) == ["Arrived at 15.3 km/h", "Arrived at 10.4 km/h"]
}

pub const notice_words = "Your changes couldn't be saved on this device."

pub fn dismiss_notice(tab: BrowserTab) {
  expect tab.is_visible(notice_words)
  tab.click("Dismiss")
  expect not tab.is_visible(notice_words)
}
