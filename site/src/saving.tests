// What the browser keeps, and what the player is told when it can't. notice.tests has where that
// notice goes, and how long it stays.
import json
import test_tabs { BrowserTab, css, wait }
import ./page_helpers {
  dismiss_notice, two_slides_save, gauge, load_save, moons_on_tabs, notice_words, open_game,
  outcomes, pass_the_tiddler, pick, polish_everything, polish_exactly, polish_from, polish_patches,
  polish_the_hump, stars_on_tabs, start_game, start_job, start_night, whistle_and_skip,
}
import ./rules/helpers { chalked, night_with, patched }
import ./rules/jobs { Job, JobName }
import ./rules/progress { Progress }

with test_tabs

// Stars

test "a pass is saved when the clock blows the whistle, before the rides are over" {
  set_time_limit(120s)
  tab = start_game()
  polish_the_hump(tab)
  tab.set_frame_rate(4)
  wait(52s)
  expect tab.is_visible("Whistle") and tab.stored(:local, "progress") is none
  wait(2s)
  expect tab.is_visible("Here they come…") and tab.is_visible("The Tiddler · whistle 1 of 3")
  tab.reload()
  expect stars_on_tabs(tab) == [3, 0, 0, 0, 0, 0]
}

test "passing on the second earns two, which are kept even if the page is left mid-ride" {
  tab = start_game()
  whistle_and_skip(tab)
  tab.click("Touch it up")
  polish_the_hump(tab)
  tab.click("Whistle")
  tab.reload()
  expect tab.texts(css("h2")) == ["The Camel"] and stars_on_tabs(tab) == [2, 0, 0, 0, 0, 0]
}

test "a pass on the last whistle saves one star, and the failures before it save nothing" {
  tab = start_game()
  for _ in 0..2 {
    whistle_and_skip(tab)
    tab.click("Touch it up")
  }

  polish_the_hump(tab)
  expect tab.stored(:local, "progress") is none
  tab.press("t")
  expect tab.stored(:local, "progress") == `{"best":[["tiddler",1]]}`
}

test "a worse pass shows its own stars, and leaves the best ones saved" {
  tab = start_game()
  tab.store(:local, "progress", `{"best":[["tiddler",3],["kraken",1]]}`)
  whistle_and_skip(tab)
  tab.click("Touch it up")
  polish_the_hump(tab)
  whistle_and_skip(tab)
  expect tab.count(css(".award .is-earned")) == 2 and tab.is_visible("4 of 18 on the pier")
}

test "a later slide can be passed by the keyboard, and its stars are saved as its own" {
  set_time_limit(180s)
  (name, next_step, next_title) = each(
    (JobName.camel, "Next slide", "The Red Herring"),
    (JobName.leviathan, "All slides", "The Leviathan"),
  )
  tab = start_job(name)
  tab.resize(700, 450)
  polish_exactly(tab, name, chalked(Job(name)))
  whistle_and_skip(tab)
  expect tab.is_visible("Open for riders!") and tab.is_visible("3 of 18 on the pier")
  expect tab.is_visible("Next slide") == (name != :leviathan) and tab.is_visible("Play again")
  tab.click(next_step)
  expect tab.texts(css("h2")) == [next_title]
  expect stars_on_tabs(tab) == JobName.all.map(other => if other == name { 3 } else { 0 })
}

// Records

fn score(tab: BrowserTab) -> List<Text> { tab.texts(css(".score > *")) }

fn save_with_record(coats: Int) -> Text {
  `{"best":[["tiddler",3],["camel",1]],"records":[["tiddler",` + "{coats}]]\}"
}

test "the first pass at night is a record, and shows no stars" {
  set_time_limit(120s)
  tab = start_night(:tiddler, save: two_slides_save)
  polish_everything(tab)
  tab.click("Whistle")
  expect tab.stored(:local, "progress") == save_with_record(8) and score(tab) == []
  tab.click("Skip to the verdict")
  expect tab.is_visible("Open for riders!")
    and score(tab) == ["8 coats used · par 4", "New record!"]
  expect outcomes(tab) == ["Arrived at 15.3 km/h", "Arrived at 10.5 km/h"]
  expect tab.texts(css(".hump-speeds b")) == ["10.8"]
  expect tab.count(css(".stars")) == 0 and not tab.screen().contains("on the pier")
  tab.click("Next slide")
  expect tab.texts(css("h2")) == ["The Camel"] and moons_on_tabs(tab) == []
  tab.click("Start the shift")
  expect gauge(tab, "tin") == ""
}

test "fewer coats are a new record, but a tie or more aren't, and a reload keeps it" {
  set_time_limit(180s)
  tab = start_night(:tiddler, save: save_with_record(8))
  polish_patches(tab, :tiddler, [(7, 8, 2)])
  whistle_and_skip(tab)
  expect outcomes(tab) == ["Arrived at 15.3 km/h", "Arrived at 10.4 km/h"]
  expect score(tab) == ["4 coats used · par 4", "New record!"]

  tab.click("Play again")
  polish_patches(tab, :tiddler, [(7, 8, 2)])
  whistle_and_skip(tab)
  expect score(tab) == ["4 coats used · par 4"]

  tab.click("Play again")
  polish_patches(tab, :tiddler, [(9, 11, 2)])
  whistle_and_skip(tab)
  expect outcomes(tab) == ["Arrived at 13.5 km/h", "Arrived at 7.5 km/h"]
  expect score(tab) == ["6 coats used · par 4"]

  tab.reload()
  pick(tab, :tiddler)
  expect tab.is_visible("At night: 8 coats in the tin · par 4 · record 4")
  expect moons_on_tabs(tab) == [1] and stars_on_tabs(tab) == [3, 1, 0, 0, 0, 0]
}

test "a pass after a touch-up can be a record too" {
  set_time_limit(120s)
  tab = start_night(:tiddler, save: save_with_record(4))
  polish_patches(tab, :tiddler, [(7, 7, 1)])
  whistle_and_skip(tab)
  expect tab.is_visible("Not shiny enough") and score(tab) == []
  expect outcomes(tab) == ["Arrived at 11.1 km/h", "Stuck on hump 1"]
  expect tab.stored(:local, "progress") == save_with_record(4)
  tab.click("Touch it up")
  expect gauge(tab, "tin") == "7"

  var model = night_with(:tiddler, [(7, 7, 1)])
  model.touch_up()
  polish_from(tab, model, patched(:tiddler, [(6, 8, 1)]))
  whistle_and_skip(tab)
  expect tab.is_visible("The Tiddler · whistle 2 of 3")
  expect outcomes(tab) == ["Arrived at 13.7 km/h", "Arrived at 7.6 km/h"]
  expect score(tab) == ["3 coats used · par 4", "New record!"]
  expect tab.stored(:local, "progress") == save_with_record(3)
}

test "a pass on a night's last whistle is a record, and three stars stay three" {
  set_time_limit(120s)
  tab = start_night(:tiddler, save: `{"best":[["tiddler",3]]}`)
  for _ in 0..2 {
    whistle_and_skip(tab)
    tab.click("Touch it up")
  }

  polish_patches(tab, :tiddler, [(7, 8, 2)])
  whistle_and_skip(tab)
  expect tab.is_visible("Open for riders!") and tab.is_visible("The Tiddler · whistle 3 of 3")
  expect outcomes(tab) == ["Arrived at 15.3 km/h", "Arrived at 10.4 km/h"]
  expect score(tab) == ["4 coats used · par 4", "New record!"]
  expect tab.texts(css(".hump-speeds b")) == ["10.6"]
  expect tab.stored(:local, "progress") == `{"best":[["tiddler",3]],"records":[["tiddler",4]]}`
}

test "a record is saved when the clock blows the whistle, and one star stays one" {
  set_time_limit(180s)
  tab = start_night(:tiddler, save: `{"best":[["tiddler",1]]}`)
  tab.resize(400, 300)
  tab.set_frame_rate(4)
  polish_everything(tab)
  wait(51s)
  expect tab.is_visible("Here they come…")
  expect tab.stored(:local, "progress") == `{"best":[["tiddler",1]],"records":[["tiddler",8]]}`
}

test "switching the sound, by M or by its button, keeps the saved stars and records" {
  tab = open_game()
  load_save(tab, save_with_record(4))
  tab.press("m")
  expect tab.stored(:local, "muted") == "true"
  expect tab.stored(:local, "progress") == save_with_record(4)
  tab.click("How to play")
  tab.click("Sound")
  expect tab.stored(:local, "muted") == "false"
  expect tab.stored(:local, "progress") == save_with_record(4)

  tab.reload()
  expect stars_on_tabs(tab) == [3, 1, 0, 0, 0, 0] and moons_on_tabs(tab) == [1]
  pick(tab, :tiddler)
  expect tab.is_visible("At night: 8 coats in the tin · par 4 · record 4")
}

// Two tabs

test "of two tabs that pass the same slide, the better one's stars are kept" {
  set_time_limit(120s)
  (better, worse) = (start_game(), start_game())
  whistle_and_skip(worse)
  worse.click("Touch it up")
  for tab in [better, worse] { polish_the_hump(tab) }
  for tab in [better, worse] { whistle_and_skip(tab) }
  expect [better, worse].map(tab => tab.count(css(".award .is-earned"))) == [3, 2]
  expect [better, worse].all(tab => tab.is_visible("3 of 18 on the pier"))
}

test "a pass keeps stars that another tab has saved, even before this one has heard of them" {
  tab = start_game()
  polish_the_hump(tab)
  tab.store(:local, "progress", `{"best":[["tiddler",1],["kraken",2]]}`, is_heard: false)
  tab.click("Whistle")
  tab.reload()
  expect stars_on_tabs(tab) == [3, 0, 0, 0, 2, 0]
}

test "of two tabs that pass at night, the better record is kept, and the worse isn't called new" {
  set_time_limit(180s)
  (better, worse) =
    (start_night(:tiddler, save: two_slides_save), start_night(:tiddler, save: two_slides_save))
  polish_patches(better, :tiddler, [(6, 8, 1)])
  polish_everything(worse)
  for tab in [better, worse] { whistle_and_skip(tab) }
  expect score(better) == ["3 coats used · par 4", "New record!"]
  expect score(worse) == ["8 coats used · par 4"]
  expect worse.stored(:local, "progress") == save_with_record(3)
}

test "a night goes by what another tab has saved, even before this one has heard of it" {
  set_time_limit(120s)
  (theirs, is_new, kept) = each(
    (`["tiddler",5]`, false, `["tiddler",5]`),
    (`["camel",11]`, true, `["camel",11],["tiddler",8]`),
  )
  tab = start_night(:tiddler, save: two_slides_save)
  polish_everything(tab)
  stars = `{"best":[["tiddler",3],["camel",2]],"records":[`
  tab.store(:local, "progress", stars + theirs + "]}", is_heard: false)
  whistle_and_skip(tab)
  expect tab.is_visible("8 coats used · par 4") and tab.is_visible("New record!") == is_new
  expect tab.stored(:local, "progress") == stars + kept + "]}"
}

test "a pass by day sets no record, and keeps one that another tab has saved" {
  set_time_limit(120s)
  tab = start_game()
  polish_patches(tab, :tiddler, [(6, 8, 1)])
  tab.store(
    :local,
    "progress",
    `{"best":[["tiddler",1]],"records":[["tiddler",8]]}`,
    is_heard: false,
  )
  whistle_and_skip(tab)
  expect tab.count(css(".award .is-earned")) == 3 and score(tab) == []
  expect tab.stored(:local, "progress") == `{"best":[["tiddler",3]],"records":[["tiddler",8]]}`
}

// Damaged saves

test "saved stars are shown, and damaged ones are ignored" {
  tab = open_game()
  tab.store(:local, "progress", `{"best":[["tiddler",1],["camel",3],["kraken",2]]}`)
  tab.reload()
  expect tab.texts(css("h2")) == ["The Red Herring"] and stars_on_tabs(tab) == [1, 3, 0, 0, 2, 0]
  tab.store(:local, "progress", `{"best":[["tiddler",9]]}`)
  tab.reload()
  expect tab.texts(css("h2")) == ["The Tiddler"] and stars_on_tabs(tab) == [0, 0, 0, 0, 0, 0]
}

test "a record outside its slide's tin, or damaged stars, hide all the stars and records" {
  tab = open_game()
  (stars, record, is_sound) = each((3, 8, true), (3, 9, false), (3, 0, false), (9, 8, false))
  load_save(
    tab,
    json.fill(`{"best":[["tiddler",?]],"records":[["camel",10],["tiddler",?]]}`, stars, record),
  )
  expect stars_on_tabs(tab)[0] == if is_sound { 3 } else { 0 }
  expect moons_on_tabs(tab).size == if is_sound { 1 } else { 0 }
}

test "one damaged entry hides all the saved stars, and the next pass starts a new save" {
  tab = open_game()
  tab.store(:local, "progress", `{"best":[["camel",3],["kraken",9]]}`)
  tab.reload()
  expect stars_on_tabs(tab) == [0, 0, 0, 0, 0, 0]
  tab.click("Start the shift")
  polish_the_hump(tab)
  tab.click("Whistle")
  expect tab.stored(:local, "progress") == `{"best":[["tiddler",3]]}`
}

// Full storage

test "with the browser's storage full, a pass is still shown, with a notice that it wasn't saved" {
  tab = start_game()
  tab.store(:local, "progress", `{"best":[["kraken",2]]}`)
  polish_the_hump(tab)
  tab.set_storage_full(true)
  whistle_and_skip(tab)
  expect tab.is_visible("Open for riders!") and tab.count(css(".award .is-earned")) == 3
  expect tab.is_visible(notice_words)
  tab.reload()
  expect stars_on_tabs(tab) == [0, 0, 0, 0, 2, 0]
}

test "with the browser's storage full, a record is still shown, with a notice that it wasn't saved" {
  set_time_limit(120s)
  tab = start_night(:tiddler, save: two_slides_save)
  polish_everything(tab)
  tab.set_storage_full(true)
  whistle_and_skip(tab)
  expect score(tab) == ["8 coats used · par 4", "New record!"]
  expect tab.is_visible(notice_words)
  expect tab.stored(:local, "progress") == two_slides_save
}

fn pass_the_camel(tab: BrowserTab) {
  tab.click("Next slide")
  tab.click("Start the shift")
  polish_patches(tab, :camel, [(6, 10, 1), (19, 23, 1)])
  whistle_and_skip(tab)
  expect outcomes(tab) == ["Arrived at 19.4 km/h", "Arrived at 15.7 km/h", "Arrived at 8.9 km/h"]
}

test "each pass that can't be saved shows the notice, whatever was dismissed before" {
  set_time_limit(180s)
  tab = open_game()
  tab.resize(568, 320)
  tab.set_storage_full(true)
  pass_the_tiddler(tab, "Start the shift")
  dismiss_notice(tab)
  pass_the_camel(tab)
  dismiss_notice(tab)
  tab.click("All slides")
  pass_the_tiddler(tab, "Night shift")
  expect tab.is_visible("New record!") and tab.is_visible(notice_words)
}

test "once the storage is freed, a pass shows no notice, and saves the earlier stars too" {
  set_time_limit(180s)
  tab = open_game()
  tab.resize(568, 320)
  tab.set_storage_full(true)
  pass_the_tiddler(tab, "Start the shift")
  dismiss_notice(tab)
  tab.set_storage_full(false)
  pass_the_camel(tab)
  expect not tab.is_visible(notice_words)
  tab.reload()
  expect stars_on_tabs(tab) == [3, 3, 0, 0, 0, 0]
}

// What a reload would find.
fn kept(tab: BrowserTab) -> Progress {
  json.decode<Progress>(tab.stored(:local, "progress") else "")
}

// The passes are a fair one, a better one, and that one again, which has nothing new to save unless
// it was lost the first time.
test "whenever the storage fills or is freed, the notice shows just if the pass wasn't saved" {
  set_time_limit(180s)
  is_night = each(false, true)
  fillings = each([true, true, true], [true, true, false], [true, false, true], [false, true, true])
  tab = open_game()
  tab.resize(568, 320)
  load_save(tab, `{"best":[["tiddler",1]]}`)
  pick(tab, :tiddler)
  tab.click(if is_night { "Night shift" } else { "Start the shift" })
  for pass, is_full in fillings {
    tab.set_storage_full(is_full)
    (stars, coats) = if pass == 0 { (2, 4) } else { (3, 3) }
    if stars == 2 {
      whistle_and_skip(tab)
      tab.click("Touch it up")
    }

    polish_patches(tab, :tiddler, [(6, 5 + coats, 1)])
    whistle_and_skip(tab)
    is_saved = if is_night {
      kept(tab).night_record(:tiddler) == some(coats)
    } else {
      kept(tab).stars(:tiddler) == stars
    }

    expect tab.is_visible("Open for riders!") and (is_saved or is_full)
    expect tab.is_visible(notice_words) == not is_saved

    // She dismisses only the first notice.
    if pass == 0 and not is_saved { dismiss_notice(tab) }
    tab.click("Play again")
  }
}

test "each switch of the sound that can't be saved shows the notice, and one that's saved doesn't" {
  tab = open_game()
  tab.set_storage_full(true)
  for _ in 0..2 {
    tab.press("m")
    dismiss_notice(tab)
  }

  tab.press("m")
  tab.set_storage_full(false)
  tab.press("m")
  expect not tab.is_visible(notice_words)
}

test "saving the sound doesn't take away the notice of stars that weren't saved" {
  set_time_limit(120s)
  tab = open_game()
  tab.resize(568, 320)
  tab.set_storage_full(true)
  pass_the_tiddler(tab, "Start the shift")
  tab.set_storage_full(false)
  tab.press("m")
  expect tab.stored(:local, "progress") is none and tab.is_visible(notice_words)
}
