import test_tabs { css, wait }
import ./page_helpers {
  gauge, open_game, polish_exactly, polish_the_hump, stars_on_tabs, start_game, start_job,
  whistle_and_skip,
}
import ./rules/helpers { chalked }

with test_tabs

test "a pass is saved when the clock blows the whistle, before the rides are over" {
  set_time_limit(120s)
  tab = start_game()
  polish_the_hump(tab)
  tab.set_frame_rate(4)
  wait(52s)
  expect tab.is_visible("Whistle") and tab.stored(:local, "progress") is none
  wait(2s)
  expect tab.is_visible("Here they come…") and tab.is_visible("The Tiddler · whistle 1 of 3")
  tab.reload()
  expect stars_on_tabs(tab) == [3, 0, 0, 0, 0, 0]
}

test "a pass on the last whistle saves one star, and the failures before it save nothing" {
  tab = start_game()
  for _ in 0..2 {
    whistle_and_skip(tab)
    tab.click("Touch it up")
  }

  polish_the_hump(tab)
  expect tab.stored(:local, "progress") is none
  tab.press("t")
  expect tab.stored(:local, "progress") == `{"best":[["tiddler",1]]}`
}

test "of two tabs that pass the same slide, the better one's stars are kept" {
  set_time_limit(120s)
  (better, worse) = (start_game(), start_game())
  whistle_and_skip(worse)
  worse.click("Touch it up")
  for tab in [better, worse] { polish_the_hump(tab) }
  for tab in [better, worse] { whistle_and_skip(tab) }
  expect [better, worse].map(tab => tab.count(css(".award .is-earned"))) == [3, 2]
  expect [better, worse].all(tab => tab.is_visible("3 of 18 on the pier"))
}

test "a pass keeps stars that another tab has saved, even before this one has heard of them" {
  tab = start_game()
  polish_the_hump(tab)
  tab.store(:local, "progress", `{"best":[["tiddler",1],["kraken",2]]}`, is_heard: false)
  tab.click("Whistle")
  tab.reload()
  expect stars_on_tabs(tab) == [3, 0, 0, 0, 2, 0]
}

test "with the browser's storage full, a pass is still shown, with a notice that it wasn't saved" {
  tab = start_game()
  tab.store(:local, "progress", `{"best":[["kraken",2]]}`)
  polish_the_hump(tab)
  tab.set_storage_full(true)
  whistle_and_skip(tab)
  expect tab.is_visible("Open for riders!") and tab.count(css(".award .is-earned")) == 3
  expect tab.is_visible("Your changes couldn't be saved on this device.")
  tab.reload()
  expect stars_on_tabs(tab) == [0, 0, 0, 0, 2, 0]
}

test "a shift doesn't outlast a reload" {
  tab = start_game()
  tab.press("space")
  wait(200ms)
  expect gauge(tab, "underfoot") == "Buffed"
  wait(2300ms)
  expect gauge(tab, "clock") == "0:58"
  tab.reload()
  tab.click("Start the shift")
  expect gauge(tab, "underfoot") == "Dull" and gauge(tab, "clock") == "1:00"
}

test "one damaged entry hides all the saved stars, and the next pass starts a new record" {
  tab = open_game()
  tab.store(:local, "progress", `{"best":[["camel",3],["kraken",9]]}`)
  tab.reload()
  expect stars_on_tabs(tab) == [0, 0, 0, 0, 0, 0]
  tab.click("Start the shift")
  polish_the_hump(tab)
  tab.click("Whistle")
  expect tab.stored(:local, "progress") == `{"best":[["tiddler",3]]}`
}

test "once every slide has been passed, the page opens on the last" {
  tab = open_game()
  best = JobName.all.map(name => `["` + name.name + `",1]`).join(",")
  tab.store(:local, "progress", `{"best":[` + best + "]}")
  tab.reload()
  expect tab.texts(css("h2")) == ["The Leviathan"] and stars_on_tabs(tab) == [1, 1, 1, 1, 1, 1]
}

test "a later slide can be passed by the keyboard, and its stars are saved as its own" {
  set_time_limit(180s)
  (name, next_step, next_title) = each(
    (JobName.camel, "Next slide", "The Red Herring"),
    (JobName.leviathan, "All slides", "The Leviathan"),
  )
  tab = start_job(name)
  tab.resize(700, 450)
  polish_exactly(tab, name, chalked(Job(name)))
  whistle_and_skip(tab)
  expect tab.is_visible("Open for riders!") and tab.is_visible("3 of 18 on the pier")
  expect tab.is_visible("Next slide") == (name != :leviathan) and tab.is_visible("Play again")
  tab.click(next_step)
  expect tab.texts(css("h2")) == [next_title]
  expect stars_on_tabs(tab) == JobName.all.map(other => if other == name { 3 } else { 0 })
}
