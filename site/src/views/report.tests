import test_tabs { css, role, wait }
import ../page_helpers {
  gauge, outcomes, polish_everything, polish_patches, polish_the_hump, scuff_onward, starred_save,
  stars_on_tabs, start_game, start_job, start_night, whistle_and_skip,
}

with test_tabs

test "each outcome shows when its dummy gets there, and the verdict after the last" {
  tab = start_game()
  tab.click("Whistle")
  wait(1s)
  expect tab.texts(css(".swatch")) == ["Denim", "Corduroy"]
  expect outcomes(tab) == ["…", "…"]
  wait(3200ms)
  expect outcomes(tab) == ["Stuck on hump 1", "…"] and tab.is_visible("Here they come…")
  wait(3s)
  expect outcomes(tab) == ["Stuck on hump 1", "Stuck on hump 1"]
  expect tab.is_visible("Not shiny enough") and tab.is_focused("Touch it up")
  expect tab.texts(css(".explanation"))
    == ["Add polish on the way up to where they stuck, and try them again."]
}

test "passing on the first whistle earns three stars, and leads to the next slide" {
  tab = start_game()
  polish_the_hump(tab)
  whistle_and_skip(tab)
  expect tab.is_visible("Open for riders!") and tab.is_visible(role(:img, "3 stars"))
  expect tab.is_visible("3 of 18 on the pier")
  expect tab.count(css(".has-passed")) == 2 and tab.count(css(".has-failed")) == 0
  tab.click("Next slide")
  expect tab.texts(css("h2")) == ["The Camel"] and stars_on_tabs(tab) == [3, 0, 0, 0, 0, 0]
}

test "touching up keeps the polish, and starting over takes it off" {
  tab = start_game()
  tab.press("space")
  wait(200ms)
  whistle_and_skip(tab)
  tab.click("Touch it up")
  expect gauge(tab, "underfoot") == "Buffed"
  whistle_and_skip(tab)
  expect tab.is_visible("The Tiddler · whistle 2 of 3")
  tab.click("Start over")
  expect gauge(tab, "underfoot") == "Dull"
  whistle_and_skip(tab)
  expect tab.is_visible("The Tiddler · whistle 1 of 3")
}

test "the third whistle is the last" {
  tab = start_game()
  for _ in 0..2 {
    whistle_and_skip(tab)
    tab.click("Touch it up")
  }

  whistle_and_skip(tab)
  expect tab.is_visible("That was the last whistle") and not tab.is_visible("Touch it up")
  expect tab.texts(css(".explanation")) == ["Someone's still stuck. Start over with a bare slide."]
  tab.click("Start over")
  whistle_and_skip(tab)
  expect tab.is_visible("The Tiddler · whistle 1 of 3")
}

test "a coat on everything sends the dummies down too fast" {
  tab = start_game()
  polish_everything(tab)
  whistle_and_skip(tab)
  expect outcomes(tab) == ["Too fast, at 22.0 km/h", "Too fast, at 19.7 km/h"]
  expect tab.count(css(".has-failed")) == 2 and tab.count(css(".has-passed")) == 0
  expect tab.is_visible("Too slick") and not tab.is_visible("Touch it up")
}

test "a dummy that flew off means starting over, even if another stuck" {
  tab = start_job(:red_herring)
  scuff_onward(tab, 3300ms)
  whistle_and_skip(tab)
  expect outcomes(tab) == ["Flew off hump 1", "Arrived at 8.8 km/h", "Stuck on hump 2"]
  expect tab.count(css(".has-failed")) == 2 and tab.count(css(".has-passed")) == 1
  expect tab.texts(css("h2")) == ["Too slick"]
  expect tab.texts(css(".explanation"))
    == ["Polish doesn't come off. Start over with less, and keep the dips dull."]
  expect tab.texts(css(".actions button")) == ["Start over", "All slides"]
  tab.click("Start over")
  expect gauge(tab, "underfoot") == "Dull" and gauge(tab, "clock") == "0:50"
}

test "time runs out with a key still down, and the overtime starts with it let go" {
  set_time_limit(120s)
  tab = start_game()
  tab.set_frame_rate(4)
  tab.key_down("left")
  wait(59s)
  expect not tab.is_visible("Here they come…")
  wait(2s)
  tab.click("Skip to the verdict")
  tab.click("Touch it up")
  wait(2s)
  expect gauge(tab, "clock") == "0:30" and tab.attribute("Back", "aria-pressed") == "false"
}

test "stuck dummies and an empty tin are out of polish, and starting over fills it" {
  set_time_limit(120s)
  (failures, headline) = each((0, "Out of polish"), (2, "That was the last whistle"))
  tab = start_night(:tiddler)
  for _ in 0..failures {
    whistle_and_skip(tab)
    tab.click("Touch it up")
  }

  polish_patches(tab, :tiddler, [(19, 22, 2)])
  whistle_and_skip(tab)
  expect outcomes(tab) == ["Stuck on hump 1", "Stuck on hump 1"]
  expect tab.texts(css("h2")) == [headline]
  expect tab.texts(css(".actions button")) == ["Start over", "All slides"]
  tab.click("Start over")
  expect gauge(tab, "tin") == "8" and tab.stored(:local, "progress") == starred_save
}

test "too slick at night doesn't say to keep the dips dull" {
  set_time_limit(120s)
  tab = start_night(:tiddler)
  polish_patches(tab, :tiddler, [(6, 9, 2)])
  whistle_and_skip(tab)
  expect tab.texts(css("h2")) == ["Too slick"] and outcomes(tab)[0] == "Too fast, at 18.7 km/h"
  expect tab.texts(css(".explanation")) == ["Polish doesn't come off. Start over with less."]
  expect tab.stored(:local, "progress") == starred_save
}

test "a night's verdict gives the last dummy's speed over each hump, and a day's doesn't" {
  set_time_limit(120s)
  is_night = each(true, false)
  tab = if is_night { start_night(:camel) } else { start_job(:camel) }
  polish_patches(tab, :camel, [(6, 9, 1)])
  tab.click("Whistle")
  expect tab.count(css(".hump-speeds")) == 0
  tab.click("Skip to the verdict")
  expect tab.is_visible("Not shiny enough")
  expect outcomes(tab) == ["Arrived at 15.9 km/h", "Stuck on hump 2", "Stuck on hump 2"]
  expect tab.texts(css(".hump-speeds")).join("")
    == if is_night { "Corduroy over each hump, in km/h: 9.2, —" } else { "" }
}

test "a dummy that stops in the last step fails, and the slide can be touched up" {
  set_time_limit(120s)
  tab = start_job(:red_herring)
  polish_patches(tab, :red_herring, [(22, 25, 2)])
  whistle_and_skip(tab)
  expect outcomes(tab)
    == ["Arrived at 21.0 km/h", "Arrived at 13.2 km/h", "Stopped short of the end"]
  expect tab.texts(css("h2")) == ["Not shiny enough"]
  expect tab.texts(css(".actions button")) == ["Touch it up", "Start over", "All slides"]
}
