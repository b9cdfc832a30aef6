import test_tabs
import ../page_helpers { load_save, open_game, pick, starred_save, whistle_and_skip }
import ../rules/jobs { JobName }
import ./digits { read_number }
import ./pixels { Overview, overview_of }

with test_tabs

fn numbers_under_the_humps(overview: Overview) -> Text {
  // That makes the lettering at least 16 pixels.
  expect overview.camera.scale > 10.4

  overview.slide.crests()
    .map(crest => {
      (x, y) = (crest + 1.1, overview.slide.height(crest) - 2.7)
      read_number(overview, x - 0.55, x + 0.55, y + 0.68, y - 0.68)
    })
    .join(" ")
}

test "at 1280 by 720, every hump's number can be read, in the orders and after a night" {
  set_time_limit(120s)
  (name, numbers) = each(
    (JobName.tiddler, "1"),
    (JobName.camel, "1 2"),
    (JobName.red_herring, "1 2"),
    (JobName.sea_serpent, "1 2 3"),
    (JobName.kraken, "1 2 3"),
    (JobName.leviathan, "1 2 3 4"),
  )
  tab = open_game()
  load_save(tab, starred_save)
  pick(tab, name)
  expect numbers_under_the_humps(overview_of(tab, name, width: 1280, height: 720)) == numbers
  tab.click("Night shift")
  whistle_and_skip(tab)
  expect numbers_under_the_humps(overview_of(tab, name, width: 1280, height: 720)) == numbers
}
